import test_tabs { css }
import server/scenarios { becomes_true }
import ./giving
import ./helpers/actions { draw_names, recipients }
import ./helpers/family { Family }
import ./helpers/known_draws { ring }
import ./main { play }

test "a new giver sees the recipient's replies, but not the last giver's notes" with scenarios {
  play(() => {
    family = Family()
    [ann, bo, cy, _] = ring(family, ["Bo", "Cy", "Di"]) else never
    asking = Server.notes.send_to_recipient(family.id, family.id_of("Cy"), "What size?")
    expect ann.send(asking) fails e and e.message == "That person isn't your recipient now."
    bo.send(asking)
    to_bo = Server.notes.send_to_recipient(family.id, family.id_of("Bo"), "Red or blue?")
    family.leave(bo)
    expect ann.send(to_bo) fails e and e.message == "That person isn't your recipient now."
    cy.send(Server.notes.send_to_giver(family.id, "Large"))

    draw_names(family)
    expect recipients(family, [ann]) == ["Cy"]
    expect ann.send(Server.giving.envelope(family.id)) is :opened(recipient)
      and recipient.notes == [UnsignedNote { text: "Large", is_yours: false }]
    expect cy.send(Server.notes.with_giver(family.id)).map(it => it.text) == ["What size?", "Large"]
  })
}

// The proofs of secrecy don't vary this.
test "a new giver can't tell how many notes the last one sent" with scenarios {
  play(() => {
    family = Family()
    [ann, bo, _] = ring(family, ["Bo", "Cy"]) else never
    asking = Server.notes.send_to_recipient(family.id, family.id_of("Cy"), "What size?")
    for _ in 0..each(0, 1, 50) { bo.send(asking) }
    family.leave(bo)
    draw_names(family)

    expect recipients(family, [ann]) == ["Cy"]
    expect ann.send(Server.giving.envelope(family.id)) is :opened(shown) and shown.notes.is_empty()
    for _ in 0..50 { ann.send(asking) }
    expect ann.send(asking) fails e and e.message.contains("50 notes")
  })
}

test "each side may send 50 notes" with scenarios {
  play(() => {
    family = Family()
    [ann, bo] = ring(family, ["Bo"]) else never
    hinting = Server.notes.send_to_giver(family.id, "Chocolate")
    for _ in 0..50 { bo.send(hinting) }
    expect bo.send(hinting) fails e and e.message.contains("50 notes")
    ann.send(Server.notes.send_to_recipient(family.id, family.id_of("Bo"), "I heard you"))
  })
}

test "a giver asks a question, and their recipient answers" with scenarios, test_tabs {
  play(() => {
    family = Family()
    [ann, bo, _] = ring(family, ["Bo", "Cy"]) else never
    giver = ann.open_tab("/exchanges/{family.id}?tab=envelope")
    giver.click("Open my envelope")
    giver.type("Your note", "What size?")
    giver.click("Send")

    recipient = family.open(bo)
    recipient.click("Read your giver's note")
    recipient.type("Your note", "Large")
    recipient.click("Send")
    expect recipient.texts(css(".note.theirs p")) == ["What size?"]
    expect recipient.texts(css(".note small")) == ["Your giver", "You"]
    expect becomes_true(5s, () => giver.texts(css(".note p")) == ["What size?", "Large"])
    expect giver.texts(css(".note small")) == ["You", "Bo"]

    recipient.click("Group")
    expect not recipient.is_visible("Read your giver's note")
  })
}

test "a half-written note lasts while the envelope is hidden" with scenarios, test_tabs {
  play(() => {
    family = Family()
    _ = ring(family, ["Bo"])
    tab = family.ann.open_tab("/exchanges/{family.id}?tab=envelope")
    tab.click("Open my envelope")
    tab.type("Your note", "What size")
    tab.click("Group")
    expect not tab.screen().contains("giving to Bo") and not tab.is_visible(css(".gift-tag"))
    tab.click("Envelope")
    expect tab.value("Your note") == "What size"
  })
}
