import test_tabs { css }
import server/scenarios { becomes_true }
import ./helpers/family { Family }
import ./main { play }
import ./overview

test "only the organizer removes someone or hands over, and only to another member" with scenarios {
  play(() => {
    family = Family()
    (bo, cy) = (family.add("Bo"), family.add("Cy"))
    cy_id = family.id_of("Cy")
    expect bo.send(Server.membership.remove(family.id, cy_id)) fails e and e.kind is :forbidden
    expect bo.send(Server.membership.hand_over(family.id, cy_id)) fails e and e.kind is :forbidden
    expect family.remove("Ann") fails e and e.message == "Choose someone other than yourself."

    family.leave(cy)
    expect family.ann.send(Server.membership.hand_over(family.id, cy_id)) fails e
      and e.message == "That person is no longer taking part."
  })
}

test "a dropout can come back, but someone who was removed needs a new link" with scenarios {
  play(() => {
    var family = Family()
    bo = family.add("Bo")
    family.leave(bo)
    expect bo.send(Server.membership.set_ready(family.id, true)) fails e and e.kind is :not_found
    family.join(bo, "Bo")

    family.remove("Bo")
    expect bo.send(Server.overview.one(family.id)) fails e and e.kind is :not_found
    expect family.join(bo, "Bo") fails e and e.message.contains("no longer works")

    family.replace_link()
    family.join(bo, "Bo")
    expect family.names() == ["Ann", "Bo"]
  })
}

// ## Through the page

test "a member says that they're ready, and later drops out" with scenarios, test_tabs {
  play(() => {
    family = Family()
    (bo, ann) = (family.open(family.add("Bo")), family.open(family.ann))
    bo.click("I'm ready for the draw")
    expect becomes_true(5s, () => ann.texts(css(".people .badge")) == ["Getting ready", "Ready"])
    expect not bo.is_visible("Options for Ann")

    bo.click("Exchange options")
    bo.click("Drop out")
    bo.click("Yes, drop out")
    expect bo.is_visible("No exchanges yet")
    expect becomes_true(5s, () => ann.texts(css(".people .name")) == ["Ann (you)"])
  })
}

test "the organizer removes one member, and hands over to another" with scenarios, test_tabs {
  play(() => {
    family = Family()
    (_, cy, ann) = (family.add("Bo"), family.add("Cy"), family.open(family.ann))
    ann.click("Options for Bo")
    ann.click("Remove from the exchange")
    ann.click("Remove Bo")
    expect ann.texts(css(".people .name")) == ["Ann (you)", "Cy"]

    ann.click("Options for Cy")
    ann.click("Make organizer")
    ann.click("Hand over")
    expect ann.is_visible("Organized by Cy") and not ann.is_visible("Copy link")
    expect family.open(cy).is_visible("Copy link")
  })
}

test "an organizer who drops out still organizes, and can come back" with scenarios, test_tabs {
  play(() => {
    family = Family()
    (_, ann) = (family.add("Bo"), family.open(family.ann))
    ann.click("Exchange options")
    ann.click("Drop out")
    ann.click("Yes, drop out")
    expect ann.texts(css(".people .name")) == ["Bo"] and ann.is_visible("Copy link")
    expect family.ann.send(Server.membership.set_ready(family.id, true)) fails e
      and e.message == "You aren't taking part in this exchange."

    ann.click("Exchange options")
    ann.click("Take part")
    ann.click("Join the exchange")
    expect ann.texts(css(".people .name")) == ["Ann (you)", "Bo"]
  })
}
