import calls { Seen }
import server/scenarios { checkpoint, set_peer, wait }
import ./giving
import ./helpers/actions { draw_names, run_again }
import ./helpers/family { Family }
import ./helpers/inbox { emails_after, emails_after_outage }
import ./helpers/known_draws { five_drawn, ring }
import ./main { play }
import ./membership
import ./notes

test "each change is emailed to just the people that it concerns" with scenarios {
  play(() => {
    family = Family()
    [ann, _, cy, _] = ring(family, ["Bo", "Cy", "Di"]) else never
    asking = Server.notes.send_to_recipient(family.id, family.id_of("Bo"), "Hello, Bo")
    expect emails_after(() => ann.send(asking)) == ["Bo: note"]
    expect emails_after(() => cy.send(Server.notes.send_to_giver(family.id, "Hi"))) == ["Bo: reply"]

    expect emails_after(() => family.leave(cy)) == ["Ann: turnover", "Bo: recipient_left"]
    expect emails_after(() => family.join(cy, "Cy")) == ["Bo: recipient_back"]
    expect emails_after(() => family.remove("Cy")) == ["Bo: recipient_left", "Cy: removed"]
    expect emails_after(() => draw_names(family)) == ["Bo: new_name"]

    expect emails_after(() => family.undo_draw()) == ["Ann: undone", "Bo: undone", "Di: undone"]
    expect emails_after(() => draw_names(family))
      == ["Ann: new_name", "Bo: new_name", "Di: new_name"]
  })
}

test "an organizer whose own recipient drops out hears of that and of the repair" with scenarios {
  play(() => {
    (family, everyone) = five_drawn(is_opened: true)
    expect emails_after(() => family.leave(everyone[1])) == ["Ann: recipient_left", "Ann: turnover"]
    expect emails_after(() => family.join(everyone[1], "Bo")) == ["Ann: recipient_back"]
  })
}

test "whoever is handed a draw that needs a repair is told" with scenarios {
  play(() => {
    family = Family()
    _ = ring(family, ["Bo", "Cy", "Di"])
    family.leave(family.ann)
    handing_over = Server.membership.hand_over(family.id, family.id_of("Bo"))
    expect emails_after(() => family.ann.send(handing_over)) == ["Bo: turnover"]
  })
}

test "an email that was held up isn't sent once it has stopped being true" with scenarios {
  play(() => {
    family = Family()
    _ = ring(family, ["Bo"])
    wait(10s)
    set_peer("smtp", :down)
    family.undo_draw()
    draw_names(family)
    expect emails_after_outage() == ["Ann: new_name", "Bo: new_name"]
  })
}

test "emails that were held up aren't sent once their exchange is deleted" with scenarios {
  play(() => {
    (family, everyone) = five_drawn(is_opened: true)
    [_, bo, cy, di, _] = everyone else never
    set_peer("smtp", :down)
    di.send(Server.notes.send_to_recipient(family.id, family.id_of("Ed"), "What size?"))
    for who in [cy, bo] { family.leave(who) }
    family.delete()
    expect emails_after_outage().is_empty()
  })
}

test "an email about a note isn't kept for someone who is away, though the note is" with scenarios {
  play(() => {
    (family, everyone) = five_drawn(is_opened: true)
    [_, bo, cy, ..] = everyone else never
    set_peer("smtp", :down)
    bo.send(Server.notes.send_to_recipient(family.id, family.id_of("Cy"), "What size?"))
    family.leave(cy)
    expect emails_after_outage() == ["Ann: turnover", "Bo: recipient_left"]
    expect emails_after(() => family.join(cy, "Cy")) == ["Bo: recipient_back"]
    expect cy.send(Server.notes.with_giver(family.id)).map(it => it.text) == ["What size?"]
  })
}

test "nobody can flood an inbox, and tomorrow's emails still come" with scenarios {
  set_time_limit(2m)
  play(() => {
    family = Family()
    [_, bo] = ring(family, ["Bo"]) else never
    news: News = each(:turnover, :undone)
    for (rounds, expected) in [(110, 100), (1, 1)] {
      sent = emails_after(() => {
        for _ in 0..rounds {
          if news is :undone { family.undo_draw() } else { family.leave(bo) }
          wait(1s)
          if news is :undone { draw_names(family) } else { family.join(bo, "Bo") }
        }
      })

      expect sent.count(it => it == "Ann: {news.name}") == expected
      wait(48h)
    }
  })
}

test "each note of a full conversation is emailed, however often that has to be tried"
    with scenarios {
  set_time_limit(2m)
  play(() => {
    family = Family()
    [_, bo] = ring(family, ["Bo"]) else never
    wait(10s)
    set_peer("smtp", :down)
    for _ in 0..50 { bo.send(Server.notes.send_to_giver(family.id, "Chocolate")) }
    wait(1h)
    expect emails_after_outage() == List.filled(50, Text("Ann: reply"))
  })
}

// ## Word for word

// Takes a step, and returns the subject and the text of the one email that it sends this person.
fn email_to(name: Str, step: fn()) -> (Text, Text) {
  wait(10s)
  since = checkpoint()
  step()
  wait(10s)
  [email] = since.outgoing_calls("MAIL {name}@example.com") else panic("it isn't one email")
  (email.header("subject"), email.body.replace("\r\n", "\n"))
}

// An email that has the exchange's title, its subject and its advice, and then any link.
fn saying(subject: Str, advice: Str, link: Text?) -> (Text, Text) {
  ending = if link is some(address) { "\nhttps://app.example{address}\n" } else { "" }
  (subject, "Family swap\n\n{subject}. {advice}\n{ending}")
}

test "a removal sends two emails, and the one to the person removed has no link" with scenarios {
  play(() => {
    (family, _) = five_drawn(is_opened: true)
    since = checkpoint()
    expect emails_after(() => family.remove("Cy")) == ["Bo: recipient_left", "Cy: removed"]
    [to_bo, to_cy] = ["Bo", "Cy"].map(name => {
      since.outgoing_calls("MAIL {name}@example.com")[0].body.replace("\r\n", "\n")
    }) else never

    expect to_bo == """
      Family swap

      Your recipient has dropped out. Hold off on shopping until you get a new name.

      https://app.example/exchanges/{family.id}

      """
    expect to_cy == """
      Family swap

      You're no longer in a gift exchange. The organizer took you out, so you needn't bring a gift.

      """
  })
}

test "each other kind of email has its own words and link" with scenarios {
  play(() => {
    (family, everyone) = five_drawn()
    [ann, bo, cy, ..] = everyone else never
    page = "/exchanges/{family.id}"
    asking = Server.notes.send_to_recipient(family.id, family.id_of("Bo"), "What size?")
    expect email_to("Bo", () => ann.send(asking))
      == saying("Your secret giver has sent you a note", "It's under Wishes.", page)
    expect email_to("Ann", () => bo.send(Server.notes.send_to_giver(family.id, "Large")))
      == saying("Your recipient has sent you a note", "It's in your envelope.", page)

    for advice in [
      "You can carry on shopping for them. Open your envelope first, to see who it is.",
      "You can carry on shopping for them.",
    ] {
      expect email_to("Ann", () => family.leave(cy))
        == saying("Your draw needs a repair", "The group has changed since names were drawn.", page)
      expect email_to("Bo", () => family.join(cy, "Cy"))
        == saying("Your recipient is back", advice, page)
      bo.send(Server.giving.open_envelope(family.id))
    }

    expect email_to("Bo", () => family.undo_draw()) == saying(
      "The draw has been undone",
      "Hold off on shopping until names are drawn again.",
      page,
    )
    expect email_to("Bo", () => draw_names(family))
      == saying("There's a new name in your envelope", "Open it when nobody is looking.", page)

    var code = ""
    invitation = email_to("Bo", () => { code = run_again(family).code })
    expect invitation == saying(
      "You're invited to a gift exchange",
      "It's being run again, and you can join by this link.",
      "/join/{code}",
    )
  })
}
