import calls { Seen }
import server/scenarios { checkpoint, set_peer, wait }
import ./draws { draw_names }
import ./family { Family }
import ./main { play }
import ./membership
import ./notes
import ./repairs { ring }

pub const names: List<Text> = ["Ann", "Bo", "Cy", "Di", "Ed"]

// Takes a step, and lists who was emailed what. It fails if an email names anyone.
pub fn emails_after(step: fn()) -> List<Text> {
  wait(10s)
  since = checkpoint()
  step()
  wait(10s)

  var sent = List<Text>()
  for name in names {
    for email in since.outgoing_calls("MAIL {name}@example.com") {
      expect not names.any(other => email.body.contains(other))
      news = News.all.first_where(it => email.body.contains(it.subject)) else panic("it's no news")
      sent.push("{name}: {news.name}")
    }
  }

  sent
}

// Brings the mail relay back, and lists the emails that had been waiting for it.
pub fn emails_after_outage() -> List<Text> {
  emails_after(() => {
    set_peer("smtp", :ok)
    wait(30m)
  })
}

test "each change is emailed to just the people that it concerns" with scenarios {
  play(() => {
    family = Family()
    [ann, _, cy, _] = ring(family, ["Bo", "Cy", "Di"]) else never
    cy_id = family.id_of("Cy")
    asking = Server.notes.send_to_recipient(family.id, family.id_of("Bo"), "Hello, Bo")
    expect emails_after(() => ann.send(asking)) == ["Bo: note"]
    expect emails_after(() => cy.send(Server.notes.send_to_giver(family.id, "Hi"))) == ["Bo: reply"]

    expect emails_after(() => family.leave(cy)) == ["Ann: turnover", "Bo: recipient_left"]
    expect emails_after(() => family.join(cy, "Cy")) == ["Bo: recipient_back"]
    expect emails_after(() => ann.send(Server.membership.remove(family.id, cy_id)))
      == ["Bo: recipient_left", "Cy: removed"]
    expect emails_after(() => draw_names(family)) == ["Bo: new_name"]

    undoing = Server.draws.undo(Seen.of(family.overview().roster))
    expect emails_after(() => ann.send(undoing)) == ["Ann: undone", "Bo: undone", "Di: undone"]
    expect emails_after(() => draw_names(family))
      == ["Ann: new_name", "Bo: new_name", "Di: new_name"]
  })
}

test "whoever is handed a draw that needs a repair is told" with scenarios {
  play(() => {
    family = Family()
    _ = ring(family, ["Bo", "Cy", "Di"])
    family.leave(family.ann)
    handing_over = Server.membership.hand_over(family.id, family.id_of("Bo"))
    expect emails_after(() => family.ann.send(handing_over)) == ["Bo: turnover"]
  })
}

test "an email that was held up isn't sent once it has stopped being true" with scenarios {
  play(() => {
    family = Family()
    _ = ring(family, ["Bo"])
    wait(10s)
    set_peer("smtp", :down)
    family.ann.send(Server.draws.undo(Seen.of(family.overview().roster)))
    draw_names(family)
    expect emails_after_outage() == ["Ann: new_name", "Bo: new_name"]
  })
}

test "nobody can flood an inbox, and tomorrow's emails still come" with scenarios {
  set_time_limit(2m)
  play(() => {
    family = Family()
    [ann, bo] = ring(family, ["Bo"]) else never
    news: News = each(:turnover, :undone)
    for (rounds, expected) in [(110, 100), (1, 1)] {
      sent = emails_after(() => {
        for _ in 0..rounds {
          undoing = Server.draws.undo(Seen.of(family.overview().roster))
          if news is :undone { ann.send(undoing) } else { family.leave(bo) }
          wait(1s)
          if news is :undone { draw_names(family) } else { family.join(bo, "Bo") }
        }
      })

      expect sent.count(it => it == "Ann: {news.name}") == expected
      wait(48h)
    }
  })
}

test "each note of a full conversation is emailed, however often that has to be tried"
    with scenarios {
  set_time_limit(2m)
  play(() => {
    family = Family()
    [_, bo] = ring(family, ["Bo"]) else never
    wait(10s)
    set_peer("smtp", :down)
    for _ in 0..50 { bo.send(Server.notes.send_to_giver(family.id, "Chocolate")) }
    wait(1h)
    expect emails_after_outage() == List.filled(50, Text("Ann: reply"))
  })
}
