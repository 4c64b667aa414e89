// What an exchange emails once its gift day is over in every time zone.
import calls { Edit }
import server/scenarios { set_peer, wait }
import ./giving
import ./helpers/actions { draw_names, end_gift_day, move_gift_day, recipients, rerunning }
import ./helpers/inbox { emails_after, emails_after_outage }
import ./helpers/known_draws { five_drawn }
import ./main { play }
import ./notes

test "everything in a past exchange still works, and only notes are emailed" with scenarios {
  play(() => {
    (family, everyone) = five_drawn()
    [ann, bo, cy, di, ed] = everyone else never
    end_gift_day(family)
    asking = Server.notes.send_to_recipient(family.id, family.id_of("Ed"), "Did it fit?")
    expect emails_after(() => di.send(asking)) == ["Ed: note"]
    expect emails_after(() => ed.send(Server.notes.send_to_giver(family.id, "Yes")))
      == ["Di: reply"]

    expect emails_after(() => {
      family.leave(cy)
      expect bo.send(Server.giving.envelope(family.id)) == :dropped_out("Cy")
      draw_names(family)
      expect recipients(family, [ann, bo, di, ed]) == ["Bo", "Di", "Ed", "Ann"]
      family.remove("Ed")
      expect family.names() == ["Ann", "Bo", "Di"]
      family.undo_draw()
      expect family.overview().stage is :gathering
    }).is_empty()

    inviting = rerunning(family, [family.id_of("Bo"), family.id_of("Di")])
    expect emails_after(() => _ = ann.send(inviting)) == ["Bo: invited", "Di: invited"]
  })
}

test "someone who comes back to a past exchange isn't caught up by email" with scenarios {
  play(() => {
    (family, everyone) = five_drawn(is_opened: true)
    [_, bo, cy, ..] = everyone else never
    end_gift_day(family)
    expect emails_after(() => family.leave(bo)).is_empty()
    expect emails_after(() => family.leave(cy)).is_empty()
    expect emails_after(() => family.join(bo, "Bo")).is_empty()
    expect bo.send(Server.giving.envelope(family.id)) == :dropped_out("Cy")
  })
}

// A scene starts just after 09:00 UTC, so its first day is over everywhere 27 hours later.
test "a dropout is emailed until the gift day is over everywhere" with scenarios {
  play(() => {
    (family, everyone) = five_drawn()
    move_gift_day(family, 0)
    delay = each(0s, 26h + 55m, 27h)
    wait(delay)
    expect emails_after(() => family.leave(everyone[2])).join(", ")
      == if delay < 27h { "Ann: turnover, Bo: recipient_left" } else { "" }
  })
}

test "an email that's held up until the gift day is over isn't sent" with scenarios {
  play(() => {
    (family, everyone) = five_drawn()
    move_gift_day(family, 0)
    wait(10s)
    set_peer("smtp", :down)
    family.leave(everyone[2])
    everyone[4].send(Server.notes.send_to_giver(family.id, "Thank you"))
    wait(48h)
    expect emails_after_outage() == ["Di: reply"]
  })
}

test "moving the day later sends nothing, and what happens next is emailed" with scenarios {
  play(() => {
    (family, everyone) = five_drawn()
    end_gift_day(family)
    expect emails_after(() => {
      family.leave(everyone[2])
      move_gift_day(family, 30)
    }).is_empty()

    expect emails_after(() => draw_names(family)) == ["Bo: new_name"]
  })
}
