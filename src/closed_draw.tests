// Once names are drawn, only those who are in the draw may join.
import calls { Seen }
import tasks
import test_tabs { BrowserTab, css, open_tab }
import server/scenarios { TestClient, checkpoint, wait }
import ./exclusions
import ./helpers/accounts { signed_up }
import ./helpers/actions { draw_names, drawing, exclude, recipients, wish_for }
import ./helpers/earlier_release { play_with_latecomer }
import ./helpers/family { Family }
import ./helpers/known_draws { rig_draw }
import ./helpers/screens { question_after, sign_in_by_form }
import ./invitations
import ./main { play }
import ./membership
import ./notes
import ./overview
import ./wishes

const five: List<Text> = ["Bo", "Cy", "Di", "Ed", "Flo"]
const too_late = "Names have been drawn, so Ann would have to undo the draw to add you."

// Ann only organizes. Each of the five gives to the next, and Flo to Bo.
fn draw_five(family: Family) -> List<TestClient> {
  family.leave(family.ann)
  givers = five.map(name => family.add(name))
  rig_draw(family, givers, ["Cy", "Di", "Ed", "Flo", "Bo"])
  givers
}

test "the organizer can't take the place of someone she has removed" with scenarios {
  play(() => {
    var family = Family()
    givers = draw_five(family)
    family.remove("Bo")
    expect family.join(family.ann, "Ann") fails e and e.message == too_late
    family.replace_link()
    expect family.join(family.ann, "Ann") fails e and e.message == too_late

    draw_names(family)
    expect family.names() == ["Cy", "Di", "Ed", "Flo"]
    expect recipients(family, givers[1..]) == ["Di", "Ed", "Flo", "Cy"]
  })
}

test "a latecomer is refused, nothing changes, and nobody is emailed" with scenarios {
  play(() => {
    family = Family()
    (_, gus) = (draw_five(family), signed_up("Gus"))
    wait(10s)
    since = checkpoint()

    // A name that's taken mustn't bring the advice to try another.
    expect family.join(gus, each("Gus", "Bo")) fails e and e.message == too_late
    wait(10s)
    expect since.outgoing_calls("MAIL").is_empty()
    expect family.overview().stage is :drawn and family.names() == five
    expect gus.send(Server.overview.mine()).is_empty()
  })
}

test "a latecomer in saved data stays, and the repair changes one pair for him" with scenarios {
  play_with_latecomer(five, "Gus", (family, everyone) => {
    expect family.names() == five + ["Gus"]
    old_names = recipients(family, everyone)
    expect old_names == ["Cy", "Di", "Ed", "Flo", "Bo", ""]

    // Neither of these counts as joining.
    everyone[5].send(Server.membership.set_ready(family.id, true))
    family.join(everyone[5], "Gus")

    draw_names(family)
    new_names = recipients(family, everyone)
    expect new_names.sorted() == five + ["Gus"]
    expect [0, 1, 2, 3, 4].count(i => new_names[i] != old_names[i]) == 1
  })
}

test "those who left can come back before a repair, and their pairs stand" with scenarios {
  play(() => {
    var family = Family()
    givers = draw_five(family)
    [bo, cy, ..] = givers else never
    family.leave(bo)
    family.join(bo, "Bo")

    family.remove("Cy")
    expect family.join(cy, "Cy") fails e and e.message.contains("Ask the organizer for a new one")
    family.replace_link()
    family.join(cy, "Cy")
    expect family.overview().stage is :drawn
    expect recipients(family, givers) == ["Cy", "Di", "Ed", "Flo", "Bo"]
  })
}

test "a repair closes the way back, and undoing the draw opens it" with scenarios {
  play(() => {
    family = Family()
    givers = draw_five(family)
    bo = givers[0]
    wish_for(family, bo, "Kite")
    exclude(family, bo, ["Di"])
    bo.send(Server.notes.send_to_giver(family.id, "A red one"))
    family.leave(bo)
    draw_names(family)
    expect family.join(bo, "Bo") fails e and e.message == too_late

    family.undo_draw()
    family.join(bo, "Bo")
    gus = family.add("Gus")
    expect bo.send(Server.wishes.mine(family.id)).map(it => it.details.title) == ["Kite"]
    expect bo.send(Server.exclusions.mine(family.id)).map(it => it.name) == ["Di"]
    expect bo.send(Server.notes.with_giver(family.id)).map(it => it.text) == ["A red one"]
    draw_names(family)
    expect recipients(family, givers + [gus]).sorted() == five + ["Gus"]
  })
}

test "an impossible repair says to undo before inviting, and leaves the way back open"
    with scenarios {
  play(() => {
    family = Family()
    family.leave(family.ann)
    (bo, cy, di) = (family.add("Bo"), family.add("Cy"), family.add("Di"))
    exclude(family, cy, ["Di"])
    draw_names(family)
    family.leave(bo)
    expect draw_names(family) fails e
      and e.message.ends_with("spare, or undo the draw first and then invite more people.")

    family.join(bo, "Bo")
    expect family.overview().stage is :drawn
    expect recipients(family, [bo, cy, di]) == ["Di", "Bo", "Cy"]
  })
}

test "someone who races a draw or a repair is either in it or refused" with scenarios {
  play(() => {
    family = Family()
    (_, cy) = (family.add("Bo"), family.add("Cy"))
    if each(false, true) { draw_names(family) }
    family.leave(cy)
    racers = [
      family.ann.new_call(drawing(family)),
      cy.new_call(Server.invitations.accept(family.code, "Cy")),
    ]
    simulate(only: [], () => {
      replies = tasks.map_index(2, i => racers[i].send())
      if replies[0].status() == 200 {
        expect replies[1].contains(too_late) and family.names() == ["Ann", "Bo"]
      } else {
        expect replies[1].status() == 200 and family.names() == ["Ann", "Bo", "Cy"]
      }

      expect family.overview().stage is not :needs_repair(_)
    })
  })
}

// ## The link's page

test "a latecomer reads why he can't join, before and after he signs in" with scenarios, test_tabs {
  play(() => {
    family = Family()
    tab = open_tab("/join/{family.code}")
    expect not tab.screen().contains("drawn")
    (_, _) = (draw_five(family), signed_up("Gus"))
    tab.reload()
    expect tab.has_text(css(".alert"), too_late)

    sign_in_by_form(tab, "Gus", "a-password")
    expect tab.is_visible(too_late) and tab.count(css("form")) == 0
    expect tab.is_visible("Organized by Ann") and tab.is_visible("5 people taking part")
  })
}

test "a dropout signs in at the link, and comes back" with scenarios, test_tabs {
  play(() => {
    family = Family()
    family.leave(draw_five(family)[0])
    tab = open_tab("/join/{family.code}")
    sign_in_by_form(tab, "Bo", "a-password")
    tab.click("Join the exchange")
    expect family.overview().stage is :drawn and family.names() == five
  })
}

test "a form that was opened before the draw is refused after it" with scenarios, test_tabs {
  play(() => {
    family = Family()
    tab = signed_up("Gus").open_tab("/join/{family.code}")
    _ = draw_five(family)
    tab.click("Join the exchange")
    expect tab.is_visible(too_late)
    expect family.overview().stage is :drawn and family.names() == five
  })
}

test "nobody is told to get a new link as if that were enough" with scenarios, test_tabs {
  play(() => {
    var family = Family()
    bo = draw_five(family)[0]
    family.remove("Bo")
    draw_names(family)
    tab = bo.open_tab("/join/{family.code}")
    expect tab.is_visible("{too_late} You'd also need a new link.")

    family.replace_link()
    tab.reload()
    expect tab.has_text(css("h1"), "they'd also have to undo the draw")
    expect family.join(bo, "Bo") fails e and e.message == too_late
  })
}

// ## The exchange's screen

test "the organizer is warned before a draw and before a repair" with scenarios, test_tabs {
  play(() => {
    family = Family()
    [bo, ..] = five.map(name => family.add(name)) else never
    expect question_after(family.open(family.ann), ["Draw names"])
      .contains("Nobody can be added afterward without undoing the draw.")

    draw_names(family)
    family.leave(bo)
    expect question_after(family.open(family.ann), ["Repair the draw"])
      .contains("Bo can't come back afterward, unless you undo the draw.")
  })
}

test "dropping out or removing someone warns when the way back closes" with scenarios, test_tabs {
  play(() => {
    family = Family()
    bo = family.add("Bo")
    (is_drawn, warning) =
      each((false, "only until names are drawn."), (true, "only until the draw is repaired."))
    if is_drawn { draw_names(family) }
    for who in [family.ann, bo] {
      expect question_after(family.open(who), ["Exchange options", "Drop out"]).contains(warning)
    }

    expect question_after(family.open(family.ann), ["Options for Bo", "Remove from the exchange"])
      .contains(warning)
  })
}

test "a latecomer in saved data is warned that he has no way back" with scenarios, test_tabs {
  play_with_latecomer(five, "Gus", (family, everyone) => {
    (gus, warning) = (everyone[5], "only after the draw is undone.")
    expect question_after(family.open(gus), ["Exchange options", "Drop out"]).contains(warning)
    expect question_after(family.open(family.ann), ["Options for Gus", "Remove from the exchange"])
      .contains(warning)

    family.leave(gus)
    expect family.join(gus, "Gus") fails e and e.message == too_late
    expect family.overview().stage is :drawn
  })
}

test "the organizer is only offered to take part while she's in the draw, or there's none"
    with scenarios, test_tabs {
  play(() => {
    family = Family()
    for name in five { _ = family.add(name) }
    draw_names(family)
    family.leave(family.ann)
    expect is_offered_to_take_part(family)
    draw_names(family)
    expect not is_offered_to_take_part(family)
    family.remove("Bo")
    expect not is_offered_to_take_part(family)
    family.undo_draw()
    expect is_offered_to_take_part(family)
  })
}

fn is_offered_to_take_part(family: Family) -> Bool {
  tab = family.open(family.ann)
  tab.click("Exchange options")
  tab.is_visible("Take part")
}

test "once names are drawn, no tab says that more can join" with scenarios, test_tabs {
  play(() => {
    family = Family()
    (_, is_drawn) = (family.add("Bo"), each(false, true))
    if is_drawn { draw_names(family) }
    tab = family.open(family.ann)
    expect tab.screen().contains("Anyone who has it can join") != is_drawn
    expect tab.screen().contains("To add someone, undo the draw first.") == is_drawn
    expect not tab.screen().contains("joins late")
    tab.click("Exclusions")
    expect tab.screen().contains("Anyone who joins later") != is_drawn
  })
}
