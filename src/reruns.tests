// Starting an exchange again, and what's carried over.
import calls { Edit, Seen }
import tasks
import test_tabs { css }
import server/scenarios { TestClient, kill, start, wait }
import ./exchanges
import ./exclusions
import ./helpers/accounts { signed_up }
import ./helpers/actions {
  draw_names, end_gift_day, exclude, excluded_names, recipients, rerunning, run_again, wish_for,
}
import ./helpers/family { Family, details }
import ./helpers/known_draws { five_drawn }
import ./invitations
import ./main { play }
import ./membership
import ./notes
import ./overview
import ./wishes

fn offered_name(family: Family, who: TestClient) -> Text? {
  :newcomer(name) = who.send(Server.invitations.preview(family.code)).guest else return none
  name
}

// A scene starts on 2027-03-01, just after 09:00 UTC.
test "only its organizer runs it again, once its day is over everywhere" with scenarios {
  play(() => {
    ann = signed_up("Ann")
    family = Family.of(ann, ann.send(Server.exchanges.create(details(day: "2027-03-01"))))
    bo = family.add("Bo")
    for delay in [0s, 26h + 50m] {
      wait(delay)
      expect ann.send(rerunning(family)) fails e
        and e.message == "You can run it again once its gift day is over."
    }

    wait(10m)
    expect bo.send(rerunning(family)) fails e and e.kind is :forbidden
    expect signed_up("Mal").send(rerunning(family)) fails e and e.kind is :not_found
    expect Family.of(ann, ann.send(rerunning(family))).names() == ["Ann"]
  })
}

test "the new exchange has only its organizer, and last time's is as it was" with scenarios {
  play(() => {
    (earlier, everyone) = five_drawn()
    family = run_again(earlier)
    expect family.names() == ["Ann"] and family.overview().stage is :gathering
    expect family.code != earlier.code
    expect everyone[1].send(Server.overview.one(family.id)) fails e and e.kind is :not_found
    expect everyone[1].send(Server.overview.mine()).map(it => it.id) == [earlier.id]
    expect recipients(earlier, everyone) == ["Bo", "Cy", "Di", "Ed", "Ann"]
  })
}

test "each run is an exchange of its own, under the usual limits" with scenarios {
  play(() => {
    earlier = Family()
    end_gift_day(earlier)
    expect earlier.ann.send(Server.reruns.start(earlier.id, details(day: "2027-03-01"), [])) fails e
      and e.message == "That day has already passed."

    call = rerunning(earlier)
    replies = tasks.map_index(51, _ => earlier.ann.post_call(call))
    expect replies.count(reply => reply.contains("up to 50 exchanges")) == 2
    expect earlier.ann.send(Server.overview.mine()).size == 50
  })
}

test "exclusions and names are carried over, and outlast the earlier exchange" with scenarios {
  play(() => {
    (earlier, everyone) = five_drawn()
    [_, bo, cy, di, ed] = everyone else never
    exclude(earlier, bo, ["Di", "Ed"])
    wish_for(earlier, bo, "Kite")
    bo.send(Server.notes.send_to_giver(earlier.id, "Hello"))
    bo.send(Server.membership.set_ready(earlier.id, true))
    ed_id = earlier.id_of("Ed")
    family = run_again(earlier)
    earlier.delete()
    kill()
    start([])

    family.join(bo, "Bo")
    expect excluded_names(family, bo) == ["Di", "Ed"]
    expect bo.send(Server.wishes.mine(family.id)).is_empty()
    expect bo.send(Server.notes.with_giver(family.id)).is_empty()
    expect not family.overview().people.any(it => it.is_ready)

    bo.send(Server.exclusions.set(family.id, ed_id, false))
    family.leave(bo)
    family.join(bo, "Bo")
    expect excluded_names(family, bo) == ["Di"]

    expect family.join(signed_up("Gus"), each("Di", " di ")) fails e
      and e.message
        == "Someone has joined by that name, this time or before. Add an initial or a surname."
    family.join(di, "Diana")
    expect excluded_names(family, bo) == ["Diana"]

    family.join(cy, "Cy")
    family.join(ed, "Ed")
    expect excluded_names(family, bo) == ["Diana"] and excluded_names(family, di).is_empty()
    for _ in 0..20 {
      draw_names(family)
      expect recipients(family, [bo]) is ["Ann" | "Ed"]
      family.undo_draw()
    }
  })
}

test "those who left or were removed keep their names and exclusions, and may join" with scenarios {
  play(() => {
    earlier = Family()
    (ann, bo, cy) = (earlier.ann, signed_up("Bo"), signed_up("Cy"))
    earlier.leave(ann)
    for (who, name) in [(ann, "Mom"), (bo, "Ann"), (cy, "Cyril")] { earlier.join(who, name) }
    exclude(earlier, ann, ["Ann"])
    for who in [bo, cy] { exclude(earlier, who, ["Mom"]) }
    earlier.remove("Cyril")
    for who in [ann, bo] { earlier.leave(who) }

    family = run_again(earlier)
    expect family.names() == ["Mom"] and excluded_names(family, ann) == ["Ann"]
    for (who, name) in [(bo, "Ann"), (cy, "Cyril")] {
      expect offered_name(family, who) == name
      family.join(who, name)
      expect excluded_names(family, who) == ["Mom"]
    }
  })
}

test "exclusions last for someone who sits a year out, unless they were dropped" with scenarios {
  play(() => {
    (first, everyone) = five_drawn()
    [_, bo, _, di, _] = everyone else never
    exclude(first, bo, ["Di", "Ed"])
    exclude(first, di, ["Bo"])
    second = run_again(first)
    second.join(bo, "Bo")
    bo.send(Server.exclusions.set(second.id, first.id_of("Ed"), false))

    third = run_again(second)
    expect offered_name(third, di) == "Di"
    for (who, name) in [(di, "Di"), (bo, "Bo")] { third.join(who, name) }
    expect excluded_names(third, bo) == ["Di"] and excluded_names(third, di) == ["Bo"]
  })
}

test "changing or deleting either exchange does nothing to the other" with scenarios {
  play(() => {
    (earlier, everyone) = five_drawn()
    [_, bo, _, di, _] = everyone else never
    family = run_again(earlier)
    exclude(earlier, bo, ["Ed"])
    earlier.leave(di)
    earlier.join(di, "Dee")
    gus = signed_up("Gus")
    family.join(gus, "Dee")
    family.join(bo, "Bob")
    expect excluded_names(family, bo).is_empty() and offered_name(family, di) == "Di"

    exclude(family, bo, ["Ann"])
    family.delete()
    expect excluded_names(earlier, bo) == ["Ed"]
    expect recipients(earlier, everyone) == ["Bo", "Cy", "Dee", "Ed", "Ann"]
  })
}

// ## Through the page

test "only the organizer is offered to run it again, once its day is over"
    with scenarios, test_tabs {
  play(() => {
    ann = signed_up("Ann")
    family = Family.of(ann, ann.send(Server.exchanges.create(details(day: "2027-03-01"))))
    bo = family.add("Bo")
    (delay, is_over) = each((0s, false), (26h + 50m, false), (27h, true))
    wait(delay)
    expect family.open(ann).is_visible("Run it again") == is_over
    expect not family.open(bo).is_visible("Run it again")
  })
}

test "the form has the old details and everyone ticked, and asks for a day"
    with scenarios, test_tabs {
  play(() => {
    (earlier, everyone) = five_drawn()
    saved = earlier.overview().details
    described = Edit.of(saved, Details { ..saved, description: "At Gran's" })
    _ = earlier.ann.send(Server.exchanges.update(earlier.id, described))
    earlier.leave(everyone[2])
    end_gift_day(earlier)

    tab = earlier.open(earlier.ann)
    tab.click("Run it again")
    expect tab.value("Name of the exchange") == "Family swap" and tab.value("Gift day") == ""
    expect tab.texts(css(".to-invite label")) == ["Bo", "Di", "Ed"]
    expect ["Bo", "Di", "Ed"].all(name => tab.is_checked(name))
    for name in ["Ed", "Di", "Di"] { tab.click(name) }
    tab.type("Gift day", "2027-01-01")
    tab.click("Create exchange")
    expect tab.is_visible("That day has already passed.")
    tab.type("Gift day", "2028-03-20")
    tab.click("Create exchange")
    expect tab.texts(css(".people .name")) == ["Ann (you)"] and not tab.is_visible("Run it again")

    [_, made] = earlier.ann.send(Server.overview.mine()) else never
    expect made.details == Details { ..details(day: "2028-03-20"), description: "At Gran's" }
    expect made.invitees.map(it => it.name) == ["Bo", "Di"]
  })
}

test "a member sees and drops a carried exclusion before that person joins"
    with scenarios, test_tabs {
  play(() => {
    (earlier, everyone) = five_drawn()
    bo = everyone[1]
    exclude(earlier, bo, ["Di", "Ed"])
    family = run_again(earlier)
    family.join(bo, "Bo")
    tab = family.open(bo)
    tab.click("Exclusions")
    expect tab.count(css(".chip-remove")) == 2
    expect not tab.screen().contains("whoever you had last year")
    tab.click(css(".chip-remove[aria-label*=Ed]"))
    expect tab.count(css(".chip-remove")) == 1 and excluded_names(family, bo) == ["Di"]
  })
}
