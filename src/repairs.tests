// What happens to a draw when people come and go.
import calls { Seen }
import test_tabs { css, role }
import server/scenarios { TestClient, becomes_true, wait }
import ./draws { Turnover }
import ./giving
import ./helpers/actions { draw_names, exclude, recipients }
import ./helpers/earlier_release { play_with_latecomer }
import ./helpers/family { Family }
import ./helpers/known_draws { ring }
import ./main { play }

test "a repair changes only the dropout's giver, and the others keep their progress"
    with scenarios {
  play(() => {
    family = Family()
    [ann, bo, cy, di, ed, flo] = ring(family, ["Bo", "Cy", "Di", "Ed", "Flo"]) else never
    ann.send(Server.giving.set_progress(family.id, family.id_of("Bo"), :wrapped))
    bo.send(Server.giving.set_progress(family.id, family.id_of("Cy"), :wrapped))
    family.leave(cy)
    looking = Server.giving.envelope(family.id)
    expect bo.send(looking) == :dropped_out("Cy")

    draw_names(family)
    expect bo.send(looking) == :sealed("Cy")
    expect recipients(family, [ann, bo, di, ed, flo]) == ["Bo", "Di", "Ed", "Flo", "Ann"]
    expect ann.send(looking) is :opened(kept) and kept.progress == :wrapped
    expect bo.send(looking) is :opened(changed) and changed.progress == :looking
  })
}

test "one repair covers a dropout and a latecomer" with scenarios {
  play_with_latecomer(["Ann", "Bo", "Cy", "Di"], "Ed", (family, everyone) => {
    [ann, bo, cy, di, ed] = everyone else never
    family.leave(cy)
    expect recipients(family, [ed]) == [""]
    expect family.overview().stage == :needs_repair(Turnover { left: ["Cy"], joined: ["Ed"] })
    draw_names(family)
    expect recipients(family, [ann, bo, di, ed]) == ["Bo", "Ed", "Ann", "Di"]
  })
}

test "an impossible repair keeps the old pairs, which hold if the dropout returns" with scenarios {
  play(() => {
    family = Family()
    [ann, bo, cy] = ring(family, ["Bo", "Cy"]) else never
    exclude(family, bo, ["Ann"])
    family.leave(cy)
    expect draw_names(family) fails e and e.message.starts_with("No draw can respect")
    expect recipients(family, [ann, bo]) == ["Bo", ""]

    family.join(cy, "Cy")
    expect family.overview().stage is :drawn
    expect recipients(family, [ann, bo, cy]) == ["Bo", "Cy", "Ann"]
  })
}

test "an organizer who has dropped out has no envelope, and can still repair" with scenarios {
  play(() => {
    family = Family()
    [ann, bo, cy] = ring(family, ["Bo", "Cy"]) else never
    family.leave(ann)
    expect not family.overview().has_news
    expect ann.send(Server.giving.envelope(family.id)) fails e and e.kind is :forbidden
    draw_names(family)
    expect recipients(family, [bo, cy]) == ["Cy", "Bo"]
  })
}

test "only the organizer undoes a draw, and a late call doesn't undo the next" with scenarios {
  play(() => {
    family = Family()
    [ann, bo] = ring(family, ["Bo"]) else never
    undoing = Server.draws.undo(Seen.of(family.overview().roster))
    expect bo.send(undoing) fails e and e.kind is :forbidden
    ann.send(undoing)
    expect recipients(family, [ann, bo]) == ["", ""]

    wait(1s)
    draw_names(family)
    expect ann.send(undoing) fails e and e.code == "changed_elsewhere"
  })
}

// ## Through the page

test "a giver is told of the dropout, and then of their new recipient" with scenarios, test_tabs {
  play(() => {
    family = Family()
    [ann, bo, cy, _] = ring(family, ["Bo", "Cy", "Di"]) else never
    (organizer, tab) = (family.open(ann), family.open(bo))
    tab.click("Go to my envelope")
    tab.click("Open my envelope")
    family.leave(cy)
    wait(2s)
    expect tab.is_visible("Cy has dropped out")
    expect organizer.texts(css(".turnover li")) == ["Dropped out: Cy"]

    organizer.click("Repair the draw")
    organizer.set_network(:lost_reply(1))
    organizer.click("Repair now")
    expect becomes_true(45s, () => organizer.is_visible("Everyone has a recipient"))
    wait(2s)
    expect tab.has_text(css(".alert"), "You're no longer giving to Cy")
    tab.click("Open my envelope")
    expect tab.texts(css(".gift-tag h2")) == ["Di"]
  })
}

test "the organizer is told that a repair is impossible, and undoes the draw"
    with scenarios, test_tabs {
  play_with_latecomer(["Ann", "Bo"], "Cy", (family, everyone) => {
    exclude(family, everyone[2], ["Ann", "Bo"])
    expect recipients(family, [family.ann]) == ["Bo"]
    expect family.ann.open_tab("/").texts(css(".parcel .badge")) == ["Waiting for a repair"]
    tab = family.open(family.ann)
    expect tab.texts(css(".turnover li")) == ["Joined late: Cy"]
    expect tab.texts(css(".people .badge")) == ["Getting ready"]
    tab.click("Repair the draw")
    expect tab.has_text(css("dialog"), "1 person hasn't said that they're ready")
    tab.click("Repair now")
    expect tab.has_text(css("form"), "No draw can respect everyone's exclusions")

    tab.click("Undo the draw")
    tab.click("Undo it")
    expect tab.is_visible("0 of 3 ready")
  })
}

test "a member can exclude a latecomer, but not the person they've drawn"
    with scenarios, test_tabs {
  play_with_latecomer(["Ann", "Bo"], "Cy", (family, everyone) => {
    [ann, bo, cy] = everyone else never
    tab = family.open(bo)
    expect tab.has_text(css(".latecomers"), "Cy joined late")
    tab.click("Check your exclusions")
    for name in ["Cy", "Ann"] {
      tab.type("People I shouldn't draw", name)
      tab.click(role(:option, name))
    }

    expect tab.has_text(css("body"), "You've already drawn Ann.")
    expect tab.texts(css(".drawable .name")) == ["Ann"]
    draw_names(family)
    expect recipients(family, [ann, bo, cy]) == ["Cy", "Ann", "Bo"]
  })
}
