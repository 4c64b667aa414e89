// How a repair spares those who have already bought their gift.
import calls { Seen }
import tasks
import test_tabs { css }
import server/scenarios { TestClient, kill, start, wait }
import ./giving { Progress }
import ./helpers/accounts { signed_up }
import ./helpers/actions { draw_names, draw_reply, drawing, mark, recipients, run_again }
import ./helpers/chance { outcomes }
import ./helpers/family { Family }
import ./helpers/inbox { emails_after }
import ./helpers/known_draws {
  all_join, five_drawn, five_people, gather, gather_and_draw, pair_and_ring, rig_draw, ring,
}
import ./main { play }

fn mark_of(family: Family, giver: TestClient) -> Progress? {
  :opened(recipient) = giver.send(Server.giving.envelope(family.id)) else return none
  recipient.progress
}

// Ann drops out and repairs the draw. This returns who made room for Cy.
fn repair_without_ann(family: Family, everyone: [TestClient]) -> Text {
  family.leave(family.ann)
  draw_names(family)
  giver_of_cy(family, everyone)
}

fn giver_of_cy(family: Family, everyone: [TestClient]) -> Text {
  match recipients(family, everyone[1..5]).join(" ") {
    "Cy Ed Bo Di" => "Bo"
    "Ed Bo Cy Di" => "Di"
    "Ed Di Bo Cy" => "Ed"
    else => panic("the repair changed more than it had to")
  }
}

test "those who have bought keep their names and their marks, and get no email" with scenarios {
  set_time_limit(2m)
  play(() => {
    everyone = five_people()
    [ann, bo, _, _, ed] = everyone else never
    for _ in 0..12 {
      family = gather_and_draw(everyone, pair_and_ring)
      mark(family, bo, :bought)
      mark(family, ed, :wrapped)
      family.leave(ann)
      expect emails_after(() => draw_names(family)) == ["Cy: new_name", "Di: new_name"]
      expect mark_of(family, bo) == :bought and mark_of(family, ed) == :wrapped
      expect giver_of_cy(family, everyone) == "Di"
    }
  })
}

test "chance picks among those who haven't bought" with scenarios {
  set_time_limit(2m)
  play(() => {
    everyone = five_people()
    movers = outcomes(30, () => {
      family = gather_and_draw(everyone, pair_and_ring)
      mark(family, everyone[1], :bought)
      repair_without_ann(family, everyone)
    })

    expect movers == ["Di", "Ed"]
  })
}

test "if all have bought, any may lose their name, and the two marks count the same"
    with scenarios {
  set_time_limit(2m)
  play(() => {
    everyone = five_people()
    [_, bo, _, di, ed] = everyone else never
    movers = outcomes(50, () => {
      family = gather_and_draw(everyone, pair_and_ring)
      mark(family, bo, :bought)
      for who in [di, ed] { mark(family, who, :wrapped) }
      repair_without_ann(family, everyone)
    })

    expect movers == ["Bo", "Di", "Ed"]
  })
}

test "a repair goes by the marks as they stand when it's asked for" with scenarios {
  set_time_limit(2m)
  play(() => {
    everyone = five_people()
    [ann, bo, _, di, ed] = everyone else never
    for _ in 0..12 {
      family = gather_and_draw(everyone, pair_and_ring)
      for who in [bo, di, ed] { mark(family, who, :bought) }
      family.leave(ann)

      // Ann's screen is from before Ed changed his mind, and her call isn't refused for that.
      repairing = drawing(family)
      mark(family, ed, :looking)
      ann.send(repairing)
      expect giver_of_cy(family, everyone) == "Ed"
    }
  })
}

test "a mark that races the repair either keeps its name or is refused" with scenarios {
  set_time_limit(2m)
  play(() => {
    (family, everyone) = five_drawn(pair_and_ring)
    [ann, bo, _, di, ed] = everyone else never
    mark(family, bo, :bought)
    family.leave(ann)
    (name, giver, recipient) = each(("Di", di, "Bo"), ("Ed", ed, "Di"))
    racers = [
      (ann, drawing(family)),
      (giver, Server.giving.set_progress(family.id, family.id_of(recipient), :bought)),
    ]
    simulate(only: [], () => {
      replies = tasks.map_index(2, i => racers[i].0.post_call(racers[i].1))
      expect replies[0].status() == 200
      mover = giver_of_cy(family, everyone)
      expect mover != "Bo"
      if mover == name {
        expect replies[1].contains("isn't your recipient now")
      } else {
        expect replies[1].status() == 200 and mark_of(family, giver) == :bought
      }
    })
  })
}

test "a mark for an earlier recipient doesn't count" with scenarios {
  set_time_limit(2m)
  play(() => {
    everyone = five_people() + [signed_up("Flo")]
    [ann, bo, _, di, ed, flo] = everyone else never
    for _ in 0..12 {
      family = gather(everyone[..5])
      family.join(flo, "Flo")
      rig_draw(family, everyone, ["Cy", "Ed", "Ann", "Flo", "Di", "Bo"])
      mark(family, di, :wrapped)
      family.leave(flo)
      draw_names(family)
      for who in [bo, ed] { mark(family, who, :bought) }
      expect di.send(Server.giving.envelope(family.id)) == :sealed("Flo")
      expect repair_without_ann(family, everyone) == "Di"
    }
  })
}

test "sparing a gift comes before avoiding last time's names" with scenarios {
  set_time_limit(2m)
  play(() => {
    (earlier, everyone) = five_drawn()
    di = everyone[3]
    mark(earlier, di, :wrapped)
    family = run_again(earlier)
    has_bought = each(false, true)
    movers = outcomes(20, () => {
      all_join(family, everyone)
      rig_draw(family, everyone, pair_and_ring)
      if has_bought { mark(family, di, :bought) }
      mover = repair_without_ann(family, everyone)
      family.undo_draw()
      mover
    })

    expect movers.join(" ") == if has_bought { "Bo Ed" } else { "Di" }
  })
}

test "a dropout's giver gets a new name, whatever they've marked" with scenarios {
  play(() => {
    (family, everyone) = five_drawn()
    [ann, bo, cy, di, ed] = everyone else never
    for who in everyone { mark(family, who, :wrapped) }
    family.leave(bo)
    expect emails_after(() => draw_names(family)) == ["Ann: new_name"]
    expect recipients(family, [ann, cy, di, ed]) == ["Cy", "Di", "Ed", "Ann"]
    expect mark_of(family, ann) == :looking
    for who in [cy, di, ed] { expect mark_of(family, who) == :wrapped }
  })
}

test "a mark still counts after a restart, a return, or a new draw that gives the same name"
    with scenarios {
  set_time_limit(2m)
  play(() => {
    everyone = five_people()
    [_, bo, _, _, ed] = everyone else never
    for _ in 0..8 {
      family = gather_and_draw(everyone, pair_and_ring)
      for who in [bo, ed] { mark(family, who, :bought) }
      family.undo_draw()
      rig_draw(family, everyone, pair_and_ring)
      family.leave(bo)
      family.join(bo, "Bo")
      kill()
      start([])
      expect repair_without_ann(family, everyone) == "Di"
    }
  })
}

test "a fresh draw takes no notice of marks" with scenarios {
  set_time_limit(2m)
  play(() => {
    family = Family()
    everyone = ring(family, ["Bo", "Cy"])
    for who in everyone { mark(family, who, :wrapped) }

    // Nobody opens a new name, so the marks stay as they are.
    var kept_count = 0
    for _ in 0..40 {
      family.undo_draw()
      draw_names(family)
      if mark_of(family, family.ann) == :wrapped { kept_count += 1 }
    }

    expect 10 < kept_count < 30
  })
}

// ## Through the page

test "a giver reads what their mark does, and it spares them" with scenarios, test_tabs {
  play(() => {
    (family, everyone) = five_drawn(pair_and_ring)
    [_, bo, _, _, ed] = everyone else never
    tab = family.open(bo)
    tab.click("Go to my envelope")
    tab.click("Open my envelope")
    expect tab.is_visible(
      "Only you see this. Marking your gift “Got it” or “Wrapped” helps you keep this name if the draw is repaired, though it may still have to change."
    )
    tab.click("Got it")
    mark(family, ed, :wrapped)
    expect repair_without_ann(family, everyone) == "Di"
    wait(2s)
    expect tab.texts(css(".gift-tag h2")) == ["Ed"]
    expect tab.texts(css("[aria-pressed=true]")) == ["Got it"]
  })
}

test "the organizer reads that a repair spares them, and sees the same whoever has bought"
    with scenarios, test_tabs {
  play(() => {
    everyone = five_people()
    [ann, bo, _, di, ed] = everyone else never
    var seen = Set<List<Text>>()
    marks: List<List<TestClient>> = [[], [bo, ed], [bo, di, ed]]
    for buyers in marks {
      family = gather_and_draw(everyone, pair_and_ring)
      for who in buyers { mark(family, who, :bought) }
      family.leave(ann)
      tab = family.open(ann)
      expect tab.has_text(css("main"), "spares those who have bought their gift where it can")
      (before, reply) = (tab.screen(), draw_reply(family))
      wait(2s)
      expect tab.is_visible("Everyone has a recipient")

      // Each exchange has its own address and link.
      _ = seen.add(
        [before, reply, tab.screen()].map(
          text => text.replace(family.id, "").replace(family.code, "")
        )
      )
    }

    expect seen.size == 1
  })
}
