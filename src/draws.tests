import tasks
import server/scenarios { TestClient, kill, start }
import ./exclusions
import ./helpers/accounts { signed_up }
import ./helpers/actions { draw_and_undo, draw_names, drawing, exclude, recipients }
import ./helpers/chance { outcomes }
import ./helpers/family { Family }
import ./main { play }

test "a draw respects exclusions, and lasts through a restart" with scenarios {
  play(() => {
    family = Family()
    everyone = [family.ann, family.add("Bo"), family.add("Cy")]
    expect recipients(family, everyone) == ["", "", ""]
    (spouse, expected) = each(("Bo", "Cy Ann Bo"), ("Cy", "Bo Cy Ann"))
    exclude(family, family.ann, [spouse])
    draw_names(family)
    kill()
    start([])
    expect recipients(family, everyone).join(" ") == expected
  })
}

test "the same people don't always get the same draw" with scenarios {
  play(() => {
    family = Family()
    for name in ["Bo", "Cy"] { _ = family.add(name) }
    expect outcomes(30, () => draw_and_undo(family)) == ["Bo", "Cy"]
  })
}

test "an impossible draw changes nothing, and works once an exclusion is dropped" with scenarios {
  play(() => {
    family = Family()
    expect draw_names(family) fails e and e.message == "A draw needs at least two people."
    (bo, cy) = (family.add("Bo"), family.add("Cy"))
    for who in [bo, cy] { exclude(family, who, ["Ann"]) }
    expect draw_names(family) fails e
      and e.message
        == "No draw can respect everyone's exclusions, so nothing has changed. Ask the group to drop any that they can spare, or invite more people."
    expect recipients(family, [bo, cy]) == ["", ""]

    bo.send(Server.exclusions.set(family.id, family.id_of("Ann"), false))
    draw_names(family)
    expect recipients(family, [bo, cy]) == ["Ann", "Bo"]
  })
}

test "only the organizer draws, and only for the people that they saw" with scenarios {
  play(() => {
    family = Family()
    bo = family.add("Bo")
    for_two = drawing(family)
    expect bo.send(for_two) fails e and e.kind is :forbidden
    expect signed_up("Mal").send(for_two) fails e and e.kind is :not_found
    _ = family.add("Cy")
    expect family.ann.send(for_two) fails e and e.code == "changed_elsewhere"
    family.leave(bo)
    expect bo.send(drawing(family)) fails e and e.kind is :not_found
  })
}

test "of three draws that are started at once, one is made" with scenarios {
  play(() => {
    family = Family()
    (_, call) = (family.add("Bo"), drawing(family))
    replies = tasks.map_index(3, _ => family.ann.post_call(call))
    expect replies.count(reply => reply.status() == 200) == 1
    expect replies.count(reply => reply.contains("already been drawn")) == 2
  })
}

test "an exclusion that races the draw is either respected or refused" with scenarios {
  play(() => {
    family = Family()
    bo = family.add("Bo")
    racers = [
      (family.ann, drawing(family)),
      (bo, Server.exclusions.set(family.id, family.id_of("Ann"), true)),
    ]
    simulate(only: [], () => {
      replies = tasks.map_index(2, i => racers[i].0.post_call(racers[i].1))
      if replies[0].status() == 200 {
        expect replies[1].contains("You've already drawn Ann")
      } else {
        expect replies[0].contains("No draw can respect") and replies[1].status() == 200
      }
    })
  })
}

test "a draw is saved whole, even if the server crashes or its disk fails" with scenarios {
  play(() => {
    family = Family()
    everyone = [family.ann, family.add("Bo"), family.add("Cy")]
    (same_call, call) = (family.ann.with_header("idempotency-key", "draw"), drawing(family))
    _ = simulate(() => same_call.post_call(call))
    same_call.send(call)
    expect recipients(family, everyone).sorted() == ["Ann", "Bo", "Cy"]
  })
}
