// Each of these plays a scene twice, changing only a secret. An outsider then makes every call,
// including any that's added later, and the test fails if a reply differs by a byte.
import calls { Edit }
import server/scenarios { Reply, TestClient, anonymous }
import server/two_worlds
import ./exclusions
import ./giving
import ./helpers/actions { draw_names, mark, recipients, run_again }
import ./helpers/family { Family }
import ./helpers/known_draws { five_drawn, five_people, gather, pair_and_ring, rig_draw, ring }
import ./invitations
import ./invitees
import ./main { play }
import ./notes
import ./wishes { WishDetails }

fn draw_and_open(family: Family, everyone: [TestClient], drawn: [Str]) -> Reply {
  rig_draw(family, everyone, drawn)
  _ = recipients(family, everyone)
  everyone[1].post_call(Server.giving.envelope(family.id))
}

// These calls only work with the right wish or recipient, so the outsiders try the secret wish, and
// each person in turn.
fn make_guesses(family: Family, outsiders: [TestClient]) {
  skates = WishDetails { title: "Skates" }
  for outsider in outsiders {
    _ = outsider.post_call(Server.wishes.update(family.id, 1, Edit.of(skates, skates)))
  }

  for person in family.overview().people {
    for outsider in outsiders {
      _ = outsider.post_call(Server.giving.set_progress(family.id, person.id, :bought))
      _ = outsider.post_call(Server.notes.send_to_recipient(family.id, person.id, "Is it you?"))
    }
  }
}

// In one world Ed gives to Ann and the repair changes her giver, and in the other it doesn't.
test "the organizer can't tell who has whom, even through a dropout and a repair" with scenarios {
  set_time_limit(5m)
  steps = each(0, 1, 2)
  two_worlds.run(play, worlds => {
    everyone = five_people()
    family = gather(everyone)
    _ = worlds.secretly_either(
      owner: everyone[1],
      outsiders: [family.ann, anonymous()],
      () => draw_and_open(family, everyone, ["Bo", "Cy", "Di", "Ed", "Ann"]),
      () => draw_and_open(family, everyone, ["Bo", "Ann", "Ed", "Cy", "Di"]),
    )

    if steps >= 1 { family.leave(everyone[4]) }
    if steps >= 2 { draw_names(family) }
    make_guesses(family, [family.ann])
  })
}

test "neither the organizer nor the person excluded can tell" with scenarios {
  set_time_limit(5m)
  two_worlds.run(play, worlds => {
    family = Family()
    [ann, bo, _, di] = ring(family, ["Bo", "Cy", "Di"]) else never
    excluding = Server.exclusions.set(family.id, family.id_of("Di"), true)
    _ = worlds.secretly(owner: bo, outsiders: [ann, di], () => bo.post_call(excluding))
    make_guesses(family, [ann, di])
  })
}

// A rigged draw gives everyone a row of exclusions, which would hide a leak of who has one.
test "nobody can tell that you've made your first exclusion, or opened your envelope"
    with scenarios {
  set_time_limit(5m)
  is_drawn = each(false, true)
  two_worlds.run(play, worlds => {
    family = Family()
    bo = family.add("Bo")
    if is_drawn { draw_names(family) }
    call = if is_drawn {
      Server.giving.open_envelope(family.id)
    } else {
      Server.exclusions.set(family.id, family.id_of("Ann"), true)
    }

    _ = worlds.secretly(owner: bo, outsiders: [family.ann], () => bo.post_call(call))
    _ = family.ann.post_call(Server.exclusions.set(family.id, family.id_of("Bo"), false))
    make_guesses(family, [family.ann])
  })
}

// Bo keeps Ed in both worlds, but the repair takes Di's name in one, and Ed's in the other.
test "nobody can tell who has bought their gift, or how many have, even after a repair"
    with scenarios {
  set_time_limit(5m)
  is_repaired = each(false, true)
  two_worlds.run(play, worlds => {
    (family, everyone) = five_drawn(pair_and_ring, is_opened: true)
    [ann, bo, cy, di, ed] = everyone else never
    mark(family, bo, :bought)
    _ = worlds.secretly_either(
      owner: di,
      outsiders: [ann, bo],
      () => {
        mark(family, ed, :wrapped)
        di.post_call(Server.giving.envelope(family.id))
      },
      () => {
        for who in [cy, di] { mark(family, who, :bought) }
        di.post_call(Server.giving.envelope(family.id))
      },
    )

    family.leave(ann)
    if is_repaired { draw_names(family) }
    _ = bo.post_call(Server.giving.set_progress(family.id, family.id_of("Ed"), :wrapped))
  })
}

test "only your giver can tell what you've wished for or written" with scenarios {
  set_time_limit(5m)
  two_worlds.run(play, worlds => {
    family = Family()
    [ann, _, cy, di] = ring(family, ["Bo", "Cy", "Di"]) else never
    _ = recipients(family, [ann, di])
    _ = worlds.secretly(owner: cy, outsiders: [ann, di], () => {
      cy.send(Server.notes.send_to_giver(family.id, "Size nine"))
      cy.post_call(Server.wishes.add(family.id, WishDetails { title: "Skates" }))
    })

    make_guesses(family, [ann, di])
  })
}

test "a note doesn't tell its recipient who sent it" with scenarios {
  set_time_limit(5m)
  two_worlds.run(play, worlds => {
    family = Family()
    everyone = [family.ann] + ["Bo", "Cy", "Di"].map(name => family.add(name))
    asking = Server.notes.send_to_recipient(family.id, family.id_of("Ann"), "What size?")
    _ = worlds.secretly_either(
      owner: everyone[2],
      outsiders: [family.ann],
      () => {
        _ = draw_and_open(family, everyone, ["Bo", "Cy", "Di", "Ann"])
        everyone[3].post_call(asking)
      },
      () => {
        _ = draw_and_open(family, everyone, ["Bo", "Di", "Ann", "Cy"])
        everyone[2].post_call(asking)
      },
    )

    make_guesses(family, [family.ann])
  })
}

test "running it again shows its organizer nothing of last time's pairs or exclusions"
    with scenarios {
  set_time_limit(5m)
  two_worlds.run(play, worlds => {
    earlier = Family()
    everyone = [earlier.ann] + ["Bo", "Cy", "Di"].map(name => earlier.add(name))
    excluding = Server.exclusions.set(earlier.id, earlier.id_of("Ann"), true)
    _ = worlds.secretly_either(
      owner: everyone[1],
      outsiders: [earlier.ann],
      () => draw_and_open(earlier, everyone, ["Bo", "Ann", "Di", "Cy"]),
      () => {
        _ = draw_and_open(earlier, everyone, ["Bo", "Cy", "Di", "Ann"])
        everyone[1].post_call(excluding)
      },
    )

    family = run_again(earlier)
    family.join(everyone[1], "Bo")
    make_guesses(earlier, [earlier.ann])
  })
}

test "neither a member nor another invitee can tell who has declined" with scenarios {
  set_time_limit(5m)
  two_worlds.run(play, worlds => {
    earlier = Family()
    [bo, cy, di] = ["Bo", "Cy", "Di"].map(name => earlier.add(name)) else never
    family = run_again(earlier)
    family.join(bo, "Bo")
    declining = Server.invitees.decline(family.code)
    _ = worlds.secretly(owner: cy, outsiders: [bo, di], () => cy.post_call(declining))
    _ = di.post_call(Server.invitations.preview(family.code))
    _ = bo.post_call(declining)
  })
}
