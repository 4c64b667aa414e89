import calls { Edit, Seen }
import server/access_test { Customer }
import server/request_search
import server/scenarios
import ./helpers/accounts { signed_up }
import ./helpers/actions { draw_names, end_gift_day, exclude, say_no }
import ./helpers/family { Family, details, new_exchange }
import ./main { play }
import ./membership
import ./notes
import ./reruns
import ./wishes { WishDetails }

const open_to_all: List<access_test.Exception> = [
  :shared("/_calls/account/join"),
  :shared("/_calls/reset/*"),
  :shared_input("POST /_calls/invitations/preview", "code"),
  :shared_input("POST /_calls/invitations/accept", "code"),
]

// This fails if anyone can see or change an exchange that they aren't in. It finds each export by
// itself, including any that's added later.
test "each route keeps families apart" with scenarios {
  set_time_limit(5m)
  left_to_next_test: List<access_test.Exception> = [
    :untested("/_calls/reruns/*"), :untested("/_calls/invitees/*"),
  ]
  access_test.run(play, set_up_family, open_to_all + left_to_next_test)
}

// This has no leaver. Once a set-up has let a gift day pass, the test takes an exchange that a
// leaver sets up for himself to be the family's.
test "each route keeps families apart when they've run it again" with scenarios {
  set_time_limit(5m)
  left_to_first_test: List<access_test.Exception> = [
    :untested("/_calls/wishes/*"), :untested("/_calls/giving/*"), :untested("/_calls/notes/*"),
  ]
  access_test.run(play, set_up_rerun, open_to_all + left_to_first_test)
}

// This sends generated requests, and fails if one breaks a rule, panics or gets a 500.
test "no request breaks a rule" (seed: request_search.Seed) with scenarios {
  set_time_limit(5m)
  request_search.run(play, seed, set_up_family)
}

test "no request breaks a rule of an exchange that's run again" (seed: request_search.Seed)
    with scenarios {
  set_time_limit(5m)
  request_search.run(play, seed, set_up_rerun)
}

// This is called for each of two families, on one server.
fn set_up_family(name: Str) -> Customer {
  (organizer, signed_out) = (signed_up(name), signed_up("old-{name}"))
  expect signed_out.post("/_calls/sign_out", "").status() == 204
  id = new_exchange(organizer)
  family = Family.of(organizer, id)
  (member, leaver) = (family.add("kin-{name}"), family.add("left-{name}"))
  wish = WishDetails { title: "Socks for {name}" }
  organizer.send(Server.wishes.add(id, wish))
  _ = organizer.send(Server.wishes.update(id, 1, Edit.of(wish, wish)))
  exclude(family, organizer, ["left-{name}"])
  draw_names(family)
  family.undo_draw()
  draw_names(family)
  organizer.send(Server.notes.send_to_recipient(id, family.id_of("kin-{name}"), "From {name}"))
  removal = Server.membership.remove(id, family.id_of("left-{name}"))
  Customer {
    people: [organizer, member],
    refused: [(signed_out, "/_calls/account/my_name")],
    leavers: [(leaver, organizer.new_call(removal))],
  }
}

// One of the three who are invited joins, one declines and one doesn't answer.
fn set_up_rerun(name: Str) -> Customer {
  organizer = signed_up(name)
  earlier = Family.of(organizer, new_exchange(organizer))
  names: List<Text> = ["kin-{name}", "busy-{name}", "silent-{name}"]
  [member, busy, silent] = names.map(it => earlier.add(it)) else never
  exclude(earlier, member, ["busy-{name}"])
  draw_names(earlier)
  end_gift_day(earlier)

  next_time = details("Swap for {name}", day: "2028-03-20")
  starting = Server.reruns.start(earlier.id, next_time, names.map(it => earlier.id_of(it)))
  family = Family.of(organizer, organizer.send(starting))
  family.join(member, "kin-{name}")
  say_no(family, busy)

  // The test reads as the organizer, so she needs an invitation too.
  organizer.send(Server.membership.hand_over(earlier.id, earlier.id_of("kin-{name}")))
  _ = member.send(Server.reruns.start(earlier.id, next_time, [earlier.id_of(name)]))
  Customer { people: [organizer, member, silent, busy] }
}
