import calls { Edit, Seen }
import server/access_test { Customer }
import server/request_search
import server/scenarios
import ./helpers/accounts { signed_up }
import ./helpers/actions { draw_names, end_gift_day, exclude, say_no }
import ./helpers/family { Family, details, new_exchange }
import ./main { play }
import ./membership
import ./notes
import ./reruns
import ./wishes { WishDetails }

const open_to_all: List<access_test.Exception> = [
  :shared("/_calls/account/join"),
  :shared("/_calls/reset/*"),
  :shared_input("POST /_calls/invitations/preview", "code"),
  :shared_input("POST /_calls/invitations/accept", "code"),
]

// The next two tests fail if anyone can see or change an exchange that they aren't in. They find
// each export by themselves, including any that's added later. A route is only tried once it can
// succeed, so each test leaves out those that only the other's set-up makes work.

// These need a gift day to have passed.
const after_a_gift_day: List<access_test.Exception> = [
  :untested("/_calls/reruns/*"), :untested("/_calls/invitees/*"),
]

// These need wishes, notes and a live draw, which an exchange that has just been run again lacks.
const while_shopping: List<access_test.Exception> = [
  :untested("/_calls/wishes/*"), :untested("/_calls/giving/*"), :untested("/_calls/notes/*"),
]

// This one also removes a member, the "leaver", who must then see nothing of the family's. That's
// why its set-up can't let a gift day pass too. If it does, access_test has the leaver create an
// exchange of his own with a title that it made up for the family, and reports that as a leak.
test "each route keeps families apart" with scenarios {
  set_time_limit(5m)
  access_test.run(play, set_up_family, open_to_all + after_a_gift_day)
}

test "each route keeps families apart when they've run it again" with scenarios {
  set_time_limit(5m)
  access_test.run(play, set_up_rerun, open_to_all + while_shopping)
}

// This sends generated requests, and fails if one breaks a rule, panics or gets a 500.
test "no request breaks a rule" (seed: request_search.Seed) with scenarios {
  set_time_limit(5m)
  request_search.run(play, seed, set_up_family)
}

test "no request breaks a rule of an exchange that's run again" (seed: request_search.Seed)
    with scenarios {
  set_time_limit(5m)
  request_search.run(play, seed, set_up_rerun)
}

// This is called for each of two families, on one server.
fn set_up_family(name: Str) -> Customer {
  (organizer, signed_out) = (signed_up(name), signed_up("old-{name}"))
  expect signed_out.post("/_calls/sign_out", "").status() == 204
  id = new_exchange(organizer)
  family = Family.of(organizer, id)
  (member, leaver) = (family.add("kin-{name}"), family.add("left-{name}"))
  wish = WishDetails { title: "Socks for {name}" }
  organizer.send(Server.wishes.add(id, wish))
  _ = organizer.send(Server.wishes.update(id, 1, Edit.of(wish, wish)))
  exclude(family, organizer, ["left-{name}"])
  draw_names(family)
  family.undo_draw()
  draw_names(family)
  organizer.send(Server.notes.send_to_recipient(id, family.id_of("kin-{name}"), "From {name}"))
  removal = Server.membership.remove(id, family.id_of("left-{name}"))
  Customer {
    people: [organizer, member],
    refused: [(signed_out, "/_calls/account/my_name")],
    leavers: [(leaver, organizer.new_call(removal))],
  }
}

// One of the three who are invited joins, one declines and one doesn't answer.
fn set_up_rerun(name: Str) -> Customer {
  organizer = signed_up(name)
  earlier = Family.of(organizer, new_exchange(organizer))
  names: List<Text> = ["kin-{name}", "busy-{name}", "silent-{name}"]
  [member, busy, silent] = names.map(it => earlier.add(it)) else never
  exclude(earlier, member, ["busy-{name}"])
  draw_names(earlier)
  end_gift_day(earlier)

  next_time = details("Swap for {name}", day: "2028-03-20")
  starting = Server.reruns.start(earlier.id, next_time, names.map(it => earlier.id_of(it)))
  family = Family.of(organizer, organizer.send(starting))
  family.join(member, "kin-{name}")
  say_no(family, busy)

  // The test reads as the organizer, so she needs an invitation too.
  organizer.send(Server.membership.hand_over(earlier.id, earlier.id_of("kin-{name}")))
  _ = member.send(Server.reruns.start(earlier.id, next_time, [earlier.id_of(name)]))
  Customer { people: [organizer, member, silent, busy] }
}
