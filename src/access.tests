import calls { Edit, Seen }
import server/access_test { Customer }
import server/request_search
import server/scenarios
import ./account { signed_up }
import ./draws { draw_names }
import ./exchanges { new_exchange }
import ./exclusions { exclude }
import ./family { Family }
import ./invitations
import ./main { play }
import ./membership
import ./notes
import ./wishes { WishDetails }

// This fails if anyone can see or change an exchange that they aren't in. It finds each export by
// itself, including any that's added later.
test "each route keeps families apart" with scenarios {
  set_time_limit(5m)
  access_test.run(play, set_up_family, [
    :shared("/_calls/account/join"),
    :shared("/_calls/reset/*"),
    :shared_input("POST /_calls/invitations/preview", "code"),
    :shared_input("POST /_calls/invitations/accept", "code"),
  ])
}

// This sends generated requests, and fails if one breaks a rule, panics or gets a 500.
test "no request breaks a rule" (seed: request_search.Seed) with scenarios {
  set_time_limit(5m)
  request_search.run(play, seed, set_up_family)
}

// This is called for each of two families, on one server.
fn set_up_family(name: Str) -> Customer {
  (organizer, signed_out) = (signed_up(name), signed_up("old-{name}"))
  expect signed_out.post("/_calls/sign_out", "").status() == 204
  id = new_exchange(organizer)
  family = Family { id, code: organizer.send(Server.invitations.code(id)), ann: organizer }
  (member, leaver) = (family.add("kin-{name}"), family.add("left-{name}"))
  wish = WishDetails { title: "Socks for {name}" }
  organizer.send(Server.wishes.add(id, wish))
  _ = organizer.send(Server.wishes.update(id, 1, Edit.of(wish, wish)))
  exclude(family, organizer, ["left-{name}"])
  draw_names(family)
  organizer.send(Server.draws.undo(Seen.of(family.overview().roster)))
  draw_names(family)
  organizer.send(Server.notes.send_to_recipient(id, family.id_of("kin-{name}"), "From {name}"))
  removal = Server.membership.remove(id, family.id_of("left-{name}"))
  Customer {
    people: [organizer, member],
    refused: [(signed_out, "/_calls/account/my_name")],
    leavers: [(leaver, organizer.new_call(removal))],
  }
}
