import server/access_test { Customer }
import server/scenarios
import ./account { signed_up }
import ./exchanges { new_exchange }
import ./invitations
import ./main { play }

// This fails if anyone can see or change an exchange that they aren't in. It finds each export by
// itself, including any that's added later.
test "each route keeps families apart" with scenarios {
  set_time_limit(5m)
  access_test.run(play, set_up_family, [
    :shared("/_calls/account/join"),
    :shared("/_calls/reset/*"),
    :shared_input("POST /_calls/invitations/preview", "code"),
    :shared_input("POST /_calls/invitations/accept", "code"),
  ])
}

// This is called for each of two families, on one server.
fn set_up_family(name: Str) -> Customer {
  (organizer, signed_out) = (signed_up(name), signed_up("old-{name}"))
  expect signed_out.post("/_calls/sign_out", "").status() == 204
  (id, member) = (new_exchange(organizer), signed_up("kin-{name}"))
  code = organizer.send(Server.invitations.code(id))
  _ = member.send(Server.invitations.accept(code, "kin-{name}"))
  Customer { people: [organizer, member], refused: [(signed_out, "/_calls/account/my_name")] }
}
