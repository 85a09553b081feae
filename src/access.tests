import server/access_test { Customer }
import server/scenarios
import ./account { joined }
import ./helpers { begin, code_of }
import ./invitations
import ./main { play }

// This fails if a user can see or change what's another's. It finds each export by itself.
test "each route keeps users apart" with scenarios {
  set_time_limit(5m)
  access_test.run(play, set_up_users, [
    :shared("/_calls/account/join"),
    :shared("/_calls/reset/*"),
    :shared_input("/_calls/invitations/*", "code"),  // A link works for whoever has it.
  ])
}

// This is called for each of two users, on one server.
fn set_up_users(name: Str) -> Customer {
  (user, signed_out) = (joined(name), joined("old-{name}"))
  expect signed_out.post("/_calls/sign_out", "").status() == 204
  (friend, id) = (joined("friend-{name}"), begin(user))
  code = code_of(user, id)
  _ = friend.send(Server.invitations.look(code))
  _ = friend.send(Server.invitations.accept(code))
  Customer { people: [user, friend], refused: [(signed_out, "/_calls/account/my_name")] }
}
