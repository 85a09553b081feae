import server/access_test { Customer }
import server/scenarios
import ./account { joined }
import ./helpers { begin, code_of, retell }
import ./invitations
import ./line
import ./main { play }
import ./tales
import ./turns

// This fails if a user can see or change what's another's. It finds each export by itself.
test "each route keeps users apart" with scenarios {
  set_time_limit(5m)
  access_test.run(play, set_up_users, [
    :shared("/_calls/account/join"),
    :shared("/_calls/reset/*"),
    :shared_input("/_calls/invitations/*", "code"),  // A link works for whoever has it.
  ])
}

// This is called for each of two users, on one server.
fn set_up_users(name: Str) -> Customer {
  (host, signed_out) = (joined(name), joined("old-{name}"))
  expect signed_out.post("/_calls/sign_out", "").status() == 204
  friends = ["first", "second", "third"].map(place => joined("{place}-{name}"))
  id = begin(host)
  code = code_of(host, id)
  _ = friends[0].send(Server.invitations.look(code))
  for friend in friends { _ = friend.send(Server.invitations.accept(code)) }

  ids = host.send(Server.tales.one(id)).waiting.map(player => player.id)
  host.send(Server.line.move(id, ids[0], ids[1]))

  running = begin(host)
  for friend in friends {
    _ = friend.send(Server.invitations.accept(code_of(host, running)))
  }

  host.send(Server.turns.start(running))
  retell(friends[0], running, "Key. *By-{name}. Owl. Bell.")
  Customer { people: [host] + friends, refused: [(signed_out, "/_calls/account/my_name")] }
}
