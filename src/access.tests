import server/access_test { Customer }
import server/scenarios { TestClient }
import ./account { joined }
import ./endings
import ./helpers { begin, code_of, retell }
import ./invitations
import ./line
import ./main { play }
import ./tales
import ./turns

// This fails if a user can see or change what's another's. It finds each export by itself.
test "each route keeps users apart" with scenarios {
  set_time_limit(5m)
  access_test.run(play, set_up_users, [
    :shared("/_calls/account/join"),
    :shared("/_calls/reset/*"),
    :shared_input("/_calls/invitations/*", "code"),  // A link works for whoever has it.
  ])
}

// This is called for each of two users, on one server. It leaves them a tale in each stage.
fn set_up_users(name: Str) -> Customer {
  (host, signed_out) = (joined(name), joined("old-{name}"))
  expect signed_out.post("/_calls/sign_out", "").status() == 204
  friends = ["first", "second", "third"].map(place => joined("{place}-{name}"))

  gathering = tale_for(host, friends)
  ids = host.send(Server.tales.one(gathering)).waiting.map(player => player.id)
  _ = friends[0].send(Server.invitations.look(code_of(host, gathering)))
  host.send(Server.line.move(gathering, ids[0], ids[1]))

  (running, ended) = (tale_for(host, friends), tale_for(host, friends))
  for id in [copy running, copy ended] {
    host.send(Server.turns.start(id))
    retell(friends[0], id, "Key. *By-{name}. Owl. Bell.")
  }

  host.send(Server.line.put_off(running, ids[1]))
  host.send(Server.endings.end_early(ended, calls.Seen.of(4)))
  Customer { people: [host] + friends, refused: [(signed_out, "/_calls/account/my_name")] }
}

fn tale_for(host: TestClient, friends: [TestClient]) -> Text {
  id = begin(host)
  for friend in friends {
    _ = friend.send(Server.invitations.accept(code_of(host, id)))
  }

  id
}
