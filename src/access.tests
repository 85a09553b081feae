import calls { Edit }
import server/access_test { Customer }
import server/request_search
import server/scenarios { anonymous, wait }
import server/two_worlds
import ./clocks
import ./helpers/parties {
  Party, code_of, early_end, gather, gathered, id_of, opening, retell, retelling, start_relay,
  started, timed,
}
import ./helpers/people { joined }
import ./helpers/times { miss_turns }
import ./invitations
import ./line
import ./main { play }
import ./openings { Opening }
import ./tales
import ./turns

// This fails if a user can see or change what's another's. It finds each export by itself.
test "each route keeps users apart" with scenarios {
  set_time_limit(5m)
  access_test.run(play, set_up_users, [
    :shared("/_calls/account/join"),
    :shared("/_calls/reset/*"),
    :shared_input("/_calls/invitations/*", "code"),  // A link works for whoever has it.
  ])
}

test "no run of requests breaks a rule or crashes" (seed: request_search.Seed) with scenarios {
  set_time_limit(10m)
  request_search.run(play, seed, set_up_users)
}

// The versions are meant to be revealed if the host ends the relay.
const ending_early: [Str] = ["POST /_calls/endings/end_early"]

// Or if the last in line leaves.
const ending_or_leaving: [Str] = ending_early + ["POST /_calls/line/leave"]

// A made-up removal copies one from the scene, and changes one input. After this, each either names
// Eve, who is gone, or says that it mustn't end the relay. So none can end it.
fn remove_a_latecomer(party: Party) {
  party.invite(joined("eve"))
  party.ann.send(Server.line.remove(party.id, id_of(party, "eve"), may_end_relay: false))
}

// The next four play a scene twice, changing only a secret, and fail if any route then sends an
// outsider something different.
test "nobody else can tell how a writer arranged the bones" with scenarios {
  set_time_limit(5m)
  two_worlds.run(play, worlds => {
    party = started()
    _ = worlds.secretly_either(
      owner: party.bo,
      outsiders: [party.ann, party.cy, party.di, anonymous()],
      () => party.bo.post_call(retelling(party.id, "*Crow. Owl. Bell. Key.")),
      () => party.bo.post_call(retelling(party.id, "Key. Bell. *Crow. Owl.")),
    )

    // The heap that both of the others get is compared too.
    _ = party.cy.send(Server.tales.one(party.id))
    party.cy.send(Server.line.put_off(party.id, id_of(party, "cy")))

    // Nor does leaving the line tell them anything.
    _ = party.di.send(Server.tales.one(party.id))
    party.di.send(Server.line.leave(party.id))
    party.invite(party.di)

    // Nor does a removal that's refused, or one that leaves someone in line.
    (cy_id, di_id) = (id_of(party, "cy"), id_of(party, "di"))
    expect party.cy.send(Server.line.remove(party.id, di_id)) fails _
    party.ann.send(Server.line.remove(party.id, di_id))
    expect party.ann.send(Server.line.remove(party.id, cy_id)) fails _
    for member in [copy party.ann, copy party.cy] { _ = member.send(Server.tales.one(party.id)) }
    party.ann.send(Server.invitations.replace_link(party.id))
    party.invite(party.di)
    remove_a_latecomer(party)
  }, except: ending_early)
}

test "missing a turn tells nobody how a writer arranged the bones" with scenarios {
  set_time_limit(5m)
  two_worlds.run(play, worlds => {
    party = timed(:ten_minutes)
    _ = worlds.secretly_either(
      owner: party.bo,
      outsiders: [party.ann, party.cy, party.di],
      () => party.bo.post_call(retelling(party.id, "*Crow. Owl. Bell. Key.")),
      () => party.bo.post_call(retelling(party.id, "Key. Bell. *Crow. Owl.")),
    )

    // Cy is then a reader, and Di is on her last clock.
    wait(31m)
    expect party.cy.send(Server.tales.one(party.id)).my_misses == 2
    party.cy.send(Server.line.leave(party.id))
    party.invite(party.cy)

    // They change places.
    party.ann.send(Server.line.put_back(party.id, id_of(party, "cy")))
    wait(10m)
    expect party.di.send(Server.tales.one(party.id)).my_misses == 2
    remove_a_latecomer(party)
  }, except: ending_or_leaving)
}

test "only the next writer can tell what the last one wrote" with scenarios {
  set_time_limit(5m)
  two_worlds.run(play, worlds => {
    party = started()
    _ = worlds.secretly_either(
      owner: party.bo,
      outsiders: [party.di, joined("eve"), anonymous()],
      () => party.bo.post_call(retelling(party.id, "*Crow. Owl. Bell. Key.")),
      () => party.bo.post_call(retelling(party.id, "*Toad. Owl. Bell. Key.")),
    )
  })
}

test "a friend in line can't tell how the host arranged the opening" with scenarios {
  set_time_limit(5m)
  title = each("The Well", "")
  two_worlds.run(play, worlds => {
    party = gathered()
    kept = Opening { ..opening, title }
    turned = Opening { ..kept, first: kept.third, third: kept.first }
    rewriting = Server.openings.rewrite(party.id, Edit.of(opening, turned))
    keeping = Server.openings.rewrite(party.id, Edit.of(opening, kept))
    _ = worlds.secretly_either(
      owner: party.ann,
      outsiders: [party.bo, anonymous()],
      () => party.ann.post_call(rewriting),
      () => party.ann.post_call(keeping),
    )
  })
}

// This is called for each of two users, on one server. It leaves them a tale in each stage.
fn set_up_users(name: Str) -> Customer {
  (host, signed_out) = (joined(name), joined("old-{name}"))
  expect signed_out.post("/_calls/sign_out", "").status() == 204
  friends = ["first", "second", "third"].map(place => joined("{place}-{name}"))

  // All three run out of time in this one, and one is put back.
  stalled = gather(host, friends)
  host.send(Server.clocks.set_limit(stalled, :ten_minutes))
  host.send(Server.turns.start(stalled))
  miss_turns(6)
  host.send(Server.line.put_back(stalled, host.send(Server.tales.one(stalled)).readers[0].id))

  gathering = gather(host, friends)
  ids = host.send(Server.tales.one(gathering)).waiting.map(player => player.id)
  _ = friends[0].send(Server.invitations.look(code_of(host, gathering)))
  host.send(Server.line.move(gathering, ids[0], ids[1]))

  (running, ended) = (start_relay(host, friends), start_relay(host, friends))
  for id in [copy running, copy ended] { retell(friends[0], id, "Key. *By-{name}. Owl. Bell.") }

  host.send(Server.line.put_off(running, ids[1]))
  host.send(early_end(host, ended))
  Customer { people: [host] + friends, refused: [(signed_out, "/_calls/account/my_name")] }
}
