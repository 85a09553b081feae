import calls
import tasks
import test_tabs { css }
import server/scenarios { becomes_true, power_loss }
import ./helpers/parties {
  begin, gathered, heap_for, id_of, line_of, opening, retell, retelling, started,
}
import ./helpers/people { joined }
import ./line
import ./main { play }
import ./openings
import ./tales

test "the host starts the relay, and everyone sees who has the bones" with scenarios, test_tabs {
  play(() => {
    party = gathered()
    (host, friend) = (party.ann.open_tab(party.address()), party.cy.open_tab(party.address()))
    expect friend.is_visible("Waiting for ann to start")
      and not friend.is_visible("Start the relay")
    expect friend.is_visible("The first three bones are written. 1 writer comes before you.")
    expect party.bo.open_tab(party.address()).screen().contains("You're first.")
    expect host.screen().contains("bo will get them first.")
    host.click("Start the relay")
    expect host.is_visible("bo has the bones") and not host.is_visible("Edit")
    expect becomes_true(2s, () => friend.is_visible("bo has the bones"))
    expect friend.texts(css(".outlook")) == ["You're next."]
    expect host.texts(css(".outlook")) == ["3 turns to go."]
    expect host.count(css(".rattle svg")) == 3
  })
}

test "only the host starts it, once, and not alone" with scenarios {
  play(() => {
    party = gathered()
    expect party.bo.send(Server.turns.start(party.id)) fails e and e.kind is :forbidden
    party.ann.send(Server.turns.start(party.id))
    expect party.ann.send(Server.turns.start(party.id)) fails e
      and e.message == "The relay has already started."
    expect party.ann.send(Server.turns.start(begin(party.ann))) fails e
      and e.message == "At least one friend has to join first."
  })
}

test "the opening can't be rewritten once the relay has started" with scenarios {
  play(() => {
    party = started()
    change = calls.Edit.of(opening, openings.Opening { ..opening, first: "Crow." })
    expect party.ann.send(Server.openings.rewrite(party.id, change)) fails e
      and e.message == "The relay has already started."
  })
}

test "only the one whose turn it is gets the bones, in the same heap each time" with scenarios {
  play(() => {
    party = gathered()
    expect heap_for(party.bo, party.id).is_empty()
    party.ann.send(Server.turns.start(party.id))
    heap = heap_for(party.bo, party.id)
    expect heap.sorted() == ["Bell.", "Key.", "Owl."] and heap != ["Owl.", "Bell.", "Key."]
    for _ in 0..5 { expect heap_for(party.bo, party.id) == heap }
    expect heap_for(party.cy, party.id).is_empty() and heap_for(party.ann, party.id).is_empty()
    expect heap_for(joined("eve"), party.id) fails e and e.kind is :not_found
  })
}

test "the bones pass down the line, and the last turn ends the relay" with scenarios {
  play(() => {
    party = started()
    retell(party.bo, party.id, "Key. *Crow. Owl. Bell.")
    expect line_of(party.ann, party.id) == ["cy*", "di"]
    expect heap_for(party.cy, party.id).sorted() == ["Bell.", "Crow.", "Key.", "Owl."]
    retell(party.cy, party.id, "*Fog. Owl. Bell. Crow. Key.")
    expect party.ann.send(Server.tales.one(party.id)).stage is :running
    retell(party.di, party.id, "Owl. Bell. Key. Crow. Fog. *Moon.")
    expect party.ann.send(Server.tales.one(party.id)).stage is :ended
    expect party.bo.send(Server.tales.one(party.id)).my_version.join(" ") == "Key. Crow. Owl. Bell."
  })
}

test "a version that drops, repeats, rewords or adds a bone is refused" with scenarios {
  play(() => {
    party = started()
    for version in [
      "*Crow. Owl. Bell.",
      "*Crow. Owl. Owl. Bell.",
      "*Crow. Owl. Bell. Key. Owl.",
      "*Crow. Owl. Bell. Lock.",
      "*Crow. Owl. Bell. Key. Fog.",
    ] {
      expect retell(party.bo, party.id, version) fails e
        and e.message.starts_with("Use every bone exactly once.")
    }

    expect retell(party.bo, party.id, "*Key. Owl. Bell. Key.") fails e
      and e.message == "The tale already has that sentence. Write another."
    expect line_of(party.ann, party.id) == ["bo*", "cy", "di"]
  })
}

test "nobody writes out of turn, or twice" with scenarios {
  play(() => {
    party = started()
    for writer in [copy party.ann, copy party.cy] {
      expect retell(writer, party.id, "*Crow. Owl. Bell. Key.") fails e
        and e.message == "It isn't your turn."
    }

    retell(party.bo, party.id, "*Crow. Owl. Bell. Key.")
    party.invite(party.bo)
    expect retell(party.bo, party.id, "*Fog. Crow. Owl. Bell. Key.") fails e
      and e.message == "You've already had your turn."
    expect party.bo.send(Server.line.leave(party.id)) fails e and e.kind is :invalid
    expect line_of(party.ann, party.id) == ["cy*", "di"]
  })
}

test "a latecomer joins the end of the line, until the relay ends" with scenarios {
  play(() => {
    (party, eve) = (started(), joined("eve"))
    retell(party.bo, party.id, "*Crow. Owl. Bell. Key.")
    party.invite(eve)
    expect line_of(eve, party.id) == ["cy*", "di", "eve"]
    for friend in [copy party.cy, copy party.di, copy eve] {
      friend.send(Server.line.leave(party.id, may_end_relay: true))
    }

    expect party.ann.send(Server.tales.one(party.id)).stage is :ended
    expect party.invite(eve) fails e and e.message == "This relay has already ended."
  })
}

test "of two versions that one writer sends at once, just one is kept" with scenarios {
  play(() => {
    party = started()
    versions = ["*Crow. Owl. Bell. Key.", "Key. Bell. Owl. *Fog."]
    statuses = simulate(only: [], () => {
      tasks.map_index(2, i => party.bo.post_call(retelling(party.id, versions[i])).status())
    })

    expect statuses.sorted() == [200, 403]
    kept = party.bo.send(Server.tales.one(party.id)).my_version.join(" ")
    expect kept == versions[statuses.find(200) else 0].replace("*", "")
    expect line_of(party.ann, party.id) == ["cy*", "di"]
  })
}

test "a friend who is removed just as they hand in is either in or out" with scenarios {
  play(() => {
    party = started()
    calls_at_once = [
      party.bo.new_call(retelling(party.id, "*Crow. Owl. Bell. Key.")),
      party.ann.new_call(Server.line.remove(party.id, id_of(party, "bo"))),
    ]
    worked =
      simulate(only: [], () => tasks.map_index(2, i => calls_at_once[i].send().status() == 200))
    expect worked[0] != worked[1]
    expect heap_for(party.cy, party.id).has("Crow.") == worked[0]
  })
}

test "whatever fails while a version is handed in, sending it again saves it once" with scenarios {
  play(() => {
    party = started()
    bo = party.bo.with_header("idempotency-key", "k1")
    simulate(() => _ = bo.post_call(retelling(party.id, "*Crow. Owl. Bell. Key.")))
    retell(bo, party.id, "*Crow. Owl. Bell. Key.")
    heap = heap_for(party.cy, party.id)
    expect heap.sorted() == ["Bell.", "Crow.", "Key.", "Owl."]

    power_loss()
    scenarios.start([])
    expect heap_for(party.cy, party.id) == heap
    expect line_of(party.ann, party.id) == ["cy*", "di"]
  })
}
