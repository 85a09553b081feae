import calls { Edit }
import server/scenarios
import ./helpers/parties { Party, heap_for, opening, start_relay, started }
import ./helpers/people { joined }
import ./line
import ./main { play }
import ./openings { Opening }
import ./state { Version }
import ./turns

// Everyone leaves, which takes the tale back to its host, and then Bo joins again.
fn regather(party: Party) {
  for friend in [copy party.bo, copy party.cy, copy party.di] {
    _ = friend.post_call(Server.line.leave(party.id))
  }

  party.invite(party.bo)
}

// Each new throw would rule out another order, and five would leave only the host's.
test "a friend who leaves and joins again never gets a second throw" with scenarios {
  play(() => {
    party = started()
    heap = heap_for(party.bo, party.id)
    for _ in 0..10 {
      regather(party)
      party.ann.send(Server.turns.start(party.id))
      expect heap_for(party.bo, party.id) == heap
    }
  })
}

// If the luck were always the same, a heap that differed from the usual one would name the opening.
test "one opening falls every way but its own, from tale to tale" with scenarios {
  play(() => {
    (ann, bo) = (joined("ann"), joined("bo"))
    var seen = Set<Text>()
    for _ in 0..60 { seen.add(heap_for(bo, start_relay(ann, [bo])).join(" ")) }

    expect seen.size == 5 and not seen.has("Owl. Bell. Key.")
  })
}

test "a rewritten opening falls the way that it first did" with scenarios {
  play(() => {
    party = started()
    places = heap_for(party.bo, party.id).map(bone => {
      ["Owl.", "Bell.", "Key."].find(bone) else panic("it's in the opening")
    })

    // These fix a typo, go through every order, one of which Bo was handed, and start afresh.
    var saved = opening
    for words in [
      "Owl. Bell. Key!",
      "Owl. Key. Bell.",
      "Bell. Owl. Key.",
      "Bell. Key. Owl.",
      "Key. Owl. Bell.",
      "Key. Bell. Owl.",
      "Fog. Moon. Crow.",
    ] {
      regather(party)
      sentences = words.words().list().map(word => Sentence.of(word) else panic("it's short"))
      [first, second, third] = sentences else panic("there are three")
      change = Edit.of(saved, Opening { title: "The Ferry", first, second, third })
      saved = party.ann.send(Server.openings.rewrite(party.id, change))
      party.ann.send(Server.turns.start(party.id))
      expect heap_for(party.bo, party.id) == places.map(place => Text(sentences[place]))
    }
  })
}

test "a heap that an earlier release left from an older opening is thrown again" (seed: u64) {
  var db = State {}
  tale = Tale { title: "The Well", host_id: "ann", code: "abc" }
  left: List<Sentence> = each(["c", "x", "a"], ["a", "b", "c"])
  db.heaps.put("well", Private("well", Heap { bones: left }))
  follow_opening(edit db, "well", ["a", "b", "c"], ["a", "b", "d"])
  db.versions.put(("well", "ann"), Private("ann", Version { sentences: ["a", "b", "d"] }))

  db.heaps.put("well", next(db, "well", tale, seed))
  heap = saved_bones(db, "well") else []
  expect heap.sorted() == ["a", "b", "d"] and heap != ["a", "b", "d"]
}
