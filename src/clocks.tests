import tasks
import server/scenarios { checkpoint, kill, move_clock, power_loss, wait }
import ./helpers/parties {
  Party, deadline_of, early_end, gathered, heap_for, id_of, line_of, misses_of, readers_of, retell,
  retelling, started, timed,
}
import ./helpers/people { joined }
import ./helpers/times { miss_turns, wait_until }
import ./invitations
import ./line
import ./main { play }
import ./tale { Tale }
import ./tales
import ./turns

test "a tale begins with no limit, and its clock waits for the start" with scenarios {
  play(() => {
    party = gathered()
    expect party.bo.send(Server.tales.one(party.id)).limit is :unlimited
    party.ann.send(Server.clocks.set_limit(party.id, :one_hour))
    expect party.bo.send(Server.tales.one(party.id)).limit is :one_hour
    expect deadline_of(party) == "never"
    wait_until(11, 15)
    party.ann.send(Server.turns.start(party.id))
    expect deadline_of(party) == "12:15"
  })
}

test "each limit is as long as it says" with scenarios {
  (limit, length) = each(
    (TimeLimit.ten_minutes, 10m),
    (TimeLimit.one_hour, 60m),
    (TimeLimit.one_day, 24h),
    (TimeLimit.three_days, 72h),
  )
  play(() => {
    party = timed(limit)
    tale = party.cy.send(Server.tales.one(party.id))
    expect tale.deadline == tale.since + length
  })
}

test "only the host chooses the limit, and only until the relay ends" with scenarios {
  play(() => {
    party = started()
    choosing = Server.clocks.set_limit(party.id, :one_day)
    expect party.bo.send(choosing) fails e and e.kind is :forbidden
    retell(party.bo, party.id, "*Crow. Owl. Bell. Key.")
    party.end_early()
    expect party.ann.send(choosing) fails e and e.message == "This relay has ended."
  })
}

test "the clock starts whenever someone gets the bones" with scenarios {
  play(() => {
    party = timed()
    wait_until(9, 10)
    party.bo.send(Server.line.put_off(party.id, id_of(party, "bo")))
    expect deadline_of(party) == "10:10"
    wait_until(9, 20)
    retell(party.cy, party.id, "*Crow. Owl. Bell. Key.")
    expect deadline_of(party) == "10:20"
    wait_until(9, 30)
    party.di.send(Server.line.leave(party.id))
    expect deadline_of(party) == "10:30"
  })
}

test "a different limit starts the clock afresh, none stops it, and nothing else affects it"
    with scenarios {
  play(() => {
    (party, eve) = (timed(), joined("eve"))
    wait_until(9, 30)
    party.ann.send(Server.line.move(party.id, id_of(party, "di"), id_of(party, "cy")))
    party.ann.send(Server.clocks.set_limit(party.id, :one_hour))
    party.invite(eve)
    eve.send(Server.line.leave(party.id))
    party.ann.send(Server.invitations.replace_link(party.id))
    expect deadline_of(party) == "10:00"

    wait_until(9, 40)
    party.ann.send(Server.clocks.set_limit(party.id, :ten_minutes))
    expect deadline_of(party) == "09:50"
    wait_until(9, 44)
    party.ann.send(Server.clocks.set_limit(party.id, :unlimited))
    wait(168h)
    expect line_of(party.ann, party.id) == ["bo*", "di", "cy"] and deadline_of(party) == "never"
    expect misses_of(party) == [0, 0, 0]
  })
}

test "a first miss goes to the end of the line, and a second makes a reader" with scenarios {
  play(() => {
    party = timed()
    heap = heap_for(party.bo, party.id)
    wait_until(9, 59)
    expect line_of(party.ann, party.id) == ["bo*", "cy", "di"]
    wait_until(10)
    expect retell(party.bo, party.id, "*Toad. Owl. Bell. Key.") fails e
      and e.message == "You ran out of time. It isn't your turn."
    expect line_of(party.ann, party.id) == ["cy*", "di", "bo"]
    expect heap_for(party.cy, party.id) == heap and heap_for(party.bo, party.id).is_empty()

    wait_until(10, 10)
    retell(party.cy, party.id, "*Crow. Owl. Bell. Key.")
    wait_until(10, 20)
    retell(party.di, party.id, "*Fog. Crow. Owl. Bell. Key.")
    expect heap_for(party.bo, party.id).size == 5 and deadline_of(party) == "11:20"

    wait_until(11, 21)
    expect readers_of(party) == ["bo"]
    for member in [copy party.ann, copy party.bo, copy party.cy, copy party.di] {
      expect member.send(Server.tales.one(party.id)).tellings.map(it => it.sentences.join(" "))
        == ["Owl. Bell. Key.", "Crow. Owl. Bell. Key.", "Fog. Crow. Owl. Bell. Key."]
    }
  })
}

test "if nobody does anything, the tale goes back to its host unread" with scenarios {
  play(() => {
    party = timed()
    hourly = [10, 11, 12, 13, 14, 15].map(hour => {
      wait_until(hour)
      "{line_of(party.ann, party.id).join(" ")}/{readers_of(party).join(" ")}"
    })

    expect hourly
      == ["cy* di bo/", "di* bo cy/", "bo* cy di/", "cy* di/bo", "di*/bo cy", "/bo cy di"]
    for reader in [copy party.bo, copy party.cy, copy party.di] {
      shown = reader.send(Server.tales.one(party.id))
      expect shown.stage is :gathering and shown.tellings.is_empty() and shown.heap.is_empty()
    }

    expect party.ann.send(Server.turns.start(party.id)) fails e and e.kind is :invalid
  })
}

test "a reader who is put back has no misses, and gets the same heap" with scenarios {
  play(() => {
    party = timed()
    heap = heap_for(party.bo, party.id)
    wait_until(16)
    party.ann.send(Server.line.put_back(party.id, id_of(party, "bo")))
    party.ann.send(Server.turns.start(party.id))
    expect heap_for(party.bo, party.id) == heap and misses_of(party) == [0, 2, 2]

    // Nobody else is in line, so he gets it again.
    wait_until(17, 1)
    expect misses_of(party) == [1, 2, 2] and line_of(party.ann, party.id) == ["bo*"]
    expect heap_for(party.bo, party.id) == heap and deadline_of(party) == "18:00"
  })
}

fn leave_and_join(party: Party, friend: scenarios.TestClient) {
  friend.send(Server.line.leave(party.id))
  expect friend.send(Server.tales.one(party.id)) fails e and e.kind is :not_found
  party.invite(friend)
}

test "leaving and joining again clears no miss, and putting off adds none" with scenarios {
  play(() => {
    party = timed()
    wait_until(10)
    leave_and_join(party, party.bo)
    wait_until(10, 10)
    retell(party.cy, party.id, "*Crow. Owl. Bell. Key.")
    wait_until(10, 20)
    party.di.send(Server.line.put_off(party.id, id_of(party, "di")))
    wait_until(11, 21)
    expect line_of(party.ann, party.id) == ["di*"] and deadline_of(party) == "12:20"
    expect misses_of(party) == [2, 0, 0]

    leave_and_join(party, party.bo)
    expect readers_of(party) == ["bo"] and line_of(party.ann, party.id) == ["di*"]
    putting_back = Server.line.put_back(party.id, id_of(party, "bo"))
    for friend in [copy party.bo, copy party.cy] {
      expect friend.send(putting_back) fails e and e.kind is :forbidden
      expect friend.send(Server.clocks.set_limit(party.id, :one_day)) fails e
        and e.kind is :forbidden
    }

    party.ann.send(putting_back)
    expect line_of(party.ann, party.id) == ["di*", "bo"] and deadline_of(party) == "12:20"
  })
}

test "a reader who is removed needs a new link, and is then still a reader" with scenarios {
  play(() => {
    party = timed()
    wait_until(13)
    party.ann.send(Server.line.remove(party.id, id_of(party, "bo")))
    expect party.invite(party.bo) fails e
      and e.message == "The host has taken you out of this tale."
    party.ann.send(Server.invitations.replace_link(party.id))
    party.invite(party.bo)
    expect readers_of(party) == ["bo"] and line_of(party.ann, party.id) == ["cy*", "di"]
  })
}

test "only a reader is put back, and nothing moves one once the relay has ended" with scenarios {
  play(() => {
    party = timed()
    wait_until(13)
    expect party.ann.send(Server.line.put_back(party.id, id_of(party, "di"))) fails e
      and e.message.starts_with("The line has changed.")
    retell(party.cy, party.id, "*Crow. Owl. Bell. Key.")
    retell(party.di, party.id, "*Fog. Crow. Owl. Bell. Key.")

    (bo_id, ended) = (id_of(party, "bo"), "This relay has ended.")
    expect party.ann.send(Server.line.put_back(party.id, bo_id)) fails e and e.message == ended
    expect party.ann.send(Server.line.remove(party.id, bo_id)) fails e and e.message == ended
    expect party.bo.send(Server.line.leave(party.id)) fails e and e.message == ended
  })
}

test "if the server was down at a deadline, only that turn is missed" with scenarios {
  play(() => {
    party = timed()
    wait_until(9, 30)
    kill()
    wait_until(15)
    scenarios.start([])
    wait(5s)
    expect misses_of(party) == [1, 0, 0]
    expect line_of(party.ann, party.id) == ["cy*", "di", "bo"] and deadline_of(party) == "16:00"
  })
}

test "whatever fails at a deadline, the turn is missed just once" with scenarios {
  play(() => {
    // A stalled mail can hold this up for ten minutes, in which Cy mustn't run out of time too.
    party = timed(:one_day)
    heap = heap_for(party.bo, party.id)
    move_clock(24h - 5s)
    simulate(() => wait(10s))
    power_loss()
    scenarios.start([])
    wait(5s)
    expect misses_of(party) == [1, 0, 0] and heap_for(party.cy, party.id) == heap
  })
}

test "a full line that does nothing goes back to its host after forty clocks" with scenarios {
  set_time_limit(2m)
  play(() => {
    party = timed(:three_days)
    for number in 4..=20 { party.invite(joined("friend{number}")) }
    party.ann.send(Server.clocks.set_limit(party.id, :ten_minutes))
    for _ in 0..40 {
      expect party.ann.send(Server.tales.one(party.id)).stage is :running
      miss_turns(1)
    }

    expect party.ann.send(Server.tales.one(party.id)).stage is :gathering
    expect readers_of(party).size == 20
  })
}

test "a turn is in time until the very moment of its deadline" {
  tale = Tale {
    title: "The Well",
    host_id: "ann",
    code: "abc",
    stage: :running,
    waiting: ["bo"],
    limit: :one_hour,
  }

  expect not tale.is_overdue(Moment.epoch() + 1h - 1ms) and tale.is_overdue(Moment.epoch() + 1h)
}

type Dodge = hand_in | put_off | skip | leave | remove | lift_limit | end_early

// Cy has the bones, and Di is next.
fn dodging(party: Party, dodge: Dodge) -> scenarios.Call {
  (id, cy_id) = (party.id, id_of(party, "cy"))
  match dodge {
    :hand_in => party.cy.new_call(retelling(id, "*Fog. Crow. Owl. Bell. Key."))
    :put_off => party.cy.new_call(Server.line.put_off(id, cy_id))
    :skip => party.ann.new_call(Server.line.put_off(id, cy_id))
    :leave => party.cy.new_call(Server.line.leave(id))
    :remove => party.ann.new_call(Server.line.remove(id, cy_id))
    :lift_limit => party.ann.new_call(Server.clocks.set_limit(id, :unlimited))
    :end_early => party.ann.new_call(early_end(party.ann, id))
  }
}

test "nothing dodges a miss between the deadline and the bones passing" with scenarios {
  dodge = each(Dodge.all)
  play(() => {
    party = timed()
    retell(party.bo, party.id, "*Crow. Owl. Bell. Key.")
    call = dodging(party, dodge)

    // The server takes a moment to notice this.
    move_clock(1h)
    expect call.send().contains("This turn has just run out of time.")
    wait(5s)
    expect line_of(party.ann, party.id) == ["di*", "cy"] and misses_of(party) == [0, 1, 0]
  })
}

test "a hand-in and a skip that race the deadline settle the turn just once" with scenarios {
  early = each(0ms, 1ms, 5ms, 20ms, 1s)
  play(() => {
    party = timed(:ten_minutes)
    retell(party.bo, party.id, "*Crow. Owl. Bell. Key.")
    racing = [dodging(party, :hand_in), dodging(party, :skip)]
    deadline = party.ann.send(Server.tales.one(party.id)).deadline else panic("there's a limit")
    wait(deadline - early - Moment.from_ms(checkpoint().at))
    worked = simulate(only: [], () => tasks.map_index(2, i => racing[i].send().status() == 200))
    wait(5s)
    expect worked.count(it => it) + misses_of(party).sum() == 1
    expect heap_for(party.di, party.id).size == if worked[0] { 5 } else { 4 }
    if early == 0ms { expect misses_of(party) == [0, 1, 0] }
  })
}
