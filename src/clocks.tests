import calls
import server/scenarios { wait }
import ./account { joined }
import ./endings
import ./helpers {
  code_of, deadline_of, gathered, id_of, line_of, retell, started, timed, wait_until,
}
import ./invitations
import ./line
import ./main { play }
import ./tales
import ./turns

test "a tale begins with no limit, and its clock waits for the start" with scenarios {
  play(() => {
    party = gathered()
    expect party.bo.send(Server.tales.one(party.id)).limit is :unlimited
    party.ann.send(Server.clocks.set_limit(party.id, :one_hour))
    expect party.bo.send(Server.tales.one(party.id)).limit is :one_hour
    expect deadline_of(party) == "never"
    wait_until(11, 15)
    party.ann.send(Server.turns.start(party.id))
    expect deadline_of(party) == "12:15"
  })
}

test "each limit is as long as it says" with scenarios {
  (limit, length) = each(
    (TimeLimit.ten_minutes, 10m),
    (TimeLimit.one_hour, 60m),
    (TimeLimit.one_day, 24h),
    (TimeLimit.three_days, 72h),
  )
  play(() => {
    party = timed(limit)
    tale = party.cy.send(Server.tales.one(party.id))
    expect tale.deadline == tale.since + length
  })
}

test "only the host chooses the limit, and only until the relay ends" with scenarios {
  play(() => {
    party = started()
    choosing = Server.clocks.set_limit(party.id, :one_day)
    expect party.bo.send(choosing) fails e and e.kind is :forbidden
    retell(party.bo, party.id, "*Crow. Owl. Bell. Key.")
    party.ann.send(Server.endings.end_early(party.id, calls.Seen.of(4)))
    expect party.ann.send(choosing) fails e and e.message == "This relay has ended."
  })
}

test "the clock starts whenever someone gets the bones" with scenarios {
  play(() => {
    party = timed()
    wait_until(9, 10)
    party.bo.send(Server.line.put_off(party.id, id_of(party, "bo")))
    expect deadline_of(party) == "10:10"
    wait_until(9, 20)
    retell(party.cy, party.id, "*Crow. Owl. Bell. Key.")
    expect deadline_of(party) == "10:20"
    wait_until(9, 30)
    party.di.send(Server.line.leave(party.id))
    expect deadline_of(party) == "10:30"
  })
}

test "a different limit starts the clock afresh, none stops it, and nothing else affects it"
    with scenarios {
  play(() => {
    (party, eve) = (timed(), joined("eve"))
    wait_until(9, 30)
    party.ann.send(Server.line.move(party.id, id_of(party, "di"), id_of(party, "cy")))
    party.ann.send(Server.clocks.set_limit(party.id, :one_hour))
    _ = eve.send(Server.invitations.accept(code_of(party.ann, party.id)))
    eve.send(Server.line.leave(party.id))
    party.ann.send(Server.invitations.replace_link(party.id))
    expect deadline_of(party) == "10:00"

    wait_until(9, 40)
    party.ann.send(Server.clocks.set_limit(party.id, :ten_minutes))
    expect deadline_of(party) == "09:50"
    wait_until(9, 44)
    party.ann.send(Server.clocks.set_limit(party.id, :unlimited))
    wait(168h)
    expect line_of(party.ann, party.id) == ["bo*", "di", "cy"] and deadline_of(party) == "never"
  })
}
