import tasks
import test_tabs
import server/scenarios { checkpoint, kill, set_peer, start, wait }
import ../share/time_limits { TimeLimit }
import ./clocks
import ./helpers/mailbox { last_mail, mailed, sent_mail }
import ./helpers/parties { gathered, id_of, retell, started, timed }
import ./helpers/times { wait_until }
import ./line
import ./main { play }
import ./tales
import ./turns

test "the next writer is mailed a link and no sentences, even after a restart" with scenarios {
  play(() => {
    party = gathered()
    since = checkpoint()
    party.ann.send(Server.turns.start(party.id))
    kill()
    start([])
    wait(5m)
    expect mailed(since) == ["09:02 bo: It's your turn: The Well"]
    sent = copy sent_mail(since)[0]
    expect sent.contains("https://app.example/tales/{party.id}") and not sent.contains("Owl.")
  })
}

test "a turn that's taken or skipped at once sends no mail" with scenarios {
  play(() => {
    party = started()
    since = checkpoint()
    retell(party.bo, party.id, "*Crow. Owl. Bell. Key.")
    for name in ["cy", "di", "cy"] {
      party.ann.send(Server.line.put_off(party.id, id_of(party, name)))
    }

    wait(5m)
    expect mailed(since) == ["09:02 di: It's your turn: The Well"]
  })
}

test "the others hear of the end, unless they've asked not to" with scenarios, test_tabs {
  play(() => {
    party = started()
    since = checkpoint()
    tab = party.bo.open_tab("/account")
    tab.click("Email me when it's my turn, and when a relay ends")
    retell(party.bo, party.id, "*Crow. Owl. Bell. Key.")
    retell(party.cy, party.id, "*Fog. Crow. Owl. Bell. Key.")
    retell(party.di, party.id, "*Moon. Fog. Crow. Owl. Bell. Key.")
    wait(5m)
    expect mailed(since)
      == ["09:02 ann: The skeleton is ready: The Well", "09:02 cy: The skeleton is ready: The Well"]
    tab.reload()
    expect not tab.is_checked("Email me when it's my turn, and when a relay ends")
  })
}

test "the mail for a turn says how long it may take" with scenarios {
  (limit, words) = each(
    (TimeLimit.unlimited, "This turn has no time limit."),
    (TimeLimit.ten_minutes, "may take 10 minutes, and ends at 09:10 UTC on 2027-03-01."),
    (TimeLimit.three_days, "may take 3 days, and ends at 09:00 UTC on 2027-03-04."),
  )
  play(() => {
    since = checkpoint()
    _ = timed(limit)
    wait(3m)
    expect last_mail(since, "bo").contains(words)
  })
}

test "a writer is reminded once for each clock, and told of each miss" with scenarios {
  play(() => {
    since = checkpoint()
    party = timed()
    wait_until(10, 10)
    expect last_mail(since, "bo").contains("you went to the end of the line")
    retell(party.cy, party.id, "*Crow. Owl. Bell. Key.")
    wait_until(10, 20)
    retell(party.di, party.id, "*Fog. Crow. Owl. Bell. Key.")
    wait_until(11, 21)
    expect last_mail(since, "bo").contains("became a reader")
    wait_until(14)
    expect mailed(since, to: "bo") == [
      "09:02 bo: It's your turn: The Well",
      "09:45 bo: Your turn is running out: The Well",
      "10:00 bo: You ran out of time: The Well",
      "10:22 bo: It's your turn: The Well",
      "11:05 bo: Your turn is running out: The Well",
      "11:20 bo: You ran out of time: The Well",
      "11:22 bo: The skeleton is ready: The Well",
    ]
    expect mailed(since, to: "ann") == ["11:22 ann: The skeleton is ready: The Well"]
    expect mailed(since, to: "cy")
      == ["10:02 cy: It's your turn: The Well", "11:22 cy: The skeleton is ready: The Well"]
    expect mailed(since, to: "di")
      == ["10:12 di: It's your turn: The Well", "11:22 di: The skeleton is ready: The Well"]
  })
}

test "ten minutes has no reminder, and the host hears that the tale is back" with scenarios {
  play(() => {
    since = checkpoint()
    party = timed(:ten_minutes)
    for friend in [copy party.cy, copy party.di] { friend.send(Server.line.leave(party.id)) }
    wait_until(9, 10)
    expect last_mail(since, "bo").contains("you got the bones again")
    wait_until(10)
    expect mailed(since, to: "bo") == [
      "09:02 bo: It's your turn: The Well",
      "09:10 bo: You ran out of time: The Well",
      "09:12 bo: It's your turn: The Well",
      "09:20 bo: You ran out of time: The Well",
    ]
    expect mailed(since, to: "ann") == ["09:22 ann: Your tale is waiting for you: The Well"]
  })
}

test "a new limit has a reminder of its own, and the same one again has none" with scenarios {
  play(() => {
    party = timed()
    wait_until(9, 30)
    since = checkpoint()
    for (minute, limit) in [(50, TimeLimit.one_hour), (55, TimeLimit.one_day)] {
      wait_until(9, minute)
      party.ann.send(Server.clocks.set_limit(party.id, limit))
    }

    wait(23h, jumps: 23 * 60)
    expect mailed(since, to: "bo") == [
      "09:45 bo: Your turn is running out: The Well",
      "09:57 bo: It's your turn: The Well",
      "03:55 bo: Your turn is running out: The Well",
    ]
  })
}

test "a turn's mail and its reminder each give the deadline and two links" with scenarios {
  play(() => {
    party = timed(:ten_minutes)
    wait_until(9, 3)
    since = checkpoint()
    party.ann.send(Server.clocks.set_limit(party.id, :one_hour))
    wait_until(9, 50)
    expect mailed(since)
      == ["09:05 bo: It's your turn: The Well", "09:48 bo: Your turn is running out: The Well"]

    turn = """
      This turn may take 1 hour, and ends at 10:03 UTC on 2027-03-01.

      Put the bones in order, and add one of your own:
      https://app.example/tales/{party.id}

      To stop these emails, go to https://app.example/account
      """
    expect sent_mail(since).map(sent => sent.body.lines().join("\n"))
      == [turn, "Three quarters of your time has gone. {turn}"]
  })
}

test "a clock that was stopped has no reminder" with scenarios {
  play(() => {
    since = checkpoint()
    party = timed()
    wait_until(9, 40)
    party.ann.send(Server.clocks.set_limit(party.id, :ten_minutes))
    wait_until(9, 44)
    party.ann.send(Server.clocks.set_limit(party.id, :unlimited))
    wait_until(9, 50)
    wait(168h)
    expect mailed(since, to: "bo") == [
      "09:02 bo: It's your turn: The Well",
      "09:42 bo: It's your turn: The Well",
      "09:46 bo: It's your turn: The Well",
    ]
  })
}

test "quick changes of the limit send the writer one mail, with the last" with scenarios {
  play(() => {
    since = checkpoint()
    party = timed(:three_days)
    for (minute, limit) in [(30, TimeLimit.one_hour), (31, TimeLimit.ten_minutes)] {
      wait_until(9, minute)
      party.ann.send(Server.clocks.set_limit(party.id, limit))
    }

    wait_until(9, 40)
    expect mailed(since)
      == ["09:02 bo: It's your turn: The Well", "09:33 bo: It's your turn: The Well"]
    expect last_mail(since, "bo").contains("may take 10 minutes, and ends at 09:41 UTC")
  })
}

test "the same limit sends nothing, and lifting it sends a mail if that's still wanted"
    with scenarios {
  meanwhile = each("nothing", "hand-in", "mail off", "restart")
  play(() => {
    party = timed(:three_days)
    wait_until(9, 30)
    since = checkpoint()
    party.ann.send(Server.clocks.set_limit(party.id, :three_days))
    wait_until(9, 40)
    expect sent_mail(since).is_empty()
    party.ann.send(Server.clocks.set_limit(party.id, :unlimited))
    wait_until(9, 41)
    match meanwhile {
      "hand-in" => retell(party.bo, party.id, "*Crow. Owl. Bell. Key.")
      "mail off" => party.bo.send(Server.news.set_wanted(false))
      "restart" => {
        kill()
        start([])
      }
      else => {}
    }

    wait_until(10)
    is_mailed = meanwhile is "nothing" | "restart"
    expect mailed(since, to: "bo").size == if is_mailed { 1 } else { 0 }
    expect last_mail(since, "bo").contains("This turn has no time limit.") == is_mailed
  })
}

test "a limit that's changed before the turn's mail has gone sends just one" with scenarios {
  is_changed_back = each(false, true)
  play(() => {
    since = checkpoint()
    party = timed(:one_day)
    wait_until(9, 1)
    party.ann.send(Server.clocks.set_limit(party.id, :one_hour))
    if is_changed_back { party.ann.send(Server.clocks.set_limit(party.id, :one_day)) }
    wait_until(9, 30)
    expect mailed(since, to: "bo") == ["09:03 bo: It's your turn: The Well"]
    length = if is_changed_back { "1 day" } else { "1 hour" }
    expect last_mail(since, "bo").contains("may take {length},")
  })
}

test "limits that are chosen at once send one mail, with the one that stood" with scenarios {
  play(() => {
    party = started()
    wait_until(9, 30)
    since = checkpoint()
    limits: List<TimeLimit> = [:one_hour, :one_day, :three_days]
    _ = tasks.map_index(3, i => party.ann.send(Server.clocks.set_limit(party.id, limits[i])))
    wait(5m)
    expect mailed(since) == ["09:32 bo: It's your turn: The Well"]
    chosen = party.bo.send(Server.tales.one(party.id)).limit
    expect last_mail(since, "bo").contains("may take {chosen.label},")
  })
}

test "a limit that's chosen before the start mails nobody" with scenarios {
  play(() => {
    party = gathered()
    since = checkpoint()
    party.ann.send(Server.clocks.set_limit(party.id, :one_hour))
    wait(5m)
    expect mailed(since) == []
  })
}

test "a reminder that's held up isn't sent once its clock has stopped" with scenarios {
  meanwhile = each("nothing", "no limit", "new limit", "hand-in", "deadline")
  play(() => {
    party = timed()
    wait_until(9, 44)
    set_peer("smtp", :down)
    wait_until(9, 46)
    match meanwhile {
      "no limit" => party.ann.send(Server.clocks.set_limit(party.id, :unlimited))
      "new limit" => party.ann.send(Server.clocks.set_limit(party.id, :three_days))
      "hand-in" => retell(party.bo, party.id, "*Crow. Owl. Bell. Key.")
      "deadline" => wait_until(10)
      else => {}
    }

    since = checkpoint()
    set_peer("smtp", :ok)
    wait(12m)
    reminders = mailed(since, to: "bo").count(it => it.ends_with("running out: The Well"))
    expect reminders == if meanwhile == "nothing" { 1 } else { 0 }
  })
}

test "a turn that ran out while the server was down is only mailed as missed" with scenarios {
  minute = each(0, 30)
  play(() => {
    _ = timed()
    wait_until(9, minute)
    kill()
    since = checkpoint()
    wait_until(15)
    start([])
    wait_until(15, 30)
    expect mailed(since, to: "bo") == ["15:00 bo: You ran out of time: The Well"]
    expect mailed(since, to: "cy") == ["15:02 cy: It's your turn: The Well"]
  })
}

test "someone who has switched mail off hears nothing of the clock" with scenarios {
  play(() => {
    since = checkpoint()
    party = timed()
    for member in [copy party.ann, copy party.bo] { member.send(Server.news.set_wanted(false)) }
    wait_until(16)
    expect mailed(since, to: "ann") == []
      and mailed(since, to: "bo") == []
      and mailed(since, to: "cy").size == 6
  })
}
