import tasks
import test_tabs
import server/scenarios { Checkpoint, checkpoint, kill, set_peer, start, wait }
import ../share/time_limits { TimeLimit }
import ./clocks
import ./helpers/parties { gathered, id_of, on_the_clock, retell, started, timed, wait_until }
import ./line
import ./main { play }
import ./tales
import ./turns

// Who has been mailed what, once the mail has had time to go.
fn mailed(since: Checkpoint) -> List<Text> {
  wait(5m)
  ["ann", "bo", "cy", "di"].flat_map(name => {
    since.outgoing_calls("MAIL {name}@").map(sent => "{name}: {sent.header("subject")}")
  })
}

test "the next writer is mailed a link and no sentences, even after a restart" with scenarios {
  play(() => {
    party = gathered()
    since = checkpoint()
    party.ann.send(Server.turns.start(party.id))
    kill()
    start([])
    expect mailed(since) == ["bo: It's your turn: The Well"]
    sent = copy since.outgoing_calls("MAIL")[0]
    expect sent.contains("https://app.example/tales/{party.id}") and not sent.contains("Owl.")
  })
}

test "a turn that's taken or skipped at once sends no mail" with scenarios {
  play(() => {
    party = started()
    since = checkpoint()
    retell(party.bo, party.id, "*Crow. Owl. Bell. Key.")
    for name in ["cy", "di", "cy"] {
      party.ann.send(Server.line.put_off(party.id, id_of(party, name)))
    }

    expect mailed(since) == ["di: It's your turn: The Well"]
  })
}

test "the others hear of the end, unless they've asked not to" with scenarios, test_tabs {
  play(() => {
    party = started()
    since = checkpoint()
    tab = party.bo.open_tab("/account")
    tab.click("Email me when it's my turn, and when a relay ends")
    retell(party.bo, party.id, "*Crow. Owl. Bell. Key.")
    retell(party.cy, party.id, "*Fog. Crow. Owl. Bell. Key.")
    retell(party.di, party.id, "*Moon. Fog. Crow. Owl. Bell. Key.")
    expect mailed(since)
      == ["ann: The skeleton is ready: The Well", "cy: The skeleton is ready: The Well"]
    tab.reload()
    expect not tab.is_checked("Email me when it's my turn, and when a relay ends")
  })
}

// When someone was mailed, and the subject up to the title. A call's `at` counts from 09:00.
fn inbox(since: Checkpoint, name: Str) -> List<Text> {
  since.outgoing_calls("MAIL {name}@")
    .filter(sent => sent.header("subject").ends_with(": The Well"))
    .map(sent => "{on_the_clock(Moment.from_ms(sent.at) + 9h)} {sent.header("subject").cut(':').0}")
}

fn last_mail_has(since: Checkpoint, name: Str, words: Str) -> Bool {
  since.outgoing_calls("MAIL {name}@").last() is some(sent) and sent.contains(words)
}

test "the mail for a turn says how long it may take" with scenarios {
  (limit, words) = each(
    (TimeLimit.unlimited, "This turn has no time limit."),
    (TimeLimit.ten_minutes, "may take 10 minutes, and ends at 09:10 UTC on 2027-03-01."),
    (TimeLimit.three_days, "may take 3 days, and ends at 09:00 UTC on 2027-03-04."),
  )
  play(() => {
    since = checkpoint()
    _ = timed(limit)
    wait(3m)
    expect last_mail_has(since, "bo", words)
  })
}

test "a writer is reminded once for each clock, and told of each miss" with scenarios {
  play(() => {
    since = checkpoint()
    party = timed()
    wait_until(10, 10)
    expect last_mail_has(since, "bo", "you went to the end of the line")
    retell(party.cy, party.id, "*Crow. Owl. Bell. Key.")
    wait_until(10, 20)
    retell(party.di, party.id, "*Fog. Crow. Owl. Bell. Key.")
    wait_until(11, 21)
    expect last_mail_has(since, "bo", "became a reader")
    wait_until(14)
    ending: Text = "11:22 The skeleton is ready"
    expect inbox(since, "bo") == [
      "09:02 It's your turn",
      "09:45 Your turn is running out",
      "10:00 You ran out of time",
      "10:22 It's your turn",
      "11:05 Your turn is running out",
      "11:20 You ran out of time",
      ending,
    ]
    expect inbox(since, "ann") == [ending]
    expect inbox(since, "cy") == ["10:02 It's your turn", ending]
    expect inbox(since, "di") == ["10:12 It's your turn", ending]
  })
}

test "ten minutes has no reminder, and the host hears that the tale is back" with scenarios {
  play(() => {
    since = checkpoint()
    party = timed(:ten_minutes)
    for friend in [copy party.cy, copy party.di] { friend.send(Server.line.leave(party.id)) }
    wait_until(9, 10)
    expect last_mail_has(since, "bo", "you got the bones again")
    wait_until(10)
    expect inbox(since, "bo") == [
      "09:02 It's your turn",
      "09:10 You ran out of time",
      "09:12 It's your turn",
      "09:20 You ran out of time",
    ]
    expect inbox(since, "ann") == ["09:22 Your tale is waiting for you"]
  })
}

test "a new limit has a reminder of its own, and the same one again has none" with scenarios {
  play(() => {
    party = timed()
    wait_until(9, 30)
    since = checkpoint()
    for (minute, limit) in [(50, TimeLimit.one_hour), (55, TimeLimit.one_day)] {
      wait_until(9, minute)
      party.ann.send(Server.clocks.set_limit(party.id, limit))
    }

    wait(23h, jumps: 23 * 60)
    expect inbox(since, "bo") == [
      "09:45 Your turn is running out",
      "09:57 It's your turn",
      "03:55 Your turn is running out",
    ]
  })
}

test "a clock that was stopped has no reminder" with scenarios {
  play(() => {
    since = checkpoint()
    party = timed()
    wait_until(9, 40)
    party.ann.send(Server.clocks.set_limit(party.id, :ten_minutes))
    wait_until(9, 44)
    party.ann.send(Server.clocks.set_limit(party.id, :unlimited))
    wait_until(9, 50)
    wait(168h)
    expect inbox(since, "bo")
      == ["09:02 It's your turn", "09:42 It's your turn", "09:46 It's your turn"]
  })
}

test "quick changes of the limit send the writer one mail, with the last" with scenarios {
  play(() => {
    since = checkpoint()
    party = timed(:three_days)
    for (minute, limit) in [(30, TimeLimit.one_hour), (31, TimeLimit.ten_minutes)] {
      wait_until(9, minute)
      party.ann.send(Server.clocks.set_limit(party.id, limit))
    }

    wait_until(9, 40)
    expect inbox(since, "bo") == ["09:02 It's your turn", "09:33 It's your turn"]
    expect last_mail_has(since, "bo", "may take 10 minutes, and ends at 09:41 UTC")
    for name in ["ann", "cy", "di"] { expect inbox(since, name) == [] }
  })
}

test "the same limit sends nothing, and lifting it sends a mail if that's still wanted"
    with scenarios {
  meanwhile = each("nothing", "hand-in", "mail off", "restart")
  play(() => {
    party = timed(:three_days)
    wait_until(9, 30)
    since = checkpoint()
    party.ann.send(Server.clocks.set_limit(party.id, :three_days))
    wait_until(9, 40)
    expect since.outgoing_calls("MAIL").is_empty()
    party.ann.send(Server.clocks.set_limit(party.id, :unlimited))
    wait_until(9, 41)
    match meanwhile {
      "hand-in" => retell(party.bo, party.id, "*Crow. Owl. Bell. Key.")
      "mail off" => party.bo.send(Server.news.set_wanted(false))
      "restart" => {
        kill()
        start([])
      }
      else => {}
    }

    wait_until(10)
    is_mailed = meanwhile is "nothing" | "restart"
    expect inbox(since, "bo").size == if is_mailed { 1 } else { 0 }
    expect last_mail_has(since, "bo", "This turn has no time limit.") == is_mailed
  })
}

test "a limit that's changed before the turn's mail has gone sends just one" with scenarios {
  is_changed_back = each(false, true)
  play(() => {
    since = checkpoint()
    party = timed(:one_day)
    wait_until(9, 1)
    party.ann.send(Server.clocks.set_limit(party.id, :one_hour))
    if is_changed_back { party.ann.send(Server.clocks.set_limit(party.id, :one_day)) }
    wait_until(9, 30)
    expect inbox(since, "bo") == ["09:03 It's your turn"]
    length = if is_changed_back { "1 day" } else { "1 hour" }
    expect last_mail_has(since, "bo", "may take {length},")
  })
}

test "limits that are chosen at once send one mail, with the one that stood" with scenarios {
  play(() => {
    party = started()
    wait_until(9, 30)
    since = checkpoint()
    limits: List<TimeLimit> = [:one_hour, :one_day, :three_days]
    _ = tasks.map_index(3, i => party.ann.send(Server.clocks.set_limit(party.id, limits[i])))
    expect mailed(since) == ["bo: It's your turn: The Well"]
    chosen = party.bo.send(Server.tales.one(party.id)).limit
    expect last_mail_has(since, "bo", "may take {chosen.label},")
  })
}

test "a limit that's chosen before the start mails nobody" with scenarios {
  play(() => {
    party = gathered()
    since = checkpoint()
    party.ann.send(Server.clocks.set_limit(party.id, :one_hour))
    expect mailed(since) == []
  })
}

test "a turn's notice that an earlier release queued still goes" {
  tale = Tale { title: "The Well", host_id: "ann", code: "abc", stage: :running, waiting: ["bo"] }
  notice = Notice { tale_id: "well", person_id: "bo", since: tale.since }
  now = tale.since + 1m
  expect is_current(notice, tale.with_limit(:one_hour, now), now)
}

test "a reminder that's held up isn't sent once its clock has stopped" with scenarios {
  meanwhile = each("nothing", "no limit", "new limit", "hand-in", "deadline")
  play(() => {
    party = timed()
    wait_until(9, 44)
    set_peer("smtp", :down)
    wait_until(9, 46)
    match meanwhile {
      "no limit" => party.ann.send(Server.clocks.set_limit(party.id, :unlimited))
      "new limit" => party.ann.send(Server.clocks.set_limit(party.id, :three_days))
      "hand-in" => retell(party.bo, party.id, "*Crow. Owl. Bell. Key.")
      "deadline" => wait_until(10)
      else => {}
    }

    since = checkpoint()
    set_peer("smtp", :ok)
    wait(12m)
    reminders = inbox(since, "bo").count(it => it.ends_with("running out"))
    expect reminders == if meanwhile == "nothing" { 1 } else { 0 }
  })
}

test "a turn that ran out while the server was down is only mailed as missed" with scenarios {
  minute = each(0, 30)
  play(() => {
    _ = timed()
    wait_until(9, minute)
    kill()
    since = checkpoint()
    wait_until(15)
    start([])
    wait_until(15, 30)
    expect inbox(since, "bo") == ["15:00 You ran out of time"]
    expect inbox(since, "cy") == ["15:02 It's your turn"]
  })
}

test "someone who has switched mail off hears nothing of the clock" with scenarios {
  play(() => {
    since = checkpoint()
    party = timed()
    for member in [copy party.ann, copy party.bo] { member.send(Server.news.set_wanted(false)) }
    wait_until(16)
    expect inbox(since, "ann") == [] and inbox(since, "bo") == [] and inbox(since, "cy").size == 6
  })
}
