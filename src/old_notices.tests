import server/scenarios { checkpoint, wait }
import ./helpers/early_release
import ./helpers/mailbox { last_mail, mailed }
import ./helpers/parties { Party, id_of, retell, started, timed }
import ./helpers/times { wait_until }
import ./main { play }
import ./tales

// A notice as it was saved. `later_fields` has those that the first release didn't write.
fn saved(party: Party, person_id: Str, since: Moment, later_fields: Str = "") -> Text {
  fields = json.fill(`{"tale_id":?,"person_id":?,"since":?}`, party.id, person_id, "{since}")
  "{fields[..fields.size - 1]}{later_fields}}"
}

test "an old notice of a turn or of an ending waits, and then goes as the right one"
    with scenarios {
  (has_ended, subject) = each((false, "It's your turn"), (true, "The skeleton is ready"))
  play(() => {
    party = started()
    turn_began = party.ann.send(Server.tales.one(party.id)).since
    retell(party.bo, party.id, "*Crow. Owl. Bell. Key.")
    if has_ended { party.end_early() }
    wait_until(9, 5)

    // The second is about a turn that's over.
    (since, tale) = (checkpoint(), party.ann.send(Server.tales.one(party.id)))
    early_release.queue_notices([
      saved(party, id_of(party, "cy"), tale.since),
      saved(party, id_of(party, "di"), turn_began),
    ])

    wait_until(9, 15)
    expect mailed(since) == ["09:07 cy: {subject}: The Well"]
  })
}

test "an old reminder, and old news of a miss, each go at once" with scenarios {
  (topic, words) = each(
    ("reminder", "Three quarters of your time has gone."),
    ("sent_to_the_end", "The bones passed on"),
    ("given_again", "Nobody else was in line"),
    ("made_a_reader", "That was your second miss"),
  )
  play(() => {
    party = timed()
    wait_until(9, 5)
    (since, tale) = (checkpoint(), party.ann.send(Server.tales.one(party.id)))
    fields = `,"topic":"` + topic + `"`
    early_release.queue_notices([saved(party, id_of(party, "bo"), tale.since, fields)])
    wait(30s)
    expect mailed(since).size == 1 and last_mail(since, "bo").starts_with(words)
  })
}

const well = Tale { title: "The Well", host_id: "ann", code: "abc", waiting: ["bo"] }

fn still_goes(notice: Notice, tale: Tale) -> Bool {
  topic = topic_of(notice, tale) else return false
  converted = notices.Notice { tale_id: notice.tale_id, person_id: notice.person_id, topic }
  notices.is_current(converted, tale, tale.clock_started)
}

test "a new limit only takes the place of an old notice that names its clock" {
  tale = well.started()
  limited = tale.with_limit(:one_hour, tale.since + 1m)
  earliest = Notice { tale_id: "well", person_id: "bo", since: tale.since }
  expect still_goes(earliest, limited)

  later = Notice { ..earliest, clock: tale.clock_started }
  expect still_goes(later, tale) and not still_goes(later, limited)

  reminder = Notice { ..earliest, topic: :reminder, since: limited.clock_started }
  expect still_goes(reminder, limited)
  expect not still_goes(reminder, limited.with_limit(:one_day, tale.since + 2m))
}

test "an old notice that a tale is back with its host goes until it's started again" {
  notice = Notice { tale_id: "well", person_id: "ann", since: well.since, topic: :back_to_host }
  expect topic_of(notice, well) is some(:back_to_host(_)) and still_goes(notice, well)
  expect not still_goes(notice, Tale { ..well.started(), since: well.since + 1m })
}
