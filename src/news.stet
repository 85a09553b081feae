// The mail about someone's turn, or about a relay that has stopped. It has no sentence in it, but
// for the one that an untitled tale goes by.
import json { Json }
import smtp
import time
import server/backend { Tx, User }
import server/jobs
import server/mail
import ../share/directions { without_controls }
import ./mail_settings { Mailer }
import ./state { State, database }
import ./tale { Stage, Tale }
import ./titles

// Friends who are playing together often take their turn sooner than this, and then get no mail.
const grace = 2m

type Topic =
  | turn_or_ending
  | back_to_host
  | reminder
  | sent_to_the_end
  | given_again
  | made_a_reader

Topic is Json

data Notice {
  tale_id: Text,
  person_id: Text,

  // Which turn it's about, or for a reminder, which clock.
  since: Moment,

  topic: Topic = :turn_or_ending,

  // Which of that turn's clocks it tells of. An earlier release's notices don't say.
  clock: Moment? = none,
}

Notice is Json { is_saved = true }

data Notices {}

Notices is jobs.Queue {
  name = "notices"
  Value = Notice
}

export query is_wanted(user: User, db: State) -> Bool { not db.muted.has(user.id) }

export mutation set_wanted(user: User, edit db: State, is_wanted: Bool) {
  if is_wanted { db.muted.remove(user.id) } else { db.muted.put(user.id, true) }
}

// Call this in the change that begins a turn, restarts its clock or ends a relay.
pub fn announce(edit tx: Tx, id: Str, tale: Tale) {
  for person_id in tale.people() {
    if person_id != tx.user_id and (tale.stage is :ended or tale.holder() == person_id) {
      queue(edit tx, Notice {
        tale_id: id,
        person_id,
        since: tale.since,
        clock: tale.clock_started,
      })
    }
  }
}

// Call this in the change that saves a miss, with the tale as the miss leaves it.
pub fn announce_miss(edit tx: Tx, id: Str, friend_id: Str, tale: Tale) {
  topic: Topic = if tale.readers.has(friend_id) {
    :made_a_reader
  } else if tale.holder() == friend_id {
    :given_again
  } else {
    :sent_to_the_end
  }

  queue(edit tx, Notice { tale_id: id, person_id: friend_id, since: tx.now, topic })
  if tale.stage is :gathering {
    queue(edit tx, Notice {
      tale_id: id,
      person_id: tale.host_id,
      since: tx.now,
      topic: :back_to_host,
    })
  }
}

pub fn remind(edit tx: Tx, id: Str, tale: Tale) {
  person_id = tale.holder() else panic("a clock only runs while someone has the bones")
  queue(edit tx, Notice { tale_id: id, person_id, since: tale.clock_started, topic: :reminder })
}

fn queue(edit tx: Tx, notice: Notice) { Notices {}.add(edit tx, notice.person_id, notice) }

// Sends the notices until the server stops. account_mail.stet logs what's wrong with the settings.
pub fn send_notices() {
  (mailer, site_url) = (mail_settings.mailer(), mail_settings.site_url()) catch _ { return }
  Notices {}.run_calls(database, :one_peer, job => {
    can_wait = job.value.topic is :turn_or_ending | :back_to_host
    if can_wait and Clock.now() < job.added_at + grace { fail jobs.again_in(grace) }
    if letter_for(job.value, mailer, site_url) is some(letter) {
      with mail.Transport = mailer.relay { jobs.require_sent(mail.try_send("", letter)) }
    }
  })
}

// Returns none if the news is stale, or isn't wanted.
fn letter_for(notice: Notice, mailer: Mailer, site_url: Href) -> smtp.Mail? {
  db = database.state()
  tale = try db.tales.get(notice.tale_id)
  if not is_current(notice, tale, Clock.now()) or db.muted.has(notice.person_id) { return none }

  member = try database.members().get(notice.person_id)
  address = try smtp.Address.parse_international(member.name)
  (link, settings): (Href, Href) = ("{site_url}/tales/{notice.tale_id}", "{site_url}/account")
  name = without_controls(titles.shown_to(db, notice.person_id, notice.tale_id, tale))
  smtp.Mail {
    sender: smtp.Mailbox { name: "The Jumbled Skeleton", address: mailer.sender },
    to: [smtp.Mailbox { name: "", address }],
    subject: "{subject(notice.topic, tale.stage)}: {name.words().list().join(" ")}",
    text: "{message(notice.topic, tale)}:\n{link}\n\nTo stop these emails, go to {settings}\n",
  }
}

// Mail can be held up for days, so this is asked at each try.
fn is_current(notice: Notice, tale: Tale, now: Moment) -> Bool {
  // A reminder never goes once its clock has stopped.
  claim if result and notice.topic is :reminder {
    tale.clock_started == notice.since and tale.deadline() is some(deadline) and now < deadline
  }

  // A new limit brings a notice of its own, in this one's place.
  if notice.clock is some(clock) and clock != tale.clock_started { return false }

  is_writing = tale.holder() == notice.person_id and not tale.is_overdue(now)
  match notice.topic {
    :turn_or_ending => tale.since == notice.since and (tale.stage is :ended or is_writing)
    :back_to_host => tale.since == notice.since
    :reminder => tale.clock_started == notice.since and tale.deadline() is not none and is_writing
    :sent_to_the_end | :given_again | :made_a_reader => tale.people().has(notice.person_id)
  }
}

table subject(topic: Topic, stage: Stage) -> Str {
  :turn_or_ending | :ended                               => "The skeleton is ready"
  :turn_or_ending | _                                    => "It's your turn"
  :reminder       | _                                    => "Your turn is running out"
  :back_to_host   | _                                    => "Your tale is waiting for you"
  :sent_to_the_end or :given_again or :made_a_reader | _ => "You ran out of time"
}

// The words that lead up to the link.
fn message(topic: Topic, tale: Tale) -> Text {
  writing = "{time_allowed(tale)}\n\nPut the bones in order, and add one of your own"
  warning = "If you miss another turn, you'll become a reader.\n\nSee the tale"
  match topic {
    :turn_or_ending if tale.stage is :ended => "Read every version, and see which bones held"
    :turn_or_ending => writing
    :reminder => "Three quarters of your time has gone. {writing}"
    :back_to_host =>
      "Time ran out before anyone had retold it.\n\nPut someone in line, and start it again"
    :sent_to_the_end => "The bones passed on, and you went to the end of the line. {warning}"
    :given_again => "Nobody else was in line, so you got the bones again. {warning}"
    :made_a_reader =>
      "That was your second miss, so you became a reader.\n\nYou can still read how it ends"
  }
}

// The server doesn't know anyone's time zone.
fn time_allowed(tale: Tale) -> Text {
  deadline = tale.deadline() else return "This turn has no time limit."
  (day, at) = (time.date(deadline), time.time_of_day(deadline))
  "This turn may take {tale.limit.label}, and ends at {at.hour.zero_pad(2)}:{at.minute.zero_pad(2)} UTC on {day}."
}
