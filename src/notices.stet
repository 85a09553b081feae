// Who is to be mailed about a tale, and for how long that stays true. news.stet sends the mail.
import json { Json }
import server/backend { Tx }
import server/jobs
import ./tale { Tale }

// What a mail is about. A case holds what `is_current` needs to tell when it has gone stale.
pub type Topic =
  | turn(clock_started: Moment)
  | reminder(clock_started: Moment)
  | miss(Aftermath)
  | back_to_host(stage_began: Moment)
  | ending

// What became of someone who missed a turn.
pub type Aftermath = sent_to_the_end | given_again | made_a_reader

pub data Notice { tale_id: Text, person_id: Text, topic: Topic }

pub Topic is Json
pub Aftermath is Json
pub Notice is Json { is_saved = true }

pub data Notices {}

pub Notices is jobs.Queue {
  name = "tale_notices"  // old_notices.stet has the queue that came before it.
  Value = Notice
}

// Mail can be held up for days, so this is asked at each try.
pub fn is_current(notice: Notice, tale: Tale, now: Moment) -> Bool {
  // A reminder never goes once its clock has stopped.
  claim if result and notice.topic is :reminder(clock_started) {
    tale.clock_started == clock_started and tale.deadline() is some(deadline) and now < deadline
  }

  is_writing = tale.holder() == notice.person_id and not tale.is_overdue(now)
  match notice.topic {
    // A new turn or a new limit starts another clock, which has a notice of its own.
    :turn(clock_started) => is_writing and tale.clock_started == clock_started
    :reminder(clock_started) =>
      is_writing and tale.clock_started == clock_started and tale.deadline() is not none
    :miss(_) => tale.people().has(notice.person_id)
    :back_to_host(stage_began) => tale.since == stage_began
    :ending => true  // A relay that has ended never starts again, and keeps its people.
  }
}

// Call this in the change that begins a turn, restarts its clock or ends a relay.
pub fn announce(edit tx: Tx, id: Str, tale: Tale) {
  if tale.stage is :ended {
    for person_id in tale.people() {
      if person_id != tx.user_id { queue(edit tx, id, person_id, :ending) }
    }
  } else if tale.holder() is some(person_id) and person_id != tx.user_id {
    queue(edit tx, id, person_id, :turn(tale.clock_started))
  }
}

// Call this in the change that saves a miss, with the tale as the miss leaves it.
pub fn announce_miss(edit tx: Tx, id: Str, friend_id: Str, tale: Tale) {
  aftermath: Aftermath = if tale.readers.has(friend_id) {
    :made_a_reader
  } else if tale.holder() == friend_id {
    :given_again
  } else {
    :sent_to_the_end
  }

  queue(edit tx, id, friend_id, :miss(aftermath))
  if tale.stage is :gathering { queue(edit tx, id, tale.host_id, :back_to_host(tx.now)) }
}

pub fn remind(edit tx: Tx, id: Str, tale: Tale) {
  person_id = tale.holder() else panic("a clock only runs while someone has the bones")
  queue(edit tx, id, person_id, :reminder(tale.clock_started))
}

fn queue(edit tx: Tx, tale_id: Str, person_id: Str, topic: Topic) {
  Notices {}.add(edit tx, person_id, Notice { tale_id, person_id, topic })
}
