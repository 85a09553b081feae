// The time limit on a turn, and what happens when it runs out.
import server/backend { Now, Tx, User }
import server/jobs
import ../share/time_limits { TimeLimit }
import ./access
import ./notices
import ./state { State, database }
import ./tale { Tale }
import ./turns

export mutation set_limit(user: User, edit db: State, edit tx: Tx, id: Text, limit: TimeLimit) {
  claim if succeeds { db.tales.row(id)?.limit == limit }

  earlier = access.hosted_tale(db, user, id)
  tale = earlier.with_limit(limit, tx.now)

  // Each clock has one notice, even if the limit is changed twice in the same instant.
  if tale.clock_started != earlier.clock_started { notices.announce(edit tx, id, tale) }
  db.tales.put(id, tale)
}

export query time(_user: User, now: Now) -> Moment { now }

// Acts on each tale's clock as its time comes, until the server stops.
pub fn keep_time() {
  jobs.when_due(database, db => db.tales.times(it => it.alarm), ring)
}

fn ring(edit db: State, edit tx: Tx, id: Str) {
  spec was = (old db).tales.row(id)
  spec time = (old tx).now

  // A relay can't stall. Each deadline uses up a clock, and the next is as long and starts now.
  claim if was is some(earlier) and not access.is_in_time(earlier, time) {
    db.tales.row(id) is some(later)
      and later.clocks_left() == earlier.clocks_left() - 1
      and (later.limit, later.clock_started, later.is_reminded) == (earlier.limit, time, false)
  }

  // An earlier alarm is the reminder. It changes nothing else, and the next is the deadline.
  claim if was is some(earlier)
      and access.is_in_time(earlier, time)
      and earlier.alarm() is some(alarm)
      and alarm <= time {
    db.tales.row(id) is some(later)
      and later == Tale { ..earlier, is_reminded: true }
      and later.alarm() == earlier.deadline()
  }

  tale = db.tales.get(id) else panic("a row that's due is there")
  if tale.is_overdue(tx.now) {
    next = tale.after_miss()
    notices.announce_miss(edit tx, id, tale.waiting[0], next)
    turns.save_new_turn_or_stage(edit db, edit tx, id, next)
  } else if tale.reminder_time() is some(due) and tx.now >= due {
    notices.remind(edit tx, id, tale)
    db.tales.put(id, Tale { ..tale, is_reminded: true })
  }
}
