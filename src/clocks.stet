// The time limit on a turn, and what happens when it runs out.
import server/backend { Tx, User }
import server/jobs
import ../share/time_limits { TimeLimit }
import ./access
import ./state { State, database }
import ./turns

export mutation set_limit(user: User, edit db: State, edit tx: Tx, id: Text, limit: TimeLimit) {
  claim if succeeds { db.tales.row(id)?.limit == limit }

  db.tales.put(id, access.hosted_tale(db, user, id).with_limit(limit, tx.now))
}

// Acts on each tale's clock as its time comes, until the server stops.
pub fn keep_time() {
  jobs.when_due(database, db => db.tales.times(it => it.alarm), ring)
}

fn ring(edit db: State, edit tx: Tx, id: Str) {
  tale = db.tales.get(id) else panic("a row that's due is there")
  if tale.is_overdue(tx.now) { turns.begin_turn(edit db, edit tx, id, tale.after_miss()) }
}
