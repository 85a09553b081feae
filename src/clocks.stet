// The time limit on a turn.
import server/backend { Tx, User }
import ../share/time_limits { TimeLimit }
import ./access
import ./state { State }

export mutation set_limit(user: User, edit db: State, edit tx: Tx, id: Text, limit: TimeLimit) {
  claim if succeeds { db.tales.row(id)?.limit == limit }

  db.tales.put(id, access.hosted_tale(db, user, id).with_limit(limit, tx.now))
}
