// Changing the order of play.
import calls
import server/backend { Tx, User }
import ./access
import ./state { State }
import ./tale { Tale }
import ./turns

// Puts a friend just before another, or with none, at the end of the line.
export mutation move(user: User, edit db: State, id: Text, friend_id: Text, before: Text?) {
  db.tales.put(id, access.hosted_tale(db, user, id).with_moved(friend_id, before))
}

// Taking the last friend out of the line can end the relay, and that can't be undone. So this and
// `leave` are told whether the person who asked was warned of that.
export mutation remove(
  user: User,
  edit db: State,
  edit tx: Tx,
  id: Text,
  friend_id: Text,
  may_end_relay: Bool = false,
) {
  claim if succeeds and not may_end_relay { db.tales.row(id)?.stage != :ended }

  tale = access.hosted_tale(db, user, id).with_removed(friend_id)
  if not may_end_relay { check_goes_on(tale) }
  turns.save_change(edit db, edit tx, id, tale)
}

export mutation leave(
  user: User,
  edit db: State,
  edit tx: Tx,
  id: Text,
  may_end_relay: Bool = false,
) {
  claim if succeeds and not may_end_relay { db.tales.row(id)?.stage != :ended }

  tale = access.tale(db, user, id).left_by(user.id)
  if not may_end_relay { check_goes_on(tale) }
  turns.save_change(edit db, edit tx, id, tale)
}

fn check_goes_on(tale: Tale) {
  if tale.stage is :ended {
    fail calls.invalid(
      "The line has changed, and that would now end the relay. Try again if you still want to."
    )
  }
}

// This names the friend, so that a screen that's out of date can't put off the next one's turn.
export mutation put_off(user: User, edit db: State, edit tx: Tx, id: Text, friend_id: Text) {
  tale = access.tale_to_put_off(db, user, id, friend_id).with_put_off(friend_id)
  turns.save_change(edit db, edit tx, id, tale)
}

// Puts a reader at the end of the line, with no misses.
export mutation put_back(user: User, edit db: State, id: Text, friend_id: Text) {
  db.tales.put(id, access.hosted_tale(db, user, id).with_put_back(friend_id))
}
