// Changing the order of play.
import server/backend { Tx, User }
import ./access
import ./state { State }
import ./turns

// Puts a friend just before another, or with none, at the end of the line.
export mutation move(user: User, edit db: State, id: Text, friend_id: Text, before: Text?) {
  db.tales.put(id, access.hosted_tale(db, user, id).with_moved(friend_id, before))
}

export mutation remove(user: User, edit db: State, edit tx: Tx, id: Text, friend_id: Text) {
  tale = access.hosted_tale(db, user, id).with_removed(friend_id)
  turns.hand_on(edit db, edit tx, id, tale)
}

export mutation leave(user: User, edit db: State, edit tx: Tx, id: Text) {
  tale = access.tale(db, user, id).left_by(user.id)
  turns.hand_on(edit db, edit tx, id, tale)
}

// This names the friend, so that a screen that's out of date can't put off the next one's turn.
export mutation put_off(user: User, edit db: State, edit tx: Tx, id: Text, friend_id: Text) {
  tale = access.tale_to_put_off(db, user, id, friend_id).with_put_off(friend_id)
  turns.hand_on(edit db, edit tx, id, tale)
}
