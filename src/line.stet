// Changing the order of play.
import server/backend { User }
import ./access
import ./state { State }

// Puts a friend just before another, or with none, at the end of the line.
export mutation move(user: User, edit db: State, id: Text, friend_id: Text, before: Text?) {
  db.tales.put(id, access.hosted_tale(db, user, id).with_moved(friend_id, before))
}

export mutation remove(user: User, edit db: State, id: Text, friend_id: Text) {
  db.tales.put(id, access.hosted_tale(db, user, id).with_removed(friend_id))
}

export mutation leave(user: User, edit db: State, id: Text) {
  db.tales.put(id, access.tale(db, user, id).left_by(user.id))
}
