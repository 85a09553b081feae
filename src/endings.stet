// A host's two ways to stop a tale. Neither can be undone, so each takes the number of bones that
// the host was looking at, and is refused if someone has written since.
import calls { Seen }
import server/backend { Tx, User }
import ./access
import ./state { State }
import ./turns

const has_grown =
  "Someone has just taken their turn. Have a look, and try again if you still want to."

export mutation end_early(
  user: User,
  edit db: State,
  edit tx: Tx,
  id: Text,
  bone_count: Seen<Int>,
) {
  tale = access.hosted_tale(db, user, id)
  bone_count.check_unchanged(tale.bone_count(), message: has_grown)
  turns.save_change(edit db, edit tx, id, tale.ended_early())
}

export mutation delete(user: User, edit db: State, id: Text, bone_count: Seen<Int>) {
  tale = access.hosted_tale(db, user, id)
  bone_count.check_unchanged(tale.bone_count(), message: has_grown)
  _ = db.versions.remove_range(:under(id))
  db.heaps.remove(id)
  db.tales.remove(id)
}
