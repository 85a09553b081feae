// The relay itself, in which the bones pass from one writer to the next.
import codec
import server/backend { Tx, User }
import server/private_rows { Private }
import ./access
import ./bones
import ./state { Heap, State }
import ./tale { Tale }

export mutation start(user: User, edit db: State, edit tx: Tx, id: Text) {
  tale = access.hosted_tale(db, user, id).started()
  scatter(edit db, edit tx, id, tale)
  hand_on(edit db, edit tx, id, tale)
}

// Every sentence so far, shuffled, for the friend whose turn it is.
export query loose_bones(user: User, db: State, id: Text) -> List<Text> {
  access.heap(db, user, id).bones
}

// Saves a change to a tale that may have given someone else the turn, or changed the stage.
pub fn hand_on(edit db: State, edit tx: Tx, id: Str, tale: Tale) {
  is_same_turn = db.tales.get(id) is some(earlier)
    and earlier.stage == tale.stage
    and earlier.holder() == tale.holder()
  db.tales.put(id, Tale { ..tale, since: if is_same_turn { tale.since } else { tx.now } })
}

// Throws the latest version's sentences into a new heap.
pub fn scatter(edit db: State, edit tx: Tx, id: Str, tale: Tale) {
  versions = tale.writers().map(writer_id => {
    stored = db.versions.get((id, writer_id)) else panic("each writer has a version")
    stored.read(private_rows.read_as(writer_id))?.sentences else panic("it's theirs")
  })

  latest = versions.last() else panic("the host has written one")
  db.heaps.put(id, Private(id, Heap {
    bones: bones.scattered(latest, versions, new_seed(edit tx)),
  }))
}

// A change can't ask for a random number, but the end of a new id is one.
fn new_seed(edit tx: Tx) -> u64 {
  digits = codec.from_hex(tx.new_id()) else panic("an id is in hex")
  digits.be64(8) else panic("an id has 16 bytes")
}
