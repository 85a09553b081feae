// Turning a tale's versions into loose bones. These functions test nobody's right to read, so none
// that's public may return an arrangement, or fail because of one.
import server/private_rows { Private }
import ../share/writing { Sentence }
import ./bones
import ./state { Heap, State }
import ./tale { Tale }

// The sentences of the latest version, sorted so as to forget how they were arranged.
pub fn loose_bones(db: State, id: Str, tale: Tale) -> List<Sentence> {
  claim is_permutation(result, latest_version(db, id, tale)) and result.is_sorted()

  sentences_by(db, id, tale.latest_writer()).sorted()
}

pub spec fn latest_version(db: State, id: Str, tale: Tale) -> [Sentence] {
  sentences_by(db, id, tale.latest_writer())
}

// The heap for the tale's next turn. A throw is never the version's own order, so each new one
// would rule out another. If the relay is being started again, it therefore keeps the heap that it
// had.
pub fn next(db: State, id: Str, tale: Tale, seed: u64) -> Private<Heap> {
  earlier = tale.writers().map(writer_id => sentences_by(db, id, writer_id))
  loose = loose_bones(db, id, tale)
  if saved_bones(db, id) is some(kept) and bones.is_heap_of(kept, loose, earlier) {
    return Private(id, Heap { bones: kept })
  }

  Private(id, Heap { bones: bones.scattered(loose, earlier, seed) })
}

// If the opening has been thrown before, its new sentences take the places where the old ones fell.
// An earlier release may have left a heap from an older opening. That loses bones here, and so is
// thrown again.
pub fn follow_opening(edit db: State, id: Str, earlier: [Sentence], later: [Sentence]) {
  heap = saved_bones(db, id) else return
  followed = heap.filter_map(bone => later.get(try earlier.find(bone)))
  db.heaps.put(id, Private(id, Heap { bones: followed }))
}

fn saved_bones(db: State, id: Str) -> List<Sentence>? {
  stored = try db.heaps.get(id)
  stored.read(private_rows.read_as(id))?.bones
}

fn sentences_by(db: State, id: Str, writer_id: Str) -> List<Sentence> {
  stored = db.versions.get((id, writer_id)) else panic("each writer has a version")
  stored.read(private_rows.read_as(writer_id))?.sentences else panic("it's theirs")
}
