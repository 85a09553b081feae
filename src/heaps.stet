// Turning a tale's versions into loose bones. These functions test nobody's right to read, so none
// that's public may return an arrangement, or fail because of one.
import server/private_rows { Private }
import ../share/writing { Sentence }
import ./access
import ./bones
import ./state { Heap, State }
import ./tale { Tale }

// The sentences of the latest version, sorted so as to forget how they were arranged.
pub fn loose_bones(db: State, id: Str, tale: Tale) -> List<Sentence> {
  claim is_permutation(result, latest_version(db, id, tale)) and result.is_sorted()

  sentences_by(db, id, tale.latest_writer()).sorted()
}

// The heap for the tale's next turn. A throw is never the version's own order, so each new one
// would rule out another. If the relay is being started again, it therefore keeps the heap that it
// had.
pub fn next(db: State, id: Str, tale: Tale, seed: u64) -> Private<Heap> {
  kept = saved_bones(db, id) else []
  heap = bones.kept_or_scattered(kept, loose_bones(db, id, tale), versions_of(db, id, tale), seed)
  Private(id, Heap { bones: heap })
}

// If the opening has been thrown before, its new sentences take the places where the old ones fell.
// An earlier release may have left a heap from an older opening. That loses bones here, and so is
// thrown again.
pub fn follow_opening(edit db: State, id: Str, earlier: [Sentence], later: [Sentence]) {
  heap = saved_bones(db, id) else return
  followed = heap.filter_map(bone => later.get(try earlier.find(bone)))
  db.heaps.put(id, Private(id, Heap { bones: followed }))
}

fn saved_bones(db: State, id: Str) -> List<Sentence>? {
  stored = try db.heaps.get(id)
  stored.read(private_rows.read_as(id))?.bones
}

fn versions_of(db: State, id: Str, tale: Tale) -> List<List<Sentence>> {
  claim result.size == 1 + tale.retellers.size
  claim every at, version in result {
    version == access.written_by(db, id, access.writer_at(tale, at))
  }

  tale.writers().map(writer_id => sentences_by(db, id, writer_id))
}

fn sentences_by(db: State, id: Str, writer_id: Str) -> List<Sentence> {
  stored = db.versions.get((id, writer_id)) else panic("each writer has a version")
  stored.read(private_rows.read_as(writer_id))?.sentences else panic("it's theirs")
}

// ## Words for claims

pub spec fn latest_version(db: State, id: Str, tale: Tale) -> [Sentence] {
  sentences_by(db, id, tale.latest_writer())
}

pub spec fn bones_in(heap: Private<Heap>) -> [Sentence] {
  heap.read(private_rows.read_as(heap.owner))?.bones else []
}

// Whether any of the tale's versions can be read straight off the heap.
pub spec fn gives_away(heap: Private<Heap>, db: State, id: Str, tale: Tale) -> Bool {
  bones.spells_out_any(bones_in(heap), versions_of(db, id, tale))
}
