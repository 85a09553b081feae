// Proofs that a tale's screen gives no arrangement away. Nothing calls these. Each asks the query
// twice, with a secret swapped for any other in between, and claims that the answer is the same.
import calls { CallError }
import error
import server/backend { User }
import server/private_rows { Private }
import ./state { Heap, State, Version }
import ./tales { ShownTale }

type Answer = shown(ShownTale) | refused(CallError) | failed(error.Error)

fn ask(db: State, user: User, id: Text) -> Answer {
  :shown(tales.one(user, db, id) catch failure {
    match failure {
      CallError(refusal) => return :refused(refusal)
      error.Error(fault) => return :failed(fault)
    }
  })
}

// Until a relay ends, what one person wrote makes no difference to what another is shown.
pub fn hides_versions(
  edit db: State,
  user: User,
  id: Text,
  writer_id: Text,
  other: Private<Version>,
) -> ProofOnly<Bool> fails nothing {
  claim result

  if writer_id == user.id or db.tales.get(id)?.stage == :ended { return proof_only(true) }
  before = ask(db, user, id)
  db.versions.put((id, writer_id), other)
  proof_only(identical(before, ask(db, user, id)))
}

// The heap makes no difference to anyone but the friend whose turn it is.
pub fn hides_heap(edit db: State, user: User, id: Text, other: Private<Heap>) -> ProofOnly<Bool>
    fails nothing {
  claim result

  if db.tales.get(id) is some(tale) and tale.holder() == user.id { return proof_only(true) }
  before = ask(db, user, id)
  db.heaps.put(id, other)
  proof_only(identical(before, ask(db, user, id)))
}
