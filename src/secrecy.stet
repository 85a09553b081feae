// Proofs that no arrangement is given away. Nothing calls these. Each makes a call twice, with a
// secret swapped for any other in between, and claims that the answer is the same.
import calls { CallError }
import error
import server/backend { Tx, User }
import server/private_rows { Private }
import ../share/writing { Sentence }
import ./access
import ./heaps
import ./state { Heap, State, Version }
import ./tale { Tale }
import ./tales { ShownTale }
import ./turns

// ## A tale's screen

type Answer = shown(ShownTale) | refused(CallError) | failed(error.Error)

fn ask(db: State, user: User, id: Text) -> Answer {
  :shown(tales.one(user, db, id) catch failure {
    match failure {
      CallError(refusal) => return :refused(refusal)
      error.Error(fault) => return :failed(fault)
    }
  })
}

// Until a relay ends, what one person wrote makes no difference to what another is shown.
pub fn hides_versions(
  edit db: State,
  user: User,
  asked_id: Text,
  id: Text,
  writer_id: Text,
  other: Private<Version>,
) -> ProofOnly<Bool> fails nothing {
  claim result

  if writer_id == user.id or db.tales.get(id)?.stage == :ended { return proof_only(true) }
  before = ask(db, user, asked_id)
  revealed = access.revealed_versions(db, user, asked_id)
  db.versions.put((id, writer_id), other)
  after = ask(db, user, asked_id)
  revealed_after = access.revealed_versions(db, user, asked_id)
  prove revealed == revealed_after
  proof_only(identical(before, after))
}

// The heap makes no difference to anyone but the friend whose turn it is.
pub fn hides_heap(
  edit db: State,
  user: User,
  asked_id: Text,
  id: Text,
  other: Private<Heap>,
) -> ProofOnly<Bool> fails nothing {
  claim result

  if db.tales.get(id) is some(tale) and tale.holder() == user.id { return proof_only(true) }
  before = ask(db, user, asked_id)
  heap = access.heap(db, user, asked_id)
  db.heaps.put(id, other)
  after = ask(db, user, asked_id)
  heap_after = access.heap(db, user, asked_id)
  prove heap == heap_after
  proof_only(identical(before, after))
}

// Someone who isn't in a tale gets the same answer as they would if it didn't exist.
pub fn hides_tale(edit db: State, user: User, id: Text) -> ProofOnly<Bool> fails nothing {
  claim result

  spec is_member = db.tales.row(id) is some(tale) and access.is_member(user, tale)
  before = ask(db, user, id)
  db.tales.remove(id)
  after = ask(db, user, id)
  proof_only(is_member or identical(before, after))
}

// ## Starting a relay, and taking a turn
// Each of these makes the same call on two stores, which have the same tales and any versions.

type Outcome = saved | refused(CallError) | failed(error.Error)

pub data Turn { order: List<Sentence>, place: Int, sentence: Sentence }

fn start(edit db: State, edit tx: Tx, user: User, id: Text) -> Outcome {
  turns.start(user, edit db, edit tx, id) catch failure {
    match failure {
      CallError(refusal) => return :refused(refusal)
      error.Error(fault) => return :failed(fault)
    }
  }

  :saved
}

fn retell(edit db: State, edit tx: Tx, user: User, id: Text, turn: Turn) -> Outcome {
  turns.retell(user, edit db, edit tx, id, turn.order, turn.place, turn.sentence) catch failure {
    match failure {
      CallError(refusal) => return :refused(refusal)
      error.Error(fault) => return :failed(fault)
    }
  }

  :saved
}

// The opening makes no difference to how a start is refused, or to the tale that it saves.
pub fn start_hides_versions(
  edit one: State,
  edit other: State,
  edit tx: Tx,
  user: User,
  id: Text,
) -> ProofOnly<Bool> fails nothing {
  claim result

  other.tales = copy one.tales
  var other_tx = copy tx
  outcome = start(edit one, edit tx, user, id)

  // allow(lost-edit): only the stores are compared.
  other_outcome = start(edit other, edit other_tx, user, id)
  proof_only(identical(outcome, other_outcome) and one.tales.row(id) == other.tales.row(id))
}

// How the bones were arranged before makes no difference to how a turn is refused, or to the tale
// and the version that it saves.
pub fn retell_hides_versions(
  edit one: State,
  edit other: State,
  edit tx: Tx,
  user: User,
  id: Text,
  turn: Turn,
) -> ProofOnly<Bool> fails nothing {
  claim result

  other.tales = copy one.tales
  if one.tales.get(id) is some(tale)
      and tale.holder() == user.id
      and heaps.loose_bones(one, id, tale) != heaps.loose_bones(other, id, tale) {
    return proof_only(true)
  }

  var other_tx = copy tx
  outcome = retell(edit one, edit tx, user, id, turn)

  // allow(lost-edit): only the stores are compared.
  other_outcome = retell(edit other, edit other_tx, user, id, turn)
  prove identical(outcome, other_outcome)
  prove one.tales.row(id) == other.tales.row(id)
  prove outcome is not :saved
    or access.written_by(one, id, user.id) == access.written_by(other, id, user.id)
  proof_only(
    identical(outcome, other_outcome)
      and one.tales.row(id) == other.tales.row(id)
      and (outcome is not :saved
        or access.written_by(one, id, user.id) == access.written_by(other, id, user.id))
  )
}

// ## The heap

// A heap tells its reader nothing about the versions, except that it spells out none of them. With
// the same luck, two stores get the same heap unless one's would spell out a version in the other.
pub fn heap_hides_versions(
  one: State,
  edit other: State,
  id: Text,
  tale: Tale,
  seed: u64,
) -> ProofOnly<Bool> fails nothing {
  claim result

  other.heaps = copy one.heaps
  if heaps.loose_bones(one, id, tale) != heaps.loose_bones(other, id, tale) {
    return proof_only(true)
  }

  (heap, other_heap) = (heaps.next(one, id, tale, seed), heaps.next(other, id, tale, seed))
  proof_only(
    heap == other_heap
      or heaps.gives_away(heap, other, id, tale)
      or heaps.gives_away(other_heap, one, id, tale)
  )
}
