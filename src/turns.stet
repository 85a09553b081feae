// The relay itself, in which the bones pass from one writer to the next.
import codec
import server/backend { Tx, User }
import server/private_rows { Private }
import ../share/writing { Sentence }
import ./access
import ./bones
import ./heaps
import ./notices
import ./state { State, Version }
import ./tale { Tale }

export mutation start(user: User, edit db: State, edit tx: Tx, id: Text) {
  claim succeeds
    == ((old db).tales.row(id) is some(tale)
      and tale.host_id == user.id
      and tale.stage is :gathering
      and not tale.waiting.is_empty())
  claim if succeeds { db.tales.row(id)?.stage == :running }

  tale = access.hosted_tale(db, user, id).started()
  db.heaps.put(id, heaps.next(db, id, tale, new_seed(edit tx)))
  save_change(edit db, edit tx, id, tale)
}

// Hands in a version. `order` has the bones as the writer has arranged them, and `place` is how
// many of them come before the new sentence.
export mutation retell(
  user: User,
  edit db: State,
  edit tx: Tx,
  id: Text,
  order: List<Sentence>,
  place: Int,
  sentence: Sentence,
) {
  // Until its writer's deadline, only the bones decide whether it's accepted, and what's saved.
  spec was = (old db).tales.row(id)
  claim succeeds
    == (was is some(tale)
      and tale.holder() == user.id
      and access.is_in_time(tale, (old tx).now)
      and bones.retold(heaps.loose_bones(old db, id, tale), order, place, sentence) returns _)
  claim if succeeds and was is some(tale) {
    access.written_by(db, id, user.id)
      == bones.retold(heaps.loose_bones(old db, id, tale), order, place, sentence)
  }

  // The bones pass to the next in line, or the relay ends if there's nobody. The next clock starts
  // now, and nothing else about the tale changes.
  spec time = (old tx).now
  claim if succeeds and was is some(tale) {
    db.tales.row(id) is some(later)
      and later.retellers == tale.retellers + [user.id]
      and later.waiting == tale.waiting[1..]
      and identical(later, Tale {
        ..tale,
        retellers: later.retellers,
        waiting: later.waiting,
        stage: if tale.waiting.size == 1 { :ended } else { :running },
        since: time,
        clock_started: time,
        is_reminded: false,
      })
  }

  claim if fails { identical(db, old db) }

  // The rules judge it by the version before.
  claim if succeeds and was is some(tale) {
    db.versions.differs_only_at((old db).versions, (id, user.id))
      and access.written_by(db, id, user.id) is some(saved)
      and access.written_by(old db, id, tale.latest_writer()) is some(previous)
      and bones.is_retelling(saved, previous)
      and bones.has_one_that_looks_new(saved, previous)
  }

  tale = access.tale_on_turn(db, user, id, tx.now)
  earlier = heaps.loose_bones(db, id, tale)
  version = Version { sentences: bones.retold(earlier, order, place, sentence) }

  // This only had the sorted bones of the version before.
  proof bones.order_is_ignored(version.sentences, earlier, heaps.latest_version(db, id, tale))
  prove bones.has_one_that_looks_new(version.sentences, heaps.latest_version(db, id, tale))
  spec handed_in = version.sentences
  db.versions.insert((id, user.id), Private(user.id, version))
  next = tale.after_turn()
  db.heaps.put(id, heaps.next(db, id, next, new_seed(edit tx)))
  save_new_turn_or_stage(edit db, edit tx, id, next)
  prove access.written_by(db, id, user.id) == handed_in
}

// Saves a change to a tale, and begins a new turn or stage if the change has brought one.
pub fn save_change(edit db: State, edit tx: Tx, id: Str, tale: Tale) {
  claim identical(db, State { ..old db, tales: db.tales })
  claim db.tales.differs_only_at((old db).tales, id)
  claim if (old db).tales.row(id) is some(was) and access.is_in_time(was, (old tx).now) { succeeds }
  claim if succeeds {
    db.tales.row(id) is some(saved) and identical(saved, Tale {
      ..tale,
      since: saved.since,
      clock_started: saved.clock_started,
      is_reminded: saved.is_reminded,
    })
  }

  earlier = db.tales.get(id) else panic("only a saved tale is changed")
  if earlier.stage == tale.stage and earlier.holder() == tale.holder() {
    db.tales.put(id, tale)
  } else {
    earlier.check_is_in_time(tx.now)
    save_new_turn_or_stage(edit db, edit tx, id, tale)
  }
}

// Saves a tale in which a turn has just begun, or whose relay has ended or gone back to its host.
// Its times start from now, and its people are told.
pub fn save_new_turn_or_stage(edit db: State, edit tx: Tx, id: Str, tale: Tale) {
  spec now = (old tx).now
  claim identical(db, State { ..old db, tales: db.tales })
  claim db.tales.differs_only_at((old db).tales, id)
  claim db.tales.row(id) is some(saved)
    and identical(saved, Tale { ..tale, since: now, clock_started: now, is_reminded: false })

  saved = Tale { ..tale, since: tx.now }.with_fresh_clock(tx.now)
  notices.announce(edit tx, id, saved)
  db.tales.put(id, saved)
}

// A change can't ask for a random number, but the end of a new id is one.
fn new_seed(edit tx: Tx) -> u64 {
  digits = codec.from_hex(tx.new_id()) else panic("an id is in hex")
  digits.be64(8) else panic("an id has 16 bytes")
}
