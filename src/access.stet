// Who may see and do what. Queries and mutations get their rows from these functions, and don't
// test the user themselves.
import calls
import server/backend { User }
import server/private_rows
import ../share/writing { Sentence, max_hosted_tales }
import ./state { Heap, State, Version }
import ./tale { Tale }

// The tales that the user is in, with their ids, newest first.
pub fn my_tales(db: State, user: User) -> List<(Text, Tale)> {
  db.tales.all_with_key(it => it.person, user.id).reversed().to_list()
}

// A stranger gets the same answer whether or not the tale exists.
pub fn tale(db: State, user: User, id: Str) -> Tale {
  if db.tales.get(id) is some(found) and is_in(user, found) { return found }
  fail calls.not_found("This tale has been deleted, or you aren't in it.")
}

pub fn is_in(user: User, saved: Tale) -> Bool { saved.people().has(user.id) }
pub fn is_host(user: User, saved: Tale) -> Bool { saved.host_id == user.id }

pub fn hosted_tale(db: State, user: User, id: Str) -> Tale {
  found = tale(db, user, id)
  if not is_host(user, found) { fail calls.forbidden("Only the host can do that.") }
  found
}

pub fn check_may_host_another(db: State, user: User) {
  if db.tales.count_by(it => it.host, user.id) >= max_hosted_tales {
    fail calls.invalid("You host {max_hosted_tales} tales. Delete one to make room.")
  }
}

// A turn can be put off by the one whose turn it is, or by the host.
pub fn tale_to_put_off(db: State, user: User, id: Str, friend_id: Str) -> Tale {
  if friend_id == user.id { tale(db, user, id) } else { hosted_tale(db, user, id) }
}

// The tale that an invitation is to, with its id.
pub fn invited_tale(db: State, code: Str) -> (Text, Tale) {
  db.tales.find(it => it.code, code)
    else fail calls.not_found("This invitation no longer works. Ask the host for a new link.")
}

pub fn invitation_code(user: User, saved: Tale) -> Text? {
  if is_host(user, saved) { saved.code } else { none }
}

pub fn own_version(db: State, user: User, id: Str) -> Version? {
  claim if result is not none { db.versions.row((id, user.id))?.owner == user.id }

  stored = try db.versions.get((id, user.id))
  stored.read(private_rows.read_as(user.id))
}

// Returns none unless they're its host, or are in a tale whose relay has ended.
pub fn readable_opening(db: State, person_id: Str, id: Str, saved: Tale) -> Version? {
  claim result?.sentences
    == if may_read_opening(person_id, saved) { written_by(db, id, saved.host_id) } else { none }

  is_revealed = saved.stage is :ended and saved.people().has(person_id)
  if person_id != saved.host_id and not is_revealed { return none }
  stored = try db.versions.get((id, saved.host_id))
  stored.read(private_rows.read_as(saved.host_id))
}

pub fn has_turn(user: User, saved: Tale) -> Bool { saved.holder() == user.id }

pub fn tale_on_turn(db: State, user: User, id: Str, now: Moment) -> Tale {
  claim succeeds
    == (db.tales.row(id) is some(saved) and saved.holder() == user.id and is_in_time(saved, now))
  claim if succeeds { identical(some(result), db.tales.row(id)) }

  found = tale(db, user, id)
  if found.retellers.has(user.id) { fail calls.forbidden("You've already had your turn.") }
  found.check_has_not_ended()
  if not has_turn(user, found) {
    reason = if found.misses.has(user.id) { "You ran out of time. " } else { "" }
    fail calls.forbidden("{reason}It isn't your turn.")
  }

  found.check_is_in_time(now)
  found
}

// Returns none unless it's the user's turn.
pub fn heap(db: State, user: User, id: Str) -> Heap? {
  claim if result is not none {
    db.tales.row(id) is some(saved) and saved.holder() == user.id
  }

  if not has_turn(user, try db.tales.get(id)) { return none }
  stored = db.heaps.get(id) else panic("starting a relay scatters its bones")
  stored.read(private_rows.read_as(id))
}

// Every version, with its writer's id, from first to last. Returns nothing until the relay ends.
pub fn revealed_versions(db: State, user: User, id: Str) -> List<(Text, Version)> {
  claim if db.tales.row(id) is some(saved) and is_revealed_to(user, saved) {
    result.size == 1 + saved.retellers.size and every at, (writer_id, version) in result {
      writer_id == writer_at(saved, at) and version.sentences == written_by(db, id, writer_id)
    }
  } else {
    result.is_empty()
  }

  found = db.tales.get(id) else return []
  if found.stage is not :ended or not is_in(user, found) { return [] }
  found.writers().map(writer_id => {
    stored = db.versions.get((id, writer_id)) else panic("each writer has a version")
    version = stored.read(private_rows.read_as(writer_id)) else panic("it's theirs")
    (copy writer_id, copy version)
  })
}

// ## Words for claims
// These share no helper with the code above, so that a slip there can't change a claim to match.

pub spec fn is_member(user: User, saved: Tale) -> Bool {
  saved.host_id == user.id
    or saved.retellers.has(user.id)
    or saved.waiting.has(user.id)
    or saved.readers.has(user.id)
}

pub spec fn is_in_time(saved: Tale, now: Moment) -> Bool {
  if saved.deadline() is some(deadline) { now < deadline } else { true }
}

pub spec fn is_revealed_to(user: User, saved: Tale) -> Bool {
  saved.stage is :ended and is_member(user, saved)
}

pub spec fn may_read_opening(person_id: Str, saved: Tale) -> Bool {
  is_friend =
    saved.retellers.has(person_id) or saved.waiting.has(person_id) or saved.readers.has(person_id)
  person_id == saved.host_id or (saved.stage is :ended and is_friend)
}

// Who wrote the version at this index. The opening's is 0.
pub spec fn writer_at(saved: Tale, at: Int) -> Text {
  if at == 0 { saved.host_id } else { saved.retellers[at - 1] }
}

pub spec fn written_by(db: State, id: Str, writer_id: Str) -> List<Sentence>? {
  stored = try db.versions.row((id, writer_id))
  stored.read(private_rows.read_as(writer_id))?.sentences
}
