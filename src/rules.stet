// What every change has to keep to, whichever mutation made it. `State.rules` gives each of these
// its name. A row is none before it's added, and after it's removed.
import server/private_rows
import ../share/writing { Sentence, max_friends, max_hosted_tales }
import ./bones
import ./state { State }
import ./tale { Tale, without }

// ## Tales

pub fn only_host_runs_it(before: State, after: State, user_id: Str, time: Moment) -> Bool {
  after.tales.all_changes(before.tales, (_, was, now) => {
    earlier = was else return now?.host_id == user_id
    later = now else return earlier.host_id == user_id
    later.host_id == earlier.host_id
      and (earlier.host_id == user_id
        or is_a_friends_change(earlier, later, user_id)
        or is_a_miss(earlier, later, time))
  })
}

// A friend can only take themselves out of the line or to its end. That may leave it empty, which
// is the one way for them to stop the relay. A reader can only come or go.
fn is_a_friends_change(earlier: Tale, later: Tale, friend_id: Str) -> Bool {
  others = without(earlier.waiting, friend_id)
  (later.title, later.code, later.barred) == (earlier.title, earlier.code, earlier.barred)
    and (later.limit, later.misses) == (earlier.limit, earlier.misses)
    and without(later.readers, friend_id) == without(earlier.readers, friend_id)
    and (later.waiting == earlier.waiting
      or later.waiting == others
      or later.waiting == others + [friend_id])
    and (later.stage == earlier.stage
      or (earlier.waiting == [friend_id] and later.waiting.is_empty()))
}

// This doesn't call `join_refusal`, or a slip there would change the rule along with the code.
pub fn only_the_welcome_join(before: State, after: State, user_id: Str) -> Bool {
  after.tales.all_changes(before.tales, (_, was, now) => {
    later = now else return true
    earlier = was else return later.waiting.is_empty() and later.readers.is_empty()
    is_welcome = earlier.stage is not :ended
      and not earlier.barred.has(user_id)
      and later.retellers.size + later.waiting.size + later.readers.size <= max_friends
    all_in_play(later, id => is_in_play(earlier, id) or (id == user_id and is_welcome))
  })
}

pub fn the_removed_stay_out(before: State, after: State, user_id: Str) -> Bool {
  after.tales.all_changes(before.tales, (_, was, now) => {
    (some(earlier), some(later)) = (was, now) else return true
    are_barred = all_in_play(earlier, id => {
      id == user_id or later.barred.has(id) or is_in_play(later, id) or later.retellers.has(id)
    })

    are_barred and (later.code != earlier.code or earlier.barred.all(id => later.barred.has(id)))
  })
}

// Whether they're a friend in the tale who hasn't written.
fn is_in_play(tale: Tale, id: Str) -> Bool { tale.waiting.has(id) or tale.readers.has(id) }

fn all_in_play(tale: Tale, holds: fn(Str) -> Bool) -> Bool {
  tale.waiting.all(id => holds(id)) and tale.readers.all(id => holds(id))
}

pub fn turns_are_written(before: State, after: State, user_id: Str) -> Bool {
  after.tales.all_changes(before.tales, (id, was, now) => {
    later = now else return true
    earlier = was else return later.retellers.is_empty()
    later.retellers == earlier.retellers
      or (earlier.holder() == user_id
        and later.retellers == earlier.retellers + [user_id]
        and after.versions.has((id, user_id)))
  })
}

pub fn endings_are_final(before: State, after: State) -> Bool {
  after.tales.all_changes(before.tales, (_, was, now) => {
    was?.stage != :ended or now is none or now?.stage == :ended
  })
}

pub fn endings_are_shared(before: State, after: State) -> Bool {
  after.tales.all_changes(before.tales, (_, was, now) => {
    later = now else return true
    if later.stage is not :ended { return true }
    if was is some(earlier) and earlier.stage is :ended {
      return (later.waiting, later.readers, later.limit)
        == (earlier.waiting, earlier.readers, earlier.limit)
    }

    not later.retellers.is_empty()
  })
}

// ## Time

pub fn clocks_are_true(before: State, after: State, time: Moment) -> Bool {
  after.tales.all_changes(before.tales, (_, was, now) => {
    later = now else return true
    earlier = was else return later.limit is :unlimited
    is_fresh = later.holder() != earlier.holder()
      or later.limit != earlier.limit
      or has_new_miss(earlier, later)
    later.stage is not :running
      or later.clock_started == if is_fresh { time } else { earlier.clock_started }
  })
}

pub fn misses_are_fair(before: State, after: State, time: Moment) -> Bool {
  after.tales.all_changes(before.tales, (_, was, now) => {
    later = now else return true
    earlier = was else return later.misses.is_empty()
    later.misses == earlier.misses or is_a_miss(earlier, later, time) or is_put_back(earlier, later)
  })
}

fn is_put_back(earlier: Tale, later: Tale) -> Bool {
  reader_id = later.waiting.last() else return false
  earlier.readers.has(reader_id) and later.misses == without(earlier.misses, reader_id)
}

pub fn deadlines_are_kept(before: State, after: State, time: Moment) -> Bool {
  is_missed = after.tales.all_changes(before.tales, (_, was, now) => {
    (some(earlier), some(later)) = (was, now) else return true
    not has_run_out(earlier, time)
      or is_a_miss(earlier, later, time)
      or (later.holder() == earlier.holder() and later.deadline() == earlier.deadline())
  })

  is_missed and after.versions.all_changes(before.versions, ((id, _), _, now) => {
    now is none or not (before.tales.get(id) is some(tale) and has_run_out(tale, time))
  })
}

pub fn misses_leave_the_bones(before: State, after: State) -> Bool {
  after.heaps.all_changes(before.heaps, (id, _, _) => not is_missed_in(before, after, id))
    and after.versions.all_changes(before.versions, ((id, _), _, _) => {
      not is_missed_in(before, after, id)
    })
}

fn is_missed_in(before: State, after: State, id: Str) -> Bool {
  before.tales.get(id) is some(earlier)
    and after.tales.get(id) is some(later)
    and has_new_miss(earlier, later)
}

fn has_new_miss(earlier: Tale, later: Tale) -> Bool { later.misses.size > earlier.misses.size }

fn has_run_out(tale: Tale, time: Moment) -> Bool {
  tale.deadline() is some(deadline) and deadline <= time
}

// Nobody asks for a miss, so this allows exactly what one does, whoever makes the change.
fn is_a_miss(earlier: Tale, later: Tale, time: Moment) -> Bool {
  friend_id = earlier.holder() else return false
  others = without(earlier.waiting, friend_id)
  is_moved = if earlier.misses.has(friend_id) {
    later.waiting == others and later.readers == earlier.readers + [friend_id]
  } else {
    later.waiting == others + [friend_id] and later.readers == earlier.readers
  }

  has_run_out(earlier, time)
    and is_moved
    and later.misses == earlier.misses + [friend_id]
    and (later.stage is :running or later.waiting.is_empty())
    and (later.title, later.code, later.barred) == (earlier.title, earlier.code, earlier.barred)
    and (later.limit, later.retellers) == (earlier.limit, earlier.retellers)
}

// ## Versions

pub fn versions_are_signed(before: State, after: State, user_id: Str) -> Bool {
  after.versions.all_changes(before.versions, ((_, writer_id), _, now) => {
    now is none or (writer_id == user_id and now?.owner == user_id)
  })
}

pub fn versions_are_in_turn(before: State, after: State) -> Bool {
  after.versions.all_changes(before.versions, ((id, writer_id), _, now) => {
    if now is none { return true }
    tale = before.tales.get(id) else return after.tales.get(id)?.host_id == writer_id
    if tale.stage is :gathering { tale.host_id == writer_id } else { tale.holder() == writer_id }
  })
}

// The ending only shows the versions of those whom the tale lists as writers.
pub fn versions_are_counted(before: State, after: State) -> Bool {
  are_listed = after.versions.all_changes(before.versions, ((id, writer_id), _, now) => {
    now is none
      or (after.tales.get(id) is some(tale)
        and (tale.host_id == writer_id or tale.retellers.has(writer_id)))
  })

  are_listed and after.tales.all_changes(before.tales, (id, was, now) => {
    (none, some(begun)) = (was, now) else return true
    after.versions.has((id, begun.host_id))
  })
}

pub fn versions_are_kept(before: State, after: State) -> Bool {
  after.versions.all_changes(before.versions, ((id, _), was, now) => {
    was is none
      or if now is none {
        not after.tales.has(id)
      } else {
        before.tales.get(id)?.stage == :gathering
      }
  })
}

pub fn every_bone_is_used(before: State, after: State) -> Bool {
  after.versions.all_changes(before.versions, ((id, writer_id), _, _) => {
    version = sentences_by(after, id, writer_id) else return true
    if before.tales.get(id) is some(tale) and tale.stage is not :gathering {
      sentences_by(before, id, tale.latest_writer()) is some(earlier)
        and bones.is_retelling(version, earlier)
    } else {
      version.size == 3
    }
  })
}

// A retelling has just one new sentence. This doesn't compare the others with each other, so a tale
// can go on if an earlier release let in two that look alike.
pub fn new_bones_look_new(before: State, after: State) -> Bool {
  after.versions.all_changes(before.versions, ((id, writer_id), _, _) => {
    version = sentences_by(after, id, writer_id) else return true
    if before.tales.get(id) is some(tale) and tale.stage is not :gathering {
      sentences_by(before, id, tale.latest_writer()) is some(earlier)
        and bones.has_one_that_looks_new(version, earlier)
    } else {
      version is [first, second, third]
        and bones.looks_new(second, [first])
        and bones.looks_new(third, [first, second])
    }
  })
}

// ## Room
// A tale's size is limited, so together these limit what one account can have the server keep.

// This only looks at new tales, so a host who had more under an earlier release can play on.
pub fn hosts_have_a_limit(before: State, after: State) -> Bool {
  after.tales.all_new_values(
    before.tales,
    tale => tale.host_id,
    host_id => after.tales.count_by(it => it.host, host_id) <= max_hosted_tales,
  )
}

pub fn nothing_outlives_its_tale(before: State, after: State) -> Bool {
  leaves_nothing = after.tales.all_changes(before.tales, (id, _, now) => {
    now is not none or (after.versions.count_under(id) == 0 and not after.heaps.has(id))
  })

  leaves_nothing
    and after.versions.all_changes(before.versions, ((id, _), _, now) => {
      now is none or after.tales.has(id)
    })
    and after.heaps.all_changes(before.heaps, (id, _, now) => now is none or after.tales.has(id))
}

// ## Heaps

pub fn heaps_are_scattered(before: State, after: State) -> Bool {
  after.tales.all_changes(before.tales, (id, _, _) => is_scattered(after, id))
    and after.heaps.all_changes(before.heaps, (id, _, _) => is_scattered(after, id))
}

fn is_scattered(db: State, id: Str) -> Bool {
  tale = db.tales.get(id) else return true
  if tale.stage is not :running { return true }
  stored = db.heaps.get(id) else return false
  heap = stored.read(private_rows.read_as(id)) else return false
  sentences_by(db, id, tale.latest_writer())?.sorted() == heap.bones.sorted()
    and tale.writers().all(writer_id => {
      sentences_by(db, id, writer_id) is some(version) and not bones.spells_out(heap.bones, version)
    })
}

// Each throw rules out one order, so a second one for the same turn would narrow the version down.
// This looks at the versions too, since an opening that no longer fit its heap would get a new one.
pub fn heaps_are_thrown_once(before: State, after: State) -> Bool {
  after.heaps.all_changes(before.heaps, (id, _, _) => keeps_its_throw(before, after, id))
    and after.versions.all_changes(before.versions, ((id, _), _, _) => {
      keeps_its_throw(before, after, id)
    })
}

fn keeps_its_throw(before: State, after: State, id: Str) -> Bool {
  earlier = before.tales.get(id) else return true
  later = after.tales.get(id) else return true
  places = throw_of(before, id, earlier) else return true
  later.retellers != earlier.retellers or throw_of(after, id, later) == places
}

// Where each bone of the heap is in the latest version, or none if it isn't a throw of that one.
fn throw_of(db: State, id: Str, tale: Tale) -> List<Int?>? {
  version = try sentences_by(db, id, tale.latest_writer())
  stored = try db.heaps.get(id)
  heap = try stored.read(private_rows.read_as(id))
  if heap.bones == version or heap.bones.sorted() != version.sorted() { return none }
  heap.bones.map(bone => version.find(bone))
}

fn sentences_by(db: State, id: Str, writer_id: Str) -> List<Sentence>? {
  stored = try db.versions.get((id, writer_id))
  stored.read(private_rows.read_as(stored.owner))?.sentences
}
