// These tests break each rule in `State.rules` on purpose. The mutations never do, so nothing else
// would notice if a rule were weakened or removed.
import server/private_rows { Private }
import server/saved_state
import ./state { Heap, Version }

fn sentences(letters: Str) -> List<Sentence> {
  letters.words().list().map(word => Sentence.of(word) else panic("it's short"))
}

fn put_version(edit db: State, writer_id: Str, letters: Str) {
  db.versions.put(("well", writer_id), Private(writer_id, Version {
    sentences: sentences(letters),
  }))
}

fn put_heap(edit db: State, letters: Str) {
  db.heaps.put("well", Private("well", Heap { bones: sentences(letters) }))
}

// Ann has opened with "a b c", and it's Bo's turn.
const well = Tale {
  title: "The Well",
  host_id: "ann",
  code: "abc",
  stage: :running,
  waiting: ["bo", "cy", "di"],
}

const after_bo = Tale { ..well, retellers: ["bo"], waiting: ["cy", "di"] }

// The name of the rule that stops `user_id` from making this edit, or "" if none does.
fn broken_rule(user_id: Str, saved: Tale = well, make_edit: fn(edit State)) -> Text {
  var before = State {}
  before.tales.put("well", saved)
  put_version(edit before, "ann", "a b c")
  put_heap(edit before, "c b a")

  var after = copy before, tx = saved_state.fake_tx(user_id, Moment.epoch(), 0)
  make_edit(edit after)
  saved_state.run_rules(before, after, edit tx)
  if tx.broken_rule is some(rule) { "{rule.text()}" } else { "" }
}

fn broken_by_tale(user_id: Str, changed: Tale) -> Text {
  broken_rule(user_id, db => db.tales.put("well", changed))
}

fn broken_between(user_id: Str, saved: Tale, changed: Tale) -> Text {
  broken_rule(user_id, saved, db => db.tales.put("well", changed))
}

fn broken_by_turn(version: Str, heap: Str) -> Text {
  broken_rule("bo", db => {
    db.tales.put("well", after_bo)
    put_version(edit db, "bo", version)
    put_heap(edit db, heap)
  })
}

test "nobody changes someone else's account" {
  rule = "nobody changes someone else's account"
  expect broken_rule("ann", db => db.names.put("ann", "Ann")) == ""
  expect broken_rule("bo", db => db.names.put("ann", "Ann")) == rule
  expect broken_rule("bo", db => db.muted.put("ann", true)) == rule
}

test "only the host runs a tale and sets its order of play" {
  rule = "only the host runs a tale and sets its order of play"
  for changed in [
    Tale { ..well, waiting: ["bo", "di", "cy"] },
    Tale { ..well, waiting: ["di", "bo", "cy"] },
    Tale { ..well, waiting: ["bo", "di"], barred: ["cy"] },
    Tale { ..well, title: "Mine" },
    Tale { ..well, code: "known" },
    Tale { ..well, barred: ["eve"] },
    Tale { ..well, limit: :one_day },
  ] {
    expect broken_by_tale("ann", changed) == "" and broken_by_tale("di", changed) == rule
  }

  expect broken_by_tale("di", Tale { ..well, waiting: ["bo", "di"] }) == rule
  ended = Tale { ..after_bo, stage: :ended }
  expect broken_between("ann", after_bo, ended) == ""
    and broken_between("di", after_bo, ended) == rule
  empty = Tale { ..well, stage: :gathering, waiting: [] }
  expect broken_between("eve", empty, Tale { ..empty, stage: :ended }) == rule

  expect broken_by_tale(each("ann", "eve"), Tale { ..well, host_id: "eve" }) == rule
  expect broken_rule("bo", db => db.tales.remove("well")) == rule
  expect broken_rule("bo", db => db.tales.put("new", Tale { ..well, code: "new" })) == rule
}

test "a friend can join the end of the line, go to it, or leave" {
  expect broken_by_tale("eve", Tale { ..well, waiting: ["bo", "cy", "di", "eve"] }) == ""
  expect broken_by_tale("bo", Tale { ..well, waiting: ["cy", "di", "bo"] }) == ""
  expect broken_by_tale("cy", Tale { ..well, waiting: ["bo", "di"] }) == ""
}

fn with_eve(tale: Tale) -> Tale { Tale { ..tale, waiting: tale.waiting + ["eve"] } }

test "people join by themselves, if they may and there's room" {
  rule = "people join by themselves, if they may and there's room"
  nearly_full = Tale { ..well, waiting: List.filled_by(19, number => "friend {number}") }
  expect broken_between("eve", nearly_full, with_eve(nearly_full)) == ""
  for closed in [
    Tale { ..well, barred: ["fay", "eve"] },
    Tale { ..well, waiting: nearly_full.waiting + ["cy"] },
    Tale { ..after_bo, waiting: nearly_full.waiting },
    Tale { ..nearly_full, misses: ["cy", "cy"], readers: ["cy"] },
    Tale { ..after_bo, stage: :ended },
  ] {
    expect broken_between("eve", closed, with_eve(closed)) == rule
  }

  expect broken_by_tale("ann", with_eve(well)) == rule
  expect broken_rule("ann", db => db.tales.put("new", Tale { ..well, code: "new" })) == rule
}

test "someone who is removed is barred until there's a new link" {
  rule = "someone who is removed is barred until there's a new link"
  expect broken_by_tale("ann", Tale { ..well, waiting: ["bo", "di"] }) == rule
  barring = Tale { ..well, barred: ["eve"] }
  expect broken_between("ann", barring, well) == rule
  expect broken_between("ann", barring, Tale { ..well, code: "new" }) == ""
}

test "nobody writes in someone else's name, or out of turn" {
  expect broken_rule("ann", db => put_version(edit db, "bo", "a b c x"))
    == "nobody writes in someone else's name"
  writer_id = each("cy", "eve", "ann")
  expect broken_rule(writer_id, db => put_version(edit db, writer_id, "a b c x"))
    == "nobody writes out of turn"
  expect broken_rule("bo", Tale { ..well, stage: each(:gathering, :ended) }, db => {
    put_version(edit db, "bo", "a b c x")
  }) == "nobody writes out of turn"
}

test "a turn only counts once its version is saved" {
  expect broken_by_tale(each("bo", "ann"), after_bo)
    == "a turn only counts once its version is saved"
}

test "every version counts as its writer's, and a tale begins with one" {
  rule = "every version counts as its writer's, and a tale begins with one"

  // Bo would still have the bones, or would have left, and the ending wouldn't show his version.
  expect broken_rule("bo", db => {
    db.tales.put("well", each(well, Tale { ..well, waiting: ["cy", "di"] }))
    put_version(edit db, "bo", "a b c x")
  }) == rule

  unopened = Tale { title: "New", host_id: "ann", code: "new" }
  expect broken_rule("ann", db => db.tales.put("new", unopened)) == rule
}

test "a version is fixed once the relay has started" {
  gathering = Tale { ..well, stage: :gathering }
  expect broken_rule("ann", gathering, db => {
    put_version(edit db, "ann", "x y z")
    put_heap(edit db, "z y x")
  }) == ""

  expect broken_rule("ann", db => db.versions.remove(("well", "ann")))
    == "a version is fixed once the relay has started"
}

test "a version uses every sentence exactly once, and adds one" {
  rule = "a version uses every sentence exactly once, and adds one"
  expect broken_by_turn("c x a b", "b a x c") == ""
  expect broken_by_turn(each("c a b", "c x a", "c x a y", "c x a b y"), "b a x c") == rule
  gathering = Tale { ..well, stage: :gathering }
  expect broken_rule("ann", gathering, db => put_version(edit db, "ann", each("a b", "a b c d")))
    == rule
}

test "a new sentence looks like no other in its tale" {
  rule = "a new sentence looks like no other in its tale"
  expect broken_by_turn("c a\u{200b} a b", "b a a\u{200b} c") == rule
  gathering = Tale { ..well, stage: :gathering }
  expect broken_rule("ann", gathering, db => put_version(edit db, "ann", "a b a\u{200b}")) == rule
}

test "a relay that has ended never starts again" {
  reopened = Tale { ..well, stage: each(:gathering, :running) }
  expect broken_rule("ann", Tale { ..well, stage: :ended }, db => db.tales.put("well", reopened))
    == "a relay that has ended never starts again"
}

test "a relay ends with a retelling, and keeps its people" {
  rule = "a relay ends with a retelling, and keeps its people"
  expect broken_by_tale("ann", Tale { ..well, stage: :ended }) == rule
  ended = Tale { ..after_bo, stage: :ended }
  expect broken_between("ann", ended, Tale { ..ended, waiting: ["cy"], barred: ["di"] }) == rule
}

// It's the epoch in all of these tests, so Bo has half an hour left.
const timed = Tale { ..well, limit: :one_hour, clock_started: Moment.epoch() - 30m }

test "a clock starts with a turn or a new limit, and only then" {
  rule = "a clock starts with a turn or a new limit, and only then"
  for (changed, is_fresh) in [
    (Tale { ..timed, limit: :one_day }, true),
    (Tale { ..timed, waiting: ["cy", "di", "bo"] }, true),
    (Tale { ..timed, waiting: ["bo", "di", "cy"] }, false),
  ] {
    restarted = Tale { ..changed, clock_started: Moment.epoch() }
    expect broken_between("ann", timed, restarted) == if is_fresh { "" } else { rule }
    expect broken_between("ann", timed, changed) == if is_fresh { rule } else { "" }
  }
}

// Bo's deadline is this very moment.
const overdue = Tale { ..timed, clock_started: Moment.epoch() - 1h }

const missed = Tale {
  ..timed,
  clock_started: Moment.epoch(),
  waiting: ["cy", "di", "bo"],
  misses: ["bo"],
}

test "a miss takes a deadline, and isn't forgotten" {
  rule = "a miss takes a deadline, and isn't forgotten"
  expect broken_between("", overdue, missed) == ""
  nearly = Tale { ..overdue, clock_started: overdue.clock_started + 1ms }
  expect broken_between("ann", nearly, missed) == rule and broken_between("", nearly, missed) != ""
  forgiven = Tale { ..missed, misses: [] }
  expect broken_between("ann", missed, forgiven) == rule
    and broken_between("bo", missed, forgiven) != ""
  for harsh in [
    Tale { ..missed, misses: ["cy"] },
    Tale { ..missed, waiting: ["cy", "di"], barred: ["bo"] },
    Tale { ..missed, waiting: ["cy", "di"], readers: ["bo"], misses: ["bo", "bo"] },
    Tale { ..missed, stage: :gathering },
  ] {
    expect broken_between("ann", overdue, harsh) == rule
  }
}

test "from its deadline on, a turn can only be missed" {
  rule = "from its deadline on, a turn can only be missed"
  for dodged in [
    Tale { ..missed, misses: [] },
    Tale { ..overdue, limit: :unlimited, clock_started: Moment.epoch() },
  ] {
    expect broken_between("ann", overdue, dodged) == rule
  }

  expect broken_rule("bo", overdue, db => {
    db.tales.put("well", Tale { ..after_bo, limit: :one_hour })
    put_version(edit db, "bo", "c x a b")
    put_heap(edit db, "b a x c")
  }) == rule
}

test "a reader is kept as a friend in line is, and only the host puts them back" {
  reading = Tale { ..well, readers: ["eve"], misses: ["eve", "eve"] }
  (gone, back) = (Tale { ..reading, readers: [] }, with_eve(well))
  expect broken_between("eve", reading, gone) == "" and broken_between("eve", gone, reading) == ""
  expect broken_between("ann", reading, back) == ""
  for (user_id, changed) in [("eve", back), ("cy", back), ("cy", gone)] {
    expect broken_between(user_id, reading, changed)
      == "only the host runs a tale and sets its order of play"
  }

  expect broken_between("ann", reading, gone)
    == "someone who is removed is barred until there's a new link"
  expect broken_between("ann", gone, reading)
    == "people join by themselves, if they may and there's room"
  ended = Tale { ..after_bo, stage: :ended, readers: reading.readers, misses: reading.misses }
  expect broken_between("eve", ended, Tale { ..ended, readers: [] })
    == "a relay ends with a retelling, and keeps its people"
}

test "a miss changes no version and no heap" {
  expect broken_rule("", overdue, db => {
    db.tales.put("well", missed)
    put_heap(edit db, "b a c")
  }) == "a miss changes no version and no heap"
}

// Gives Ann this many more tales.
fn add_tales(edit db: State, count: Int) {
  for number in 0..count {
    id: Text = "tale {number}"
    db.tales.put(id, Tale { title: "More", host_id: "ann", code: id })
    db.versions.put((id, "ann"), Private("ann", Version { sentences: sentences("a b c") }))
  }
}

test "nobody begins more tales than their share" {
  expect broken_rule("ann", db => add_tales(edit db, 499)) == ""
  expect broken_rule("ann", db => add_tales(edit db, 500))
    == "nobody begins more tales than their share"
}

test "no version or heap is kept without its tale" {
  (keeps_version, keeps_heap) = (each(false, true), each(false, true))
  broken = broken_rule("ann", db => {
    db.tales.remove("well")
    if not keeps_version { db.versions.remove(("well", "ann")) }
    if not keeps_heap { db.heaps.remove("well") }
  })

  rule = "no version or heap is kept without its tale"
  expect broken == if keeps_version or keeps_heap { rule } else { "" }
  expect broken_rule("ann", db => db.heaps.put("none", Private("none", Heap { bones: [] }))) == rule
}

test "a heap has every sentence, and spells out no version" {
  rule = "a heap has every sentence, and spells out no version"
  expect broken_by_turn("c x a b", each("c b a", "b a x x", "c x a b", "x a b c")) == rule
  expect broken_rule("ann", db => put_heap(edit db, "a b c")) == rule
}

test "the bones are only thrown again for a new version" {
  rule = "the bones are only thrown again for a new version"
  gathering = Tale { ..well, stage: :gathering }
  expect broken_rule("ann", each(well, gathering), db => put_heap(edit db, "b a c")) == rule

  // Each of these would leave the next start to throw them again.
  expect broken_rule("ann", gathering, db => db.heaps.remove("well")) == rule
  expect broken_rule("ann", gathering, db => put_version(edit db, "ann", each("a b x", "c b a")))
    == rule
}
