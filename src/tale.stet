// What everyone in a tale may know about it, and how its line of writers changes. Nothing here
// knows who is asking, which is access.stet's job.
import calls
import ../share/time_limits { TimeLimit }
import ../share/writing { Title, max_friends }
import ./lists

pub type Stage = gathering | running | ended

pub data Tale {
  // This is only ever what the host typed. titles.stet says what the tale is called.
  title: Title?,

  host_id: Text,

  // This is in the invitation link, and only the host is shown it.
  code: Text,

  stage: Stage = :gathering,

  // When the stage began, or while it's running, when the bones last changed hands.
  since: Moment = Moment.epoch(),

  // The friends who have written, in the order that they did.
  retellers: List<Text> = [],

  // The friends who haven't written, in the order of play.
  waiting: List<Text> = [],

  // Those whom the host has removed since the link was made.
  barred: List<Text> = [],

  limit: TimeLimit = :unlimited,

  // When the bones last changed hands or the limit was changed, whichever is later.
  clock_started: Moment = Moment.epoch(),
  is_reminded: Bool = false,  // on this clock

  // A friend is here once for each turn that they've missed, even if they've left since.
  misses: List<Text> = [],

  // The friends who ran out of time. They're out of the line, but read the ending.
  readers: List<Text> = [],
}
  // Nobody is in it twice, so nobody can have two turns.
  where lists.are_distinct([host_id] + retellers + waiting + readers)
    // The relay is never stuck with nobody to write.
    and (stage is not :running or not waiting.is_empty())
    // Nor can the opening be rewritten under a version that retells it.
    and (stage is not :gathering or retellers.is_empty())
    // It's a second miss that makes a reader.
    and waiting.all(id => misses.count(it => it == id) < 2)
    and readers.all(id => misses.count(it => it == id) >= 2)

pub fn Tale.people(self) -> List<Text> { [@host_id] + @retellers + @waiting + @readers }

pub fn Tale.misses_by(self, friend_id: Str) -> Int { @misses.count(id => id == friend_id) }

// The `where` above and the claims below say this for themselves, so they'd notice a slip here.
const misses_to_be_a_reader = 2

fn is_out_of_chances(misses: [Text], friend_id: Str) -> Bool {
  misses.count(id => id == friend_id) >= misses_to_be_a_reader
}

// Those who have written a version, in the order that they did.
pub fn Tale.writers(self) -> List<Text> { [@host_id] + @retellers }

pub fn Tale.latest_writer(self) -> Text {
  claim @writers().last() == result

  @retellers.last() else @host_id
}

// Whose turn it is.
pub fn Tale.holder(self) -> Text? {
  // The rules and the code both call this, so only these claims would notice a mistake in it.
  claim (result is not none) == (@stage is :running)
  claim if result is some(id) {
    id == @waiting[0] and id != @host_id and not @retellers.has(id)
  }

  if @stage is :running { @waiting.first() } else { none }
}

// ## Joining and leaving

// Returns why someone who has the link can't join, or none if they can.
pub fn Tale.join_refusal(self, person_id: Str) -> Str? {
  if @stage is :ended { return "This relay has already ended." }
  if @barred.has(person_id) { return "The host has taken you out of this tale." }
  if @retellers.size + @waiting.size + @readers.size >= max_friends { return "This tale is full." }
  none
}

// Returns the tale with them at the end of its line, or among its readers if they left as one.
// Joining twice changes nothing.
pub fn Tale.joined_by(self, person_id: Str) -> Tale {
  spec is_new = not @people().has(person_id)
  spec has_room = @retellers.size + @waiting.size + @readers.size < max_friends
  claim fails == (is_new and (@stage is :ended or @barred.has(person_id) or not has_room))
  claim if succeeds {
    is_reader = @misses_by(person_id) >= 2
    result.waiting == (if is_new and not is_reader { @waiting + [person_id] } else { @waiting })
      and result.readers == if is_new and is_reader { @readers + [person_id] } else { @readers }
  }

  if @people().has(person_id) { return self }
  if @join_refusal(person_id) is some(reason) { fail calls.invalid(reason) }
  if is_out_of_chances(@misses, person_id) {
    return Tale { ..self, readers: @readers + [person_id] }
  }

  Tale { ..self, waiting: @waiting + [person_id] }
}

pub fn Tale.left_by(self, friend_id: Str) -> Tale {
  claim succeeds == (@stage is not :ended and (@waiting.has(friend_id) or @readers.has(friend_id)))
  claim if succeeds { result.waiting == without(@waiting, friend_id) }
  claim if succeeds { result.readers == without(@readers, friend_id) }

  // Leaving reveals nothing while someone else has a turn to take.
  claim if succeeds and @waiting.any(id => id != friend_id) { result.stage == @stage }

  @check_has_not_ended()
  if @readers.has(friend_id) {
    return Tale { ..self, readers: without(@readers, friend_id) }
  }

  if not @waiting.has(friend_id) {
    fail calls.invalid("Only someone who is in line can leave it.")
  }

  @out_of_line(friend_id)
}

fn Tale.out_of_line(self, friend_id: Str) -> Tale {
  waiting = without(@waiting, friend_id)
  if not waiting.is_empty() { return Tale { ..self, waiting } }

  // There's no turn left to wait for.
  Tale { ..self, waiting, stage: if @retellers.is_empty() { :gathering } else { :ended } }
}

pub fn Tale.with_removed(self, friend_id: Str) -> Tale {
  if not @waiting.has(friend_id) and not @readers.has(friend_id) { fail line_has_changed() }
  Tale { ..@left_by(friend_id), barred: @barred + [friend_id] }
}

// ## The order of play

pub fn Tale.with_moved(self, friend_id: Str, before: Text?) -> Tale {
  // Nobody loses the bones, and the rest stay in their order.
  claim if succeeds { result.holder() == @holder() }
  claim if succeeds {
    without(result.waiting, friend_id) == without(@waiting, friend_id)
  }

  claim if succeeds {
    result.waiting.find(friend_id) is some(at) and result.waiting.get(at + 1) == before
  }

  @check_has_not_ended()

  // A slip of the host's hand mustn't take the bones from someone who is writing.
  is_in_the_way = @holder() is some(holder) and (holder == friend_id or holder == before)
  if is_in_the_way or not @waiting.has(friend_id) { fail line_has_changed() }
  var waiting = without(@waiting, friend_id)
  at = if before is some(id) { waiting.find(id) else fail line_has_changed() } else { waiting.size }
  waiting.insert(at, friend_id)
  Tale { ..self, waiting }
}

// Sends the friend who has the bones to the end of the line.
pub fn Tale.with_put_off(self, friend_id: Str) -> Tale {
  claim succeeds == (@holder() == friend_id and @waiting.size > 1)
  claim if succeeds { result.waiting == @waiting[1..] + [@waiting[0]] }
  claim if succeeds {
    every id in @waiting { result.waiting.has(id) }
  }

  if @holder() != friend_id { fail line_has_changed() }
  if @waiting.size == 1 {
    fail calls.invalid("There's nobody else to hand the bones to.")
  }

  Tale { ..self, waiting: without(@waiting, friend_id) + [friend_id] }
}

pub fn Tale.with_put_back(self, reader_id: Str) -> Tale {
  claim succeeds == (@stage is not :ended and @readers.has(reader_id))
  claim if succeeds {
    result.waiting == @waiting + [reader_id] and result.misses_by(reader_id) == 0
  }

  @check_has_not_ended()
  if not @readers.has(reader_id) { fail line_has_changed() }
  Tale {
    ..self,
    waiting: @waiting + [reader_id],
    readers: without(@readers, reader_id),
    misses: without(@misses, reader_id),
  }
}

// ## The relay

pub fn Tale.bone_count(self) -> Int { 3 + @retellers.size }

pub fn Tale.check_has_not_ended(self) {
  if @stage is :ended { fail calls.invalid("This relay has ended.") }
}

pub fn Tale.check_is_gathering(self) {
  if @stage is not :gathering { fail calls.invalid("The relay has already started.") }
}

pub fn Tale.started(self) -> Tale {
  @check_is_gathering()
  if @waiting.is_empty() { fail calls.invalid("At least one friend has to join first.") }
  Tale { ..self, stage: :running }
}

// The tale once the friend who has the bones has handed in their version.
pub fn Tale.after_turn(self) -> Tale {
  require @stage is :running
  claim (result.stage is :ended) == (@waiting.size == 1)
  claim result.stage is not :gathering
  claim result.retellers == @retellers + [@waiting[0]] and result.waiting == @waiting[1..]

  writer_id = @waiting[0]
  waiting = without(@waiting, writer_id)
  stage: Stage = if waiting.is_empty() { :ended } else { :running }
  Tale { ..self, stage, retellers: @retellers + [writer_id], waiting }
}

// Those who are still in line stay in the tale, so that they can read it.
pub fn Tale.ended_early(self) -> Tale {
  @check_has_not_ended()
  if @retellers.is_empty() { fail calls.invalid("Nobody has retold it yet.") }
  Tale { ..self, stage: :ended }
}

// ## The clock

// When this turn runs out, or none if no clock is running.
pub fn Tale.deadline(self) -> Moment? {
  // The rules and the code both call this, so only this claim would notice a mistake in it.
  claim result == match (@stage, @limit) {
    (:running, :ten_minutes) => some(@clock_started + 10m)
    (:running, :one_hour) => some(@clock_started + 1h)
    (:running, :one_day) => some(@clock_started + 24h)
    (:running, :three_days) => some(@clock_started + 72h)
    else => none
  }

  if @stage is :running { @clock_started + try @limit.length } else { none }
}

// When this clock's reminder is due, or none if it has no more to give.
pub fn Tale.reminder_time(self) -> Moment? {
  claim (result is not none)
    == (@stage is :running and not @is_reminded and @limit is :one_hour | :one_day | :three_days)
  claim if result is some(time)
      and @deadline() is some(deadline)
      and @limit.length is some(length) {
    time == deadline - length / 4
  }

  length = try @limit.length
  if @is_reminded or length < 1h { return none }
  (try @deadline()) - length / 4
}

// When the clock next needs attention.
pub fn Tale.alarm(self) -> Moment? {
  claim if @deadline() is some(deadline) {
    result is some(time) and time <= deadline
  } else {
    result is none
  }

  if @reminder_time() is some(time) { time } else { @deadline() }
}

pub fn Tale.is_overdue(self, now: Moment) -> Bool {
  @deadline() is some(deadline) and now >= deadline
}

// A turn is missed at its deadline, but that's saved a moment later, or once the server is back.
// This keeps anything else from settling the turn meanwhile.
pub fn Tale.check_is_in_time(self, now: Moment) {
  if @is_overdue(now) { fail calls.invalid("This turn has just run out of time.") }
}

pub fn Tale.with_limit(self, limit: TimeLimit, now: Moment) -> Tale {
  @check_has_not_ended()
  if limit == @limit { return self }
  @check_is_in_time(now)
  Tale { ..self, limit }.with_fresh_clock(now)
}

pub fn Tale.with_fresh_clock(self, now: Moment) -> Tale {
  Tale { ..self, clock_started: now, is_reminded: false }
}

// The tale once the friend who has the bones has run out of time.
pub fn Tale.after_miss(self) -> Tale {
  require @stage is :running

  // It uses up a clock, and keeps everyone in the tale.
  claim result.clocks_left() == @clocks_left() - 1
  claim every id: Text { result.people().has(id) == @people().has(id) }

  // It only reveals the versions if nobody is left to write, and someone has.
  spec is_last = @waiting.size == 1 and @misses.has(@waiting[0])
  claim result.stage
    == if not is_last {
      Stage.running
    } else if @retellers.is_empty() {
      Stage.gathering
    } else {
      Stage.ended
    }

  friend_id = @waiting[0]
  misses = @misses + [friend_id]

  // The others keep their places, and as many clocks as they had.
  prove without(@waiting, friend_id) == @waiting[1..] and @waiting == [friend_id] + @waiting[1..]
  proof count_same(@waiting[1..], id => not @misses.has(id), id => not misses.has(id))
  proof count_join(@waiting[1..], [friend_id], id => not misses.has(id))
  if is_out_of_chances(misses, friend_id) {
    Tale { ..@out_of_line(friend_id), misses, readers: @readers + [friend_id] }
  } else {
    Tale { ..self, misses, waiting: without(@waiting, friend_id) + [friend_id] }
  }
}

// How many more deadlines can pass, if nobody does anything, before the relay stops.
pub spec fn Tale.clocks_left(self) -> Int {
  claim @waiting.size <= result <= 2 * @waiting.size

  @waiting.size + @waiting.count(id => not @misses.has(id))
}

pub fn without(ids: [Text], unwanted: Str) -> List<Text> {
  // The rules call this too, to say that the others stay in line and in order.
  claim not result.has(unwanted)
  claim if not ids.has(unwanted) { result == ids }
  claim every at in 0..ids.size {
    (ahead, behind) = (ids[..at], ids[at + 1..])
    if ids[at] == unwanted and not ahead.has(unwanted) and not behind.has(unwanted) {
      result == ahead + behind
    }
  }

  ids.filter(id => id != unwanted)
}

fn line_has_changed() -> calls.CallError {
  calls.invalid("The line has changed. Have another look at it.")
}
