// What everyone in a tale may know about it, and how its line of writers changes. Nothing here
// knows who is asking, which is access.stet's job.
import calls
import ../share/writing { Title, max_friends }
import ./bones

pub data Tale {
  title: Title,
  host_id: Text,

  // This is in the invitation link, and only the host is shown it.
  code: Text,

  // The friends who haven't written, in the order of play.
  waiting: List<Text> = [],

  // Those whom the host has removed since the link was made.
  barred: List<Text> = [],
}
  // Nobody is in it twice, so nobody can have two turns.
  where bones.are_distinct([host_id] + waiting)

pub fn Tale.people(self) -> List<Text> { [@host_id] + @waiting }

// ## Joining and leaving

// Returns why someone who has the link can't join, or none if they can.
pub fn Tale.join_refusal(self, person_id: Str) -> Str? {
  if @barred.has(person_id) { return "The host has taken you out of this tale." }
  if @waiting.size >= max_friends { return "This tale is full." }
  none
}

// Returns the tale with them at the end of its line. Joining twice changes nothing.
pub fn Tale.joined_by(self, person_id: Str) -> Tale {
  if @people().has(person_id) { return self }
  if @join_refusal(person_id) is some(reason) { fail calls.invalid(reason) }
  Tale { ..self, waiting: @waiting + [person_id] }
}

pub fn Tale.left_by(self, friend_id: Str) -> Tale {
  if not @waiting.has(friend_id) {
    fail calls.invalid("Only someone who is in line can leave it.")
  }

  Tale { ..self, waiting: without(@waiting, friend_id) }
}

pub fn Tale.with_removed(self, friend_id: Str) -> Tale {
  if not @waiting.has(friend_id) { fail line_has_changed() }
  Tale { ..@left_by(friend_id), barred: @barred + [friend_id] }
}

// ## The order of play

pub fn Tale.with_moved(self, friend_id: Str, before: Text?) -> Tale {
  if not @waiting.has(friend_id) { fail line_has_changed() }
  var waiting = without(@waiting, friend_id)
  at = if before is some(id) { waiting.find(id) else fail line_has_changed() } else { waiting.size }
  waiting.insert(at, friend_id)
  Tale { ..self, waiting }
}

pub fn without(ids: [Text], unwanted: Str) -> List<Text> { ids.filter(id => id != unwanted) }

fn line_has_changed() -> calls.CallError {
  calls.invalid("The line has changed. Have another look at it.")
}
