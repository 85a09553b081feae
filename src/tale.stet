// What everyone in a tale may know about it, and how its line of writers changes. Nothing here
// knows who is asking, which is access.stet's job.
import calls
import ../share/writing { Title, max_friends }
import ./bones

pub data Tale {
  title: Title,
  host_id: Text,
  code: Text,                // This is in the invitation link, and only the host is shown it.
  waiting: List<Text> = [],  // The friends who haven't written, in the order of play.
}
  // Nobody is in it twice, so nobody can have two turns.
  where bones.are_distinct([host_id] + waiting)

pub fn Tale.people(self) -> List<Text> { [@host_id] + @waiting }

// Returns why someone who has the link can't join, or none if they can.
pub fn Tale.join_refusal(self) -> Str? {
  if @waiting.size >= max_friends { return "This tale is full." }
  none
}

// Returns the tale with them at the end of its line. Joining twice changes nothing.
pub fn Tale.joined_by(self, person_id: Str) -> Tale {
  if @people().has(person_id) { return self }
  if @join_refusal() is some(reason) { fail calls.invalid(reason) }
  Tale { ..self, waiting: @waiting + [person_id] }
}
