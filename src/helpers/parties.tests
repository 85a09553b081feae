// What the scenes share: one tale, whose sentences are short enough to follow by eye.
import calls
import server/scenarios { TestClient, checkpoint, wait }
import ../../share/time_limits { TimeLimit }
import ../../share/writing { Sentence }
import ../clocks
import ../invitations
import ../openings { Opening }
import ../tales
import ../turns
import ./people { joined }

pub const opening = Opening { title: "The Well", first: "Owl.", second: "Bell.", third: "Key." }

// Returns the id of a new tale.
pub fn begin(host: TestClient) -> Text { host.send(Server.openings.create(opening)) }

pub fn code_of(host: TestClient, id: Text) -> Text {
  host.send(Server.tales.one(id)).code else panic("the host is shown the code")
}

// The names of those who are still to write, in order, with a star by the one whose turn it is.
pub fn line_of(member: TestClient, id: Text) -> List<Text> {
  tale = member.send(Server.tales.one(id))
  rest = tale.waiting.map(player => player.name)
  if tale.holder is some(holder) { ["{holder.name}*"] + rest } else { rest }
}

// Ann's tale, with her three friends in line.
pub data Party { id: Text, ann: TestClient, bo: TestClient, cy: TestClient, di: TestClient }

pub fn Party.address(self) -> Text { "/tales/{@id}" }

pub fn gathered() -> Party {
  (ann, bo, cy, di) = (joined("ann"), joined("bo"), joined("cy"), joined("di"))
  id = begin(ann)
  for friend in [copy bo, copy cy, copy di] {
    _ = friend.send(Server.invitations.accept(code_of(ann, id)))
  }

  Party { id, ann, bo, cy, di }
}

// The same, once it's Bo's turn.
pub fn started() -> Party {
  party = gathered()
  party.ann.send(Server.turns.start(party.id))
  party
}

// The same with a time limit. A scene begins just after 09:00.
pub fn timed(limit: TimeLimit = :one_hour) -> Party {
  party = gathered()
  party.ann.send(Server.clocks.set_limit(party.id, limit))
  party.ann.send(Server.turns.start(party.id))
  party
}

// The hour and the minute, as in "09:45".
pub fn on_the_clock(time: Moment) -> Text { "{time}"[11..16] }

// When this turn runs out, or "never".
pub fn deadline_of(party: Party) -> Text {
  party.ann.send(Server.tales.one(party.id)).deadline.map(on_the_clock) else "never"
}

// How many turns Bo, Cy and Di have each missed.
pub fn misses_of(party: Party) -> List<Int> {
  [copy party.bo, copy party.cy, copy party.di].map(friend => {
    friend.send(Server.tales.one(party.id)).my_misses
  })
}

pub fn readers_of(party: Party) -> List<Text> {
  party.ann.send(Server.tales.one(party.id)).readers.map(player => player.name)
}

// Waits until half a minute past this time today, so that what was due then is done.
pub fn wait_until(hour: Int, minute: Int = 0) {
  now = Moment.from_ms(checkpoint().at)
  time = now.round_down(24h) + 1h * hour + 1m * minute + 30s - now

  // A long wait moves the clock in jumps, and each miss would be late by part of one.
  wait(time, jumps: 1 + time.ms() / 5_000)
}

// Hands in a version that's written as "Bell. *Crow. Owl. Key.", with a star on the new sentence.
pub fn retell(writer: TestClient, id: Text, version: Str) { writer.send(retelling(id, version)) }

pub fn retelling(id: Text, version: Str) -> calls.ExportCall<()> {
  var order = version.words().list().map(word => Sentence.of(word) else panic("it's short"))
  place = order.find_where(word => word.starts_with("*")) else panic("one has a star")
  sentence = Sentence.of(order.remove(place)[1..]) else panic("it's short")
  Server.turns.retell(id, order, place, sentence)
}

// The account id of a friend who hasn't written.
pub fn id_of(party: Party, name: Str) -> Text {
  tale = party.ann.send(Server.tales.one(party.id))
  if tale.holder is some(holder) and holder.name == name { return holder.id }
  (tale.waiting + tale.readers).first_where(player => player.name == name)?.id
    else panic("they aren't in the tale")
}

pub fn heap_for(member: TestClient, id: Text) -> List<Text> {
  member.send(Server.tales.one(id)).heap
}
