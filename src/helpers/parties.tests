// Setting up a tale and playing it, by calls to the server.
import calls { ExportCall, Seen }
import server/scenarios { TestClient }
import ../../share/time_limits { TimeLimit }
import ../../share/writing { Sentence }
import ../clocks
import ../endings
import ../invitations
import ../openings { Opening }
import ../tales
import ../turns
import ./people { joined }
import ./times { on_the_clock }

// Its sentences are short enough to follow by eye.
pub const opening = Opening { title: "The Well", first: "Owl.", second: "Bell.", third: "Key." }

// Returns the id of a new tale.
pub fn begin(host: TestClient, opens_with: Opening = opening) -> Text {
  host.send(Server.openings.create(opens_with))
}

pub fn code_of(host: TestClient, id: Text) -> Text {
  host.send(Server.tales.one(id)).code else panic("the host is shown the code")
}

// The friend joins by the link that the host has now.
pub fn invite(host: TestClient, id: Text, friend: TestClient) {
  _ = friend.send(Server.invitations.accept(code_of(host, id)))
}

// Returns the id of a new tale, with the friends in line.
pub fn gather(host: TestClient, friends: [TestClient], opens_with: Opening = opening) -> Text {
  id = begin(host, opens_with: opens_with)
  for friend in friends { invite(host, id, friend) }
  id
}

// Returns the id of a new tale, in which it's the first friend's turn.
pub fn start_relay(host: TestClient, friends: [TestClient], opens_with: Opening = opening) -> Text {
  id = gather(host, friends, opens_with: opens_with)
  host.send(Server.turns.start(id))
  id
}

// The call that ends a relay, from a host's screen that's up to date.
pub fn early_end(host: TestClient, id: Text) -> ExportCall<()> {
  Server.endings.end_early(id, Seen.of(host.send(Server.tales.one(id)).bone_count))
}

// The names of those who are still to write, in order, with a star by the one whose turn it is.
pub fn line_of(member: TestClient, id: Text) -> List<Text> {
  tale = member.send(Server.tales.one(id))
  rest = tale.waiting.map(player => player.name)
  if tale.holder is some(holder) { ["{holder.name}*"] + rest } else { rest }
}

// Ann's tale, with her three friends in line.
pub data Party { id: Text, ann: TestClient, bo: TestClient, cy: TestClient, di: TestClient }

pub fn Party.address(self) -> Text { "/tales/{@id}" }
pub fn Party.link(self) -> Text { "/join/{code_of(@ann, @id)}" }
pub fn Party.invite(self, friend: TestClient) { invite(@ann, @id, friend) }
pub fn Party.end_early(self) { @ann.send(early_end(@ann, @id)) }

const names: [Str] = ["ann", "bo", "cy", "di"]

pub fn gathered(opens_with: Opening = opening, shown_as: [Str] = names) -> Party {
  [ann, bo, cy, di] =
    List.filled_by(4, at => joined(names[at], shown_as: shown_as[at])) else panic("there are four")
  Party { id: gather(ann, [bo, cy, di], opens_with: opens_with), ann, bo, cy, di }
}

// The same, once it's Bo's turn.
pub fn started() -> Party {
  party = gathered()
  party.ann.send(Server.turns.start(party.id))
  party
}

// The same with a time limit.
pub fn timed(limit: TimeLimit = :one_hour) -> Party {
  party = gathered()
  party.ann.send(Server.clocks.set_limit(party.id, limit))
  party.ann.send(Server.turns.start(party.id))
  party
}

// When this turn runs out, or "never".
pub fn deadline_of(party: Party) -> Text {
  party.ann.send(Server.tales.one(party.id)).deadline.map(on_the_clock) else "never"
}

// How many turns Bo, Cy and Di have each missed.
pub fn misses_of(party: Party) -> List<Int> {
  [copy party.bo, copy party.cy, copy party.di].map(friend => {
    friend.send(Server.tales.one(party.id)).my_misses
  })
}

pub fn readers_of(party: Party) -> List<Text> {
  party.ann.send(Server.tales.one(party.id)).readers.map(player => player.name)
}

// Hands in a version that's written as "Bell. *Crow. Owl. Key.", with a star on the new sentence.
pub fn retell(writer: TestClient, id: Text, version: Str) { writer.send(retelling(id, version)) }

pub fn retelling(id: Text, version: Str) -> ExportCall<()> {
  var order = version.words().list().map(word => Sentence.of(word) else panic("it's short"))
  place = order.find_where(word => word.starts_with("*")) else panic("one has a star")
  sentence = Sentence.of(order.remove(place)[1..]) else panic("it's short")
  Server.turns.retell(id, order, place, sentence)
}

// The account id of a friend who hasn't written.
pub fn id_of(party: Party, name: Str) -> Text {
  tale = party.ann.send(Server.tales.one(party.id))
  if tale.holder is some(holder) and holder.name == name { return holder.id }
  (tale.waiting + tale.readers).first_where(player => player.name == name)?.id
    else panic("they aren't in the tale")
}

pub fn heap_for(member: TestClient, id: Text) -> List<Text> {
  member.send(Server.tales.one(id)).heap
}
