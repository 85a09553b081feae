// What the scenes share: one tale, whose sentences are short enough to follow by eye.
import server/scenarios { TestClient }
import ./openings { Opening }
import ./tales

pub const opening = Opening { title: "The Well", first: "Owl.", second: "Bell.", third: "Key." }

// Returns the id of a new tale.
pub fn begin(host: TestClient) -> Text { host.send(Server.openings.create(opening)) }

pub fn code_of(host: TestClient, id: Text) -> Text {
  host.send(Server.tales.one(id)).code else panic("the host is shown the code")
}

// The names of those who are still to write, in order.
pub fn line_of(member: TestClient, id: Text) -> List<Text> {
  member.send(Server.tales.one(id)).waiting.map(player => player.name)
}
