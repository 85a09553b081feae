// What the scenes share: one tale, whose sentences are short enough to follow by eye.
import server/scenarios { TestClient }
import ./openings { Opening }

pub const opening = Opening { title: "The Well", first: "Owl.", second: "Bell.", third: "Key." }

// Returns the id of a new tale.
pub fn begin(host: TestClient) -> Text { host.send(Server.openings.create(opening)) }
