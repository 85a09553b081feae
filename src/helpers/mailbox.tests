// The mail that the server has sent.
import server/scenarios { Checkpoint, OutgoingCall, becomes_true }
import ./times { on_the_clock }

// The mail to one person, or to everyone, oldest first.
pub fn sent_mail(since: Checkpoint, to: Str? = none) -> List<OutgoingCall> {
  since.outgoing_calls(if to is some(name) { "MAIL {name.lower_ascii()}@" } else { Text("MAIL") })
}

// A line for each mail about a tale, such as "09:02 bo: It's your turn: The Well". Those of one
// minute are in the order of their names.
pub fn mailed(since: Checkpoint, to: Str? = none) -> List<Text> {
  sent_mail(since, to: to)
    .filter(sent => sent.header("subject") != "Your code to join")
    .sorted_by(sent => (sent.at / 60_000, recipient(sent)))
    .map(sent => {
      // A call's `at` counts from 09:00.
      "{on_the_clock(Moment.from_ms(sent.at) + 9h)} {recipient(sent)}: {sent.header("subject")}"
    })
}

fn recipient(sent: OutgoingCall) -> Text { sent.header("to").cut('@').0.replace("<", "") }

// The text of the newest mail to them, or "" if there's none.
pub fn last_mail(since: Checkpoint, to: Str) -> Text {
  sent_mail(since, to: to).last()?.body else ""
}

// Waits for a mail that starts with a code, or with a link that ends in one.
pub fn mailed_code(since: Checkpoint, to: Str) -> Text {
  expect becomes_true(20s, () => not last_mail(since, to).is_empty())
  line = copy last_mail(since, to).lines()[0]
  Text(line.cut('#').1 else line)
}
