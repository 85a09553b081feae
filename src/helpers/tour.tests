// Every screen and every question, for the tests that have to hold on all of them. Add a new one
// here.
import test_tabs { BrowserTab, css }
import server/scenarios { anonymous, wait }
import ../clocks
import ../line
import ../tales
import ../turns
import ./parties { Party, heap_for, opening, retell }
import ./times { miss_turns }

// Plays a party's tale from gathering to its end, with Bo and Cy each adding a one-word sentence.
// Returns the places where `is_wrong` was true.
pub fn tour(
  party: Party,
  bos_sentence: Str,
  cys_sentence: Str,
  is_wrong: fn(BrowserTab) -> Bool,
) -> List<Text> {
  (id, tale, link) = (party.id, party.address(), party.link())
  (host, writer) = (party.ann.open_tab("/"), party.bo.open_tab("/"))
  visitor = anonymous().open_tab("/")
  screens: List<Text> = ["/", tale]

  doorways: List<Text> = ["/", link, "/example", "/forgot-password", "/reset", "/password-set"]
  var found = look("visiting", visitor, doorways, [], is_wrong)
  found += look("settling in", host, ["/new", "/account", "{tale}/opening", link], [], is_wrong)
  found += look("gathering", host, screens, [:replace_link, :delete], is_wrong)
  found += look("waiting", writer, screens, [:leave], is_wrong)

  // All three run out of time, and are put back.
  party.ann.send(Server.clocks.set_limit(id, :ten_minutes))
  party.ann.send(Server.turns.start(id))
  miss_turns(6)
  found += look("stalled", host, screens, [:remove_reader], is_wrong)
  found += look("reading", writer, screens, [:leave], is_wrong)
  readers = party.ann.send(Server.tales.one(id)).readers
  expect readers.size == 3
  for reader in readers { party.ann.send(Server.line.put_back(id, reader.id)) }

  party.ann.send(Server.turns.start(id))
  found += look("watching", host, screens, [:put_off, :remove_holder], is_wrong)
  found += look("beginning", writer, screens, [:put_off, :leave], is_wrong)
  writer.type("Your sentence", bos_sentence)
  found += look("writing", writer, screens, [:hand_in], is_wrong)
  retell(party.bo, id, "*{bos_sentence} {heap_for(party.bo, id).join(" ")}")
  found += look("written", writer, screens, [], is_wrong)

  // The same order twice makes a strongest joint, and Cy takes Bo's sentence to the toe.
  order = party.bo.send(Server.tales.one(id)).my_version
  retell(party.cy, id, "*{cys_sentence} {order[1..].join(" ")} {order[0]}")
  found += look("ending", host, screens, [:end_early], is_wrong)

  // Di never gets a turn.
  party.end_early()
  exhibits = ["skeleton", "versions", "wanderings", "joints"].map(it => "{tale}?show={it}")
  for tab in [host, writer] { found += look("ended", tab, ["/"] + exhibits, [], is_wrong) }
  found
}

type Question =
  | replace_link
  | delete
  | end_early
  | put_off
  | remove_holder
  | remove_reader
  | leave
  | hand_in

// What to press on a tale's screen to be asked it.
fn buttons_for(question: Question) -> List<Text> {
  match question {
    :replace_link => ["Make a new link"]
    :delete => ["Host's options", "Delete this tale"]
    :end_early => ["Host's options", "End the relay now"]
    :put_off => [css(".wraps")]
    :remove_holder => [css(".holder button")]
    :remove_reader => [css(".readers li:first-child .icon")]
    :leave => ["Leave this tale"]
    :hand_in => ["Hand in my version"]
  }
}

// Visits each path, and then asks each question on the last.
fn look(
  stage: Str,
  tab: BrowserTab,
  paths: [Text],
  questions: [Question],
  is_wrong: fn(BrowserTab) -> Bool,
) -> List<Text> {
  var found = List<Text>()
  for path in paths {
    tab.visit(path)
    if is_wrong(tab) { found.push("{stage}: {path}") }
  }

  for question in questions {
    for button in buttons_for(question) { tab.click(button) }
    if is_wrong(tab) { found.push("{stage}: {question.name}") }
    tab.click("Cancel")
    wait(1s)
  }

  found
}
