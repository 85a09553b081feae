// Text that runs from right to left, beside other people's and the app's own.
import calls { Seen }
import test_tabs { BrowserTab, css }
import unicode
import server/scenarios { TestClient, anonymous, wait }
import ./account { joined }
import ./early_release
import ./endings
import ./helpers { code_of, heap_for, retell, started }
import ./invitations
import ./main { play }
import ./openings { Opening }
import ./turns
import ./workbench { hand_in, move_to_head }
import ./tales

const dana = "דנה"
const owl = "הינשוף צעק."
const bell = "הפעמון צלצל."
const goat = "העז באה."

// Returns the id of a tale in which it's the friend's turn.
fn begin_relay(host: TestClient, friend: TestClient, opening: Opening) -> Text {
  id = host.send(Server.openings.create(opening))
  _ = friend.send(Server.invitations.accept(code_of(host, id)))
  host.send(Server.turns.start(id))
  id
}

// An element that's split reaches round whatever has come between its pieces.
fn width_of(tab: BrowserTab, selector: Str) -> F64 { tab.bounding_box(css(selector)).width.round() }

test "a host's name doesn't split the time on their card" with scenarios, test_tabs {
  play(() => {
    hosts = [joined("dana", shown_as: dana), joined("ann")]
    for host in hosts { _ = helpers.begin(host) }
    wait(2m + 10s)
    tabs = hosts.map(host => host.open_tab("/"))
    expect tabs[0].texts(css("time")) == ["2 minutes ago"]
    expect width_of(tabs[0], "time") == width_of(tabs[1], "time")
  })
}

test "a sentence doesn't split the one after it" with scenarios, test_tabs {
  play(() => {
    (ann, bo) = (joined("ann"), joined("bo"))
    widths = [
      Opening { title: "", first: owl, second: bell, third: goat },
      Opening { title: "", first: "Owl.", second: "Bell.", third: "Key." },
    ].map(opening => {
      tab = bo.open_tab("/tales/{begin_relay(ann, bo, opening)}")
      tab.type("Your sentence", "3 goats came.")
      width_of(tab, ".read-through mark")
    })

    expect widths[0] == widths[1]
  })
}

// The sentences of the version in `selector`, from left to right. Each has to be on the one line.
fn from_the_left(tab: BrowserTab, selector: Str) -> List<Text> {
  (texts, boxes) = (tab.texts(css("{selector} bdi")), tab.bounding_boxes(css("{selector} bdi")))
  var places = List.filled_by(texts.size, at => at)
  for at in places {
    expect boxes[at].y == boxes[0].y
    expect places.all(other => other == at or not boxes[at].overlaps(boxes[other]))
  }

  places.sort_by(at => boxes[at].x.to_int_clamped(0, 10_000))
  places.map(at => texts[at].replace("\u{2068}", "").replace("\u{2069}", ""))
}

test "a version runs the way that most of its sentences do, and each stays whole"
    with scenarios, test_tabs {
  (goats, rang) = ("3 goats came.", "The bell rang.")
  (first, second, third, expected): (Text, Text, Text, List<Text>) = each(
    (owl, goats, rang, [owl, goats, rang]),
    (owl, bell, goats, [goats, bell, owl]),
    (owl, bell, goat, [goat, bell, owl]),
  )
  play(() => {
    (host, bo) = (joined("dana", shown_as: dana), joined("bo"))
    id = begin_relay(host, bo, Opening { title: "", first, second, third })
    (tab, writer) = (host.open_tab("/tales/{id}"), bo.open_tab("/tales/{id}"))
    expect from_the_left(tab, ".own-version") == expected

    heap = heap_for(bo, id)
    expect from_the_left(writer, ".read-through")
      == if expected[0] == first { heap } else { heap.reversed() }

    bo.send(Server.turns.retell(id, [first, second, third], 3, "Crow."))
    tab.visit("/tales/{id}?show=versions")
    expect from_the_left(tab, ".version:first-child") == expected
  })
}

test "a sentence that the first release saved doesn't turn the others backward"
    with scenarios, test_tabs {
  play(() => {
    (party, hello) = (started(), "Hello \u{202e}there.")
    early_release.hand_in(hello)
    expected: List<Text> = ["Hello there.", "Owl.", "Bell.", "Key.", "The goat came home."]

    tab = party.cy.open_tab(party.address())
    tab.type("Your sentence", "The goat came home.")
    for bone in ["Key.", "Bell.", "Owl.", hello] { move_to_head(tab, bone) }
    read_through = from_the_left(tab, ".read-through")
    hand_in(tab)
    own_version = from_the_left(tab, ".own-version")

    party.ann.send(Server.endings.end_early(party.id, Seen.of(5)))
    tab.visit("{party.address()}?show=versions")
    tab.click("Download every version")
    expect tab.downloads()[0].text().lines().last() == expected.join(" ")
    for shown in [read_through, own_version, from_the_left(tab, ".version:last-child")] {
      expect shown == expected
    }

    // What was saved is as it was.
    tellings = party.cy.send(Server.tales.one(party.id)).tellings
    expect tellings[1].sentences[3] == hello and tellings[2].sentences[0] == hello
  })
}

// ## Every screen
// By Unicode's rules, what's between U+2068 and U+2069 is laid out by itself, and the rest of the
// paragraph treats it as one neutral character.

fn can_move_text(c: Char) -> Bool {
  unicode.script(c) is :hebrew | :arabic | :adlam or c == '\u{200f}'
}

// The words that could move their neighbors.
fn loose_words(text: Str) -> List<Text> {
  var outside = "", is_isolated = false
  for c in text.chars {
    if c == (if is_isolated { '\u{2069}' } else { '\u{2068}' }) {
      is_isolated = not is_isolated
    } else if not is_isolated {
      outside.push_char(c)
    }
  }

  outside.words().list().filter(word => word.chars.any(can_move_text)).map(word => Text(word))
}

// Looks at each screen, and at the question that each button asks.
fn loose_text(tab: BrowserTab, paths: [Text], buttons: [Text] = []) -> List<Text> {
  var shown = List<Text>()
  for path in paths {
    tab.visit(path)
    shown += tab.texts(css("body")) + [tab.title()]
  }

  for button in buttons {
    tab.click(button)
    if tab.count(css("dialog")) > 0 {
      shown += tab.texts(css("dialog"))
      tab.click("Cancel")
      wait(1s)
    }
  }

  shown.flat_map(text => loose_words(text))
}

test "on no screen can a name, a title or a sentence move what's around it"
    with scenarios, test_tabs {
  set_time_limit(3m)
  odd = each("דנה", "ليلى", "٣", "\u{200f}", "\u{1e900}")
  play(() => {
    [ann, bo, cy, di] = ["ann", "bo", "cy", "di"].map(name => joined(name, shown_as: "{name}{odd}"))
      else panic("there are four")
    (first, second, third) = ("Owl{odd}.", "Bell{odd}.", "Key{odd}.")
    id = ann.send(Server.openings.create(Opening { title: "Well{odd}", first, second, third }))
    code = code_of(ann, id)
    for friend in [copy bo, copy cy, copy di] { _ = friend.send(Server.invitations.accept(code)) }

    (host, writer, visitor) = (ann.open_tab("/"), bo.open_tab("/"), anonymous().open_tab("/"))
    screens: List<Text> = ["/", "/tales/{id}"]
    var found = loose_text(visitor, ["/join/{code}"])
    found += loose_text(host, screens, buttons: ["Host's options", "Delete this tale"])
    found += loose_text(writer, screens, buttons: ["Leave this tale"])

    ann.send(Server.turns.start(id))
    found += loose_text(host, screens, buttons: [css(".wraps"), css(".holder button")])
    writer.type("Your sentence", "Crow{odd}.")
    found += loose_text(writer, screens, buttons: ["Hand in my version"])
    retell(bo, id, "*Crow{odd}. {heap_for(bo, id).join(" ")}")
    found += loose_text(writer, screens)

    // The same order twice makes a strongest joint, and Cy's sentence takes Bo's to the toe.
    order = bo.send(Server.tales.one(id)).my_version
    retell(cy, id, "*Fog{odd}. {order[1..].join(" ")} {order[0]}")
    ann.send(Server.endings.end_early(id, Seen.of(5)))
    exhibits = ["skeleton", "versions", "wanderings", "joints"]
    found += loose_text(writer, exhibits.map(exhibit => "/tales/{id}?show={exhibit}"))
    expect found == []
  })
}
