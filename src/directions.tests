// Text that runs from right to left, beside other people's and the app's own.
import test_tabs { BrowserTab, css }
import unicode
import server/scenarios { checkpoint, wait }
import ../share/directions { isolated }
import ./helpers/characters { direction_characters, marks }
import ./helpers/early_release
import ./helpers/mailbox { mailed }
import ./helpers/parties { begin, gathered, heap_for, start_relay, started }
import ./helpers/people { joined }
import ./helpers/tour { tour }
import ./helpers/writers { hand_in, move_to_head }
import ./main { play }
import ./openings { Opening }
import ./tales
import ./turns

const dana = "דנה"
const owl = "הינשוף צעק."
const bell = "הפעמון צלצל."
const goat = "העז באה."

// An element that's split reaches round whatever has come between its pieces.
fn width_of(tab: BrowserTab, selector: Str) -> F64 { tab.bounding_box(css(selector)).width.round() }

test "a host's name doesn't split the time on their card" with scenarios, test_tabs {
  play(() => {
    hosts = [joined("dana", shown_as: dana), joined("ann")]
    for host in hosts { _ = begin(host) }
    wait(2m + 10s)
    tabs = hosts.map(host => host.open_tab("/"))
    expect tabs[0].texts(css("time")) == ["2 minutes ago"]
    expect width_of(tabs[0], "time") == width_of(tabs[1], "time")
  })
}

test "a sentence doesn't split the one after it" with scenarios, test_tabs {
  play(() => {
    (ann, bo) = (joined("ann"), joined("bo"))
    widths = [
      Opening { title: "", first: owl, second: bell, third: goat },
      Opening { title: "", first: "Owl.", second: "Bell.", third: "Key." },
    ].map(written => {
      tab = bo.open_tab("/tales/{start_relay(ann, [bo], opens_with: written)}")
      tab.type("Your sentence", "3 goats came.")
      width_of(tab, ".read-through mark")
    })

    expect widths[0] == widths[1]
  })
}

fn middle_of(box: test_tabs.BoundingBox) -> F64 { box.y + box.height / 2.0 }

// The sentences of the version in `selector`, from left to right. Each has to be on the one line.
fn from_the_left(tab: BrowserTab, selector: Str) -> List<Text> {
  (texts, boxes) = (tab.texts(css("{selector} bdi")), tab.bounding_boxes(css("{selector} bdi")))
  var places = List.filled_by(texts.size, at => at)
  for at in places {
    expect (middle_of(boxes[at]) - middle_of(boxes[0])).abs() < 2.0
    expect places.all(other => other == at or not boxes[at].overlaps(boxes[other]))
  }

  places.sort_by(at => boxes[at].x.to_int_clamped(0, 10_000))
  places.map(at => texts[at].replace("\u{2068}", "").replace("\u{2069}", ""))
}

test "a version runs the way that most of its sentences do, and each stays whole"
    with scenarios, test_tabs {
  (goats, rang) = ("3 goats came.", "The bell rang.")
  (first, second, third, expected): (Text, Text, Text, List<Text>) = each(
    (owl, goats, rang, [owl, goats, rang]),
    (owl, bell, goats, [goats, bell, owl]),
    (owl, bell, goat, [goat, bell, owl]),
  )
  play(() => {
    (host, bo) = (joined("dana", shown_as: dana), joined("bo"))
    id = start_relay(host, [bo], opens_with: Opening { title: "", first, second, third })
    (tab, writer) = (host.open_tab("/tales/{id}"), bo.open_tab("/tales/{id}"))
    expect from_the_left(tab, ".own-version") == expected

    heap = heap_for(bo, id)
    expect from_the_left(writer, ".read-through")
      == if expected[0] == first { heap } else { heap.reversed() }

    bo.send(Server.turns.retell(id, [first, second, third], 3, "Crow."))
    tab.visit("/tales/{id}?show=versions")
    expect from_the_left(tab, ".version:first-child") == expected
  })
}

test "a sentence that runs against its version isn't broken over two lines"
    with scenarios, test_tabs {
  (first, second, third) = each((owl, bell, "3 goats came."), ("The owl cried.", "It rang.", bell))
  play(() => {
    ann = joined("ann")
    id = begin(ann, opens_with: Opening { title: "", first, second, third })
    tab = ann.open_tab("/tales/{id}")
    whole = width_of(tab, ".own-version bdi:last-of-type")
    for screen_width in 300..=420 by 20 {
      tab.resize(screen_width, 800)
      expect width_of(tab, ".own-version bdi:last-of-type") == whole
    }
  })
}

test "a sentence that the first release saved doesn't turn the others backward"
    with scenarios, test_tabs {
  play(() => {
    (party, hello) = (started(), "Hello \u{202e}there.")
    early_release.take_turn(hello)
    expected: List<Text> = ["Hello there.", "Owl.", "Bell.", "Key.", "The goat came home."]

    tab = party.cy.open_tab(party.address())
    tab.type("Your sentence", "The goat came home.")
    for bone in ["Key.", "Bell.", "Owl.", hello] { move_to_head(tab, bone) }
    read_through = from_the_left(tab, ".read-through")
    hand_in(tab)
    own_version = from_the_left(tab, ".own-version")

    party.end_early()
    tab.visit("{party.address()}?show=versions")
    tab.click("Download every version")
    expect tab.downloads()[0].text().lines().last() == expected.join(" ")
    for shown in [read_through, own_version, from_the_left(tab, ".version:last-child")] {
      expect shown == expected
    }

    // What was saved is as it was.
    tellings = party.cy.send(Server.tales.one(party.id)).tellings
    expect tellings[1].sentences[3] == hello and tellings[2].sentences[0] == hello
  })
}

// ## Any text, anywhere
// By Unicode's rules, what's between U+2068 and U+2069 is laid out by itself, and the rest of the
// paragraph treats it as one neutral character.

fn is_right_to_left(c: Char) -> Bool {
  unicode.script(c) is :hebrew | :arabic | :adlam or c == '\u{200f}'
}

// These begin or end a run of text in one direction, so they can reach even out of an isolate.
fn begins_or_ends_a_run(c: Char) -> Bool {
  direction_characters().has(c) and not marks.contains("{c}")
}

const paragraph_ends = "\n\r\u{1c}\u{1d}\u{1e}\u{85}\u{2029}"

// The characters that could move their neighbors.
fn loose_characters(text: Str) -> List<Char> {
  var loose = List<Char>(), is_isolated = false
  for c in text.chars {
    if c is ' '..='~' { continue }
    is_loose = if is_isolated { paragraph_ends.contains("{c}") } else { is_right_to_left(c) }
    if c == (if is_isolated { '\u{2069}' } else { '\u{2068}' }) {
      is_isolated = not is_isolated
    } else if is_loose or begins_or_ends_a_run(c) {
      loose.push(c)
    }
  }

  if is_isolated { loose.push('\u{2068}') }
  loose
}

test "whatever was saved, it can't reach past its own end" (picks: List<u8>) {
  characters = direction_characters() + "{paragraph_ends} a3.אع٣".chars.list()
  saved = picks.map(pick => "{characters[Int(pick) % characters.size]}").join("")
  shown = isolated(saved)
  expect loose_characters(shown) == []
  expect shown.chars.list().filter(unicode.is_letter)
    == saved.chars.list().filter(unicode.is_letter)
}

fn has_loose_text(tab: BrowserTab) -> Bool {
  shown = tab.texts(css("body")) + tab.texts(css("dialog")) + [tab.title()]
  shown.any(text => not loose_characters(text).is_empty())
}

test "on no screen can a name, a title or a sentence move what's around it"
    with scenarios, test_tabs {
  set_time_limit(3m)

  // Only an early release could have saved the last three.
  odd = each(
    "דנה",
    "ليلى",
    "٣",
    "\u{200f}",
    "\u{1e900}",
    "\u{202e}",
    "\u{2067}",
    "א\u{2069}\u{202b}",
  )
  play(() => {
    party = gathered(
      opens_with: Opening { title: "Well§", first: "Owl§.", second: "Bell§.", third: "Key§." },
      shown_as: ["ann§", "bo§", "cy§", "di§"],
    )

    early_release.fill_in(odd)
    since = checkpoint()
    expect tour(party, "Crow{odd}.", "Fog{odd}.", has_loose_text) == []

    // The download and the mail have no isolates, so they mustn't begin a run at all.
    tab = party.bo.open_tab("{party.address()}?show=versions")
    tab.click("Download every version")
    wait(3m)
    expect mailed(since).count(line => line.contains("The skeleton is ready")) == 3
    for text in mailed(since) + [tab.downloads()[0].text()] {
      expect text.contains("Well") and not text.chars.any(begins_or_ends_a_run)
    }
  })
}
