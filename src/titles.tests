import calls { Edit }
import test_tabs { BrowserTab, css }
import server/scenarios { TestClient, anonymous, checkpoint, wait }
import ./clocks
import ./helpers/mailbox { mailed, sent_mail }
import ./helpers/parties { Party, code_of, gathered, opening, retell }
import ./helpers/people { joined }
import ./helpers/times { wait_until }
import ./invitations
import ./line
import ./main { play }
import ./openings { Opening }
import ./tales
import ./turns

const bell = "Nobody had rung the bell in years."

fn begin_by_form(tab: BrowserTab, title: Str, first: Str) {
  tab.visit("/new")
  if not title.is_empty() { tab.type("Title", title) }
  tab.type("First sentence", first)
  tab.type("Second sentence", "Marta found a key in her soup.")
  tab.type("Third sentence", "The goat knew more than it let on.")
  tab.click("Begin the tale")
}

fn listed(tab: BrowserTab) -> List<Text> {
  tab.visit("/")
  tab.texts(css(".tale-card h3"))
}

test "a tale without a title goes by its first sentence" with scenarios, test_tabs {
  title = each("", "   ", " ".repeat(81), "\u{ad}".repeat(81))
  play(() => {
    tab = joined("ann").open_tab("/new")
    expect tab.texts(css("#title-hint"))[0].starts_with("Optional.")
    begin_by_form(tab, title, bell)
    expect tab.texts(css("h1")) == [bell] and tab.title() == bell
    expect listed(tab) == [bell]
  })
}

test "the name follows the first sentence, unless the host gives a title"
    with scenarios, test_tabs {
  play(() => {
    tab = joined("ann").open_tab("/")
    begin_by_form(tab, "", bell)
    address = tab.address()
    for (title_found, field, typed, name) in [
      ("", "First sentence", "The well was dry.", "The well was dry."),
      ("", "Title", "The Well", "The Well"),
      ("The Well", "First sentence", "It rained.", "The Well"),
      ("The Well", "Title", "", "It rained."),

      // A title that's typed stays, even if it's just what the tale went by.
      ("", "Title", "It rained.", "It rained."),
      ("It rained.", "First sentence", "It snowed.", "It rained."),
    ] {
      tab.visit(address)
      tab.click("Edit")
      expect tab.value("Title") == title_found
      tab.type(field, typed)
      tab.click("Save")
      expect listed(tab) == [name]
    }
  })
}

test "a long first sentence is cut after a word" with scenarios, test_tabs {
  harvest = "On the last night of the harvest,"
  (first, name): (Text, Text) = each(
    ("{harvest} the whole village woke up.", "{harvest} the whole village woke up."),
    (
      "{harvest} when the whole village was asleep, the bell rang twice.",
      "{harvest} when the whole village was…",
    ),
    (
      "{harvest} when the whole village slept, the bell rang twice.",
      "{harvest} when the whole village…",
    ),
    ("x".repeat(61), "Untitled tale"),
  )
  play(() => {
    tab = joined("ann").open_tab("/")
    begin_by_form(tab, "", first)
    expect listed(tab) == [name]
  })
}

test "a cut counts characters, and has to leave something to see" {
  bones = "🦴".repeat(60)
  expect from_sentence(bones) == bones and from_sentence("{bones} x") == "{bones}…"
  expect from_sentence("{bones}🦴 x") == "Untitled tale" and from_sentence("A {bones}") == "A…"
  expect from_sentence("{each("\u{200b}", "\u{ad}", "\u{3164} \u{200e}")} {bones}")
    == "Untitled tale"
}

type WordLength = Int where 1 <= it <= 70

test "a name has as many whole words as fit" (lengths: List<WordLength>, is_wide: Bool) {
  words = lengths.map(length => (if is_wide { "é" } else { "x" }).repeat(length))
  var kept = List<Text>()
  for word in words {
    if (kept + [word]).join(" ").char_count() > 60 { break }
    kept.push(word)
  }

  expected: Text = if kept.is_empty() {
    "Untitled tale"
  } else if kept == words {
    kept.join(" ")
  } else {
    "{kept.join(" ")}…"
  }

  expect from_sentence(words.join(" ")) == expected
}

test "a typed title has up to 80 characters, before and after it's tidied"
    with scenarios, test_tabs {
  play(() => {
    tab = joined("ann").open_tab("/")

    // Tidying makes two characters of U+0958.
    for title in ["x".repeat(81), "x".repeat(80) + " ", "x".repeat(79) + "\u{958}"] {
      begin_by_form(tab, title, bell)
      expect tab.is_visible("Give it a title of up to 80 characters.")
    }

    begin_by_form(tab, "x".repeat(80), bell)
    begin_by_form(tab, " The   Well ", bell)
    expect listed(tab) == ["The Well", "x".repeat(80)]
  })
}

test "a title with nothing to see, saved by an early release, isn't shown" {
  tale = Tale { title: "\u{ad}", host_id: "ann", code: "abc" }
  expect shown_to(State {}, none, "well", tale) == "Untitled tale"
}

// This opens "Owl. Bell. Key."
const without_title = Opening { ..opening, title: "" }

test "at the end everyone has the name, whatever the retellings began with"
    with scenarios, test_tabs {
  play(() => {
    party = gathered(opens_with: without_title)
    for friend in [copy party.cy, copy party.di] { friend.send(Server.line.leave(party.id)) }
    party.ann.send(Server.turns.start(party.id))
    retell(party.bo, party.id, "*Crow. Key. Bell. Owl.")
    for member in [copy party.ann, copy party.bo] {
      tab = member.open_tab("{party.address()}?show=versions")
      expect tab.texts(css("h1")) == ["Owl."] and tab.title() == "Owl."
      tab.click("Download every version")
      expect tab.downloads()[0].text().lines()[0] == "Owl."
      expect listed(tab) == ["Owl."]
    }
  })
}

// What a member's list, the tale's screen and its invitation each call it.
fn names_for(member: TestClient, party: Party) -> List<Text> {
  [
    member.send(Server.tales.mine())[0].title,
    member.send(Server.tales.one(party.id)).title,
    member.send(Server.invitations.look(code_of(party.ann, party.id))).title,
  ]
}

test "friends only get the first sentence at the end, and outsiders never do" with scenarios {
  play(() => {
    (party, eve) = (gathered(opens_with: without_title), joined("eve"))
    for stage in ["gathering", "started", "retold", "ended"] {
      match stage {
        "started" => party.ann.send(Server.turns.start(party.id))
        "retold" => retell(party.bo, party.id, "*Crow. Key. Bell. Owl.")
        "ended" => party.end_early()
        else => {}
      }

      expect names_for(party.ann, party) == ["Owl.", "Owl.", "Owl."]
      name: Text = if stage == "ended" { "Owl." } else { "Untitled tale" }
      for friend in [copy party.bo, copy party.cy, copy party.di] {
        expect names_for(friend, party) == [name, name, name]
      }

      for outsider in [copy eve, anonymous()] {
        expect outsider.send(Server.invitations.look(code_of(party.ann, party.id))).title
          == "Untitled tale"
      }
    }
  })
}

test "mail calls the tale what its reader's screen does" with scenarios {
  play(() => {
    party = gathered(opens_with: without_title)
    since = checkpoint()
    for friend in [copy party.cy, copy party.di] { friend.send(Server.line.leave(party.id)) }
    party.ann.send(Server.clocks.set_limit(party.id, :one_hour))
    party.ann.send(Server.turns.start(party.id))
    wait_until(11, 5)
    expect mailed(since, to: "ann") == ["11:02 ann: Your tale is waiting for you: Owl."]
    expect mailed(since, to: "bo").size == 6
    for sent in sent_mail(since, to: "bo") {
      expect sent.header("subject").ends_with(": Untitled tale") and not sent.contains("Owl.")
    }

    // Bo is a reader by now.
    party.invite(party.cy)
    party.ann.send(Server.turns.start(party.id))
    retell(party.cy, party.id, "*Crow. Key. Bell. Owl.")
    wait(5m)
    expect mailed(since, to: "bo").last() == "11:07 bo: The skeleton is ready: Owl."
  })
}
