// What's shown once a relay has ended. The answers are worked out by hand from these versions:
//
//     ann   Owl.  Bell. Key.
//     bo    Key.  Crow. Owl.  Bell.
//     cy    Fog.  Owl.  Bell. Key.  Crow.
//     di    Bell. Owl.  Moon. Key.  Crow. Fog.
import test_tabs { BrowserTab, css }
import server/scenarios { becomes_true, wait }
import ./helpers/parties { Party, gathered, retell, started }
import ./helpers/people { joined }
import ./main { play }
import ./turns

fn before_last_turn() -> Party {
  party = started()
  retell(party.bo, party.id, "Key. *Crow. Owl. Bell.")
  retell(party.cy, party.id, "*Fog. Owl. Bell. Key. Crow.")
  party
}

fn take_last_turn(party: Party) {
  retell(party.di, party.id, "Bell. Owl. *Moon. Key. Crow. Fog.")
}

// Returns Cy's tab.
fn open_ended_tale() -> BrowserTab {
  party = before_last_turn()
  take_last_turn(party)
  party.cy.open_tab(party.address())
}

test "every version is revealed by the last turn, and not before" with scenarios, test_tabs {
  play(() => {
    party = before_last_turn()
    tab = party.bo.open_tab("{party.address()}?show=versions")
    expect tab.count(css(".version")) == 0 and not tab.received_text().contains("Fog.")
    take_last_turn(party)
    expect becomes_true(2s, () => tab.count(css(".version")) == 4)
    expect tab.texts(css(".version h3"))
      == ["ann’s opening", "bo’s retelling", "cy’s retelling", "di’s retelling"]
    expect tab.texts(css(".version .story")) == [
      "Owl. Bell. Key.",
      "Key. Crow. Owl. Bell.",
      "Fog. Owl. Bell. Key. Crow.",
      "Bell. Owl. Moon. Key. Crow. Fog.",
    ]
    expect tab.texts(css(".version mark")) == ["Crow.", "Fog.", "Moon."]

    tab.click("Download every version")
    expect tab.downloads()[0]
      .text()
      .starts_with(
        "The Well\n\nann’s opening\nOwl. Bell. Key.\n\nbo’s retelling\nKey. Crow. Owl. Bell.\n"
      )
  })
}

test "one writer can't turn the others' sentences backward" with scenarios, test_tabs {
  play(() => {
    // A browser draws this as "Owl.", and then draws the rest of the paragraph from right to left.
    party = started()
    retell(party.bo, party.id, "*\u{202e}.lwO Owl. Bell. Key.")
    party.end_early()
    tab = party.cy.open_tab("{party.address()}?show=versions")
    expect tab.texts(css(".version .story")) == ["Owl. Bell. Key.", ".lwO Owl. Bell. Key."]
  })
}

test "every joint is listed with its strength, strongest first" with scenarios, test_tabs {
  play(() => {
    tab = open_ended_tale()
    tab.click("Joints")
    (sentences, strengths) = (tab.texts(css("td .sentence")), tab.texts(css("td .strength")))
    rows = List.filled_by(
      strengths.size,
      i => "{sentences[2 * i]} {sentences[2 * i + 1]} {strengths[i]}",
    )
    expect rows[..3] == ["Key. Crow. 3", "Owl. Bell. 3", "Bell. Key. 2"]
    expect tab.attribute(css("tbody tr:first-child .bar"), "style") is some(it)
      and it.contains("75%")
    expect rows[3..].sorted() == [
      "Bell. Owl. 1",
      "Crow. Fog. 1",
      "Crow. Owl. 1",
      "Fog. Owl. 1",
      "Moon. Key. 1",
      "Owl. Moon. 1",
    ]
  })
}

test "the skeleton shows the last version, and how far each bone went" with scenarios, test_tabs {
  play(() => {
    tab = open_ended_tale()
    expect tab.texts(css(".bone-sentence")).join(" ") == "Bell. Owl. Moon. Key. Crow. Fog."
    expect tab.texts(css(".writer")) == ["ann", "ann", "di", "ann", "bo", "cy"]
    expect tab.texts(css(".journey")) == [
      "Wandered from toe to head",
      "Drifted from head to waist",
      "The newest bone",
      "Wandered from toe to head",
      "Wandered from chest to toe",
      "Wandered from head to toe",
    ]
    expect tab.texts(css(".wanderer .bone-sentence")) == ["Bell.", "Key.", "Crow.", "Fog."]
    expect tab.texts(css(".bone:has(.piece-skull) .bone-sentence")) == ["Bell."]
    expect tab.texts(css(".bone:has(.piece-feet) .bone-sentence")) == ["Fog."]
    expect tab.texts(css(".joint-strength")) == ["1", "1", "1", "3", "1"]

    // Fog was at the top of the third version of four, and the bottom of the fourth.
    expect tab.attribute(css(".whole-body li:last-child polyline"), "points")
      == "29.3,0.0 44.0,16.0"
  })
}

test "another version's skeleton has its own joints, as thick as they're strong"
    with scenarios, test_tabs {
  play(() => {
    tab = open_ended_tale()
    tab.click("3. cy")
    expect tab.texts(css(".bone-sentence")).join(" ") == "Fog. Owl. Bell. Key. Crow."
    expect tab.texts(css(".joint-strength")) == ["1", "3", "2", "3"]
    expect tab.texts(css(".joint-note")) == [
      "joined only here",
      "joined in 3 of the 4 versions with both",
      "joined in 2 of the 4 versions with both",
      "never parted in 3 versions",
    ]

    widths = [3, 4, 5].map(row => {
      tab.attribute(css(".whole-body li:nth-child({row}) .sinew:first-of-type"), "width") else ""
    })

    expect widths == ["20", "11", "20"] and tab.count(css(".thread")) == 1
  })
}

test "the strongest joint and the farthest wanderer are picked out" with scenarios, test_tabs {
  play(() => {
    tab = open_ended_tale()
    expect tab.texts(css(".strongest p"))
      == ["Key.", "is joined to", "Crow.", "Joined in 3 of 4 versions. It’s tied with 1 other."]
    expect tab.texts(css(".farthest p"))
      == ["Bell.", "Wandered from toe to head. It’s tied with 2 others."]
  })
}

test "bones that swapped places within the chest stayed at the chest, and didn't go far"
    with scenarios, test_tabs {
  play(() => {
    (party, eve) = (started(), joined("eve"))
    party.invite(eve)
    retell(party.bo, party.id, "Owl. *Crow. Bell. Key.")
    retell(party.cy, party.id, "Owl. Crow. Bell. *Fog. Key.")
    retell(party.di, party.id, "Owl. Crow. *Moon. Bell. Fog. Key.")
    retell(eve, party.id, "Owl. Moon. Crow. Bell. *Toad. Fog. Key.")
    tab = eve.open_tab(party.address())
    expect tab.texts(css(".farthest p")) == ["No bone went far."]
    expect tab.texts(css(".journey"))[1..3] == ["Stayed at the chest", "Stayed at the chest"]
  })
}

// Bo and Cy each add a bone at the toe, and then Di hands in this version.
fn open_grown_tale(last_version: Str) -> BrowserTab {
  party = started()
  retell(party.bo, party.id, "Owl. Bell. Key. *Crow.")
  retell(party.cy, party.id, "Owl. Bell. Key. Crow. *Dog.")
  retell(party.di, party.id, last_version)
  party.ann.open_tab(party.address())
}

test "bones that only had others added below them never moved" with scenarios, test_tabs {
  play(() => {
    tab = open_grown_tale("Owl. Bell. Key. Crow. Dog. *Elk.")
    summaries = List.filled(5, Text("Never moved")) + ["The newest bone"]
    expect tab.texts(css(".journey")) == summaries and tab.count(css(".wanderer")) == 0
    expect tab.texts(css(".farthest p")) == ["No bone went far."]
    tab.click("Wanderings")
    expect tab.texts(css(".words small")) == summaries and tab.count(css(".wanderer")) == 0
  })
}

test "a bone that never moved doesn't go farthest, or tie for it" with scenarios, test_tabs {
  play(() => {
    tab = open_grown_tale("Bell. Owl. Key. Crow. Dog. *Elk.")
    expect tab.texts(css(".journey")) == [
      "Drifted from waist to head",
      "Drifted from head to chest",
      "Never moved",
      "Never moved",
      "Never moved",
      "The newest bone",
    ]
    expect tab.texts(css(".farthest p")) == ["Bell.", "Drifted from waist to head."]
    expect tab.count(css(".wanderer")) == 0
  })
}

test "a friend who was still in line at an early end sees the short skeleton too"
    with scenarios, test_tabs {
  play(() => {
    party = started()
    retell(party.bo, party.id, "Key. Bell. Owl. *Crow.")
    party.end_early()
    tab = party.di.open_tab(party.address())
    expect tab.texts(css(".joint-strength")) == ["1", "1", "1"]
    expect tab.is_visible("Not one joint was made twice. This tale fell apart every time.")
  })
}

test "the chart follows a sentence through its place in each version" with scenarios, test_tabs {
  play(() => {
    tab = open_ended_tale()
    tab.click("Wanderings")
    expect tab.texts(css(".column")) == ["ann", "bo", "cy", "di"]
    expect tab.count(css(".beads circle")) == 3 + 4 + 5 + 6 and tab.count(css(".link.held")) == 8
    tab.click(css(".sentences li:nth-child(4) button"))
    expect tab.texts(css(".beads.followed text")) == ["D", "D", "D"]

    // Crow came in with Bo, a third of the way down. Then it was last, and then four fifths down.
    // The body runs from 60 to 400, and the columns from 90 to 610.
    beads = [1, 2, 3].map(number => {
      bead = css(".beads.followed circle:nth-of-type({number})")
      "{tab.attribute(bead, "cx") else ""},{tab.attribute(bead, "cy") else ""}"
    })

    expect beads == ["263,173", "437,400", "610,332"]
    expect tab.attribute(css(".line.followed"), "d") is some(path)
      and path.starts_with("M263")
      and path.contains(" 437")
  })
}

test "the chart has the start of each first name, and the versions the whole name"
    with scenarios, test_tabs {
  play(() => {
    party = gathered(shown_as: ["ann", "Bartholomew Quill", "Cassandra Vale", "di"])
    party.ann.send(Server.turns.start(party.id))
    retell(party.bo, party.id, "*Crow. Owl. Bell. Key.")
    retell(party.cy, party.id, "*Fog. Crow. Owl. Bell. Key.")
    tab = party.di.open_tab(party.address())
    tab.type("Your sentence", "Moon.")
    tab.click("Hand in my version")
    expect tab.screen().contains("Yours is the last turn, so everything will be revealed.")

    party.end_early()
    wait(2s)
    tab.click("Wanderings")
    expect tab.texts(css(".column")) == ["ann", "Bartholo…", "Cassandra"]
    tab.click("Versions")
    expect tab.texts(css(".version h3"))
      == ["ann’s opening", "Bartholomew Quill’s retelling", "Cassandra Vale’s retelling"]
  })
}
