// What's shown once a relay has ended. The answers are worked out by hand from these versions:
//
//     ann   Owl.  Bell. Key.
//     bo    Key.  Crow. Owl.  Bell.
//     cy    Fog.  Owl.  Bell. Key.  Crow.
//     di    Bell. Owl.  Moon. Key.  Crow. Fog.
import test_tabs { BrowserTab, css }
import server/scenarios { becomes_true }
import ./helpers { Party, retell, started }
import ./main { play }

fn before_last_turn() -> Party {
  party = started()
  retell(party.bo, party.id, "Key. *Crow. Owl. Bell.")
  retell(party.cy, party.id, "*Fog. Owl. Bell. Key. Crow.")
  party
}

fn take_last_turn(party: Party) {
  retell(party.di, party.id, "Bell. Owl. *Moon. Key. Crow. Fog.")
}

// Returns Cy's tab.
fn open_ended_tale() -> BrowserTab {
  party = before_last_turn()
  take_last_turn(party)
  party.cy.open_tab(party.address())
}

test "every version is revealed by the last turn, and not before" with scenarios, test_tabs {
  play(() => {
    party = before_last_turn()
    tab = party.bo.open_tab("{party.address()}?show=versions")
    expect tab.count(css(".version")) == 0 and not tab.received_text().contains("Fog.")
    take_last_turn(party)
    expect becomes_true(2s, () => tab.count(css(".version")) == 4)
    expect tab.texts(css(".version h3"))
      == ["ann’s opening", "bo’s retelling", "cy’s retelling", "di’s retelling"]
    expect tab.texts(css(".version .story")) == [
      "Owl. Bell. Key.",
      "Key. Crow. Owl. Bell.",
      "Fog. Owl. Bell. Key. Crow.",
      "Bell. Owl. Moon. Key. Crow. Fog.",
    ]
    expect tab.texts(css(".version mark")) == ["Crow.", "Fog.", "Moon."]

    tab.click("Download every version")
    expect tab.downloads()[0]
      .text()
      .starts_with(
        "The Well\n\nann’s opening\nOwl. Bell. Key.\n\nbo’s retelling\nKey. Crow. Owl. Bell.\n"
      )
  })
}

test "every joint is listed with its strength, strongest first" with scenarios, test_tabs {
  play(() => {
    tab = open_ended_tale()
    tab.click("Joints")
    (sentences, strengths) = (tab.texts(css("td .sentence")), tab.texts(css("td .strength")))
    rows = List.filled_by(
      strengths.size,
      i => "{sentences[2 * i]} {sentences[2 * i + 1]} {strengths[i]}",
    )
    expect rows[..3] == ["Key. Crow. 3", "Owl. Bell. 3", "Bell. Key. 2"]
    expect rows[3..].sorted() == [
      "Bell. Owl. 1",
      "Crow. Fog. 1",
      "Crow. Owl. 1",
      "Fog. Owl. 1",
      "Moon. Key. 1",
      "Owl. Moon. 1",
    ]
  })
}
