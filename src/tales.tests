import test_tabs { BrowserTab, css, wait }
import server/scenarios
import ./helpers/parties { begin, gathered, opening, retell }
import ./helpers/people { joined }
import ./line
import ./main { play }
import ./openings { Opening }
import ./turns

test "a host's tales are listed for them, newest first" with scenarios, test_tabs {
  play(() => {
    _ = begin(joined("bo"))
    ann = joined("ann")
    tab = ann.open_tab("/")
    expect tab.is_visible("No bones yet")
    _ = begin(ann)
    _ = ann.send(Server.openings.create(Opening { ..opening, title: "The Ferry" }))
    tab.reload()
    expect tab.texts(css(".tale-card h3")) == ["The Ferry", "The Well"]
  })
}

test "a tale moves from shelf to shelf as the relay goes on" with scenarios, test_tabs {
  play(() => {
    party = gathered()
    tab = party.cy.open_tab("/")
    expect shelved(tab) == "Under way: Not started, with 3 friends in line. 1 of 4 have written"
    party.ann.send(Server.turns.start(party.id))
    expect shelved(tab) == "Under way: bo has the bones. 1 of 4 have written"
    retell(party.bo, party.id, "*Crow. Owl. Bell. Key.")
    expect shelved(tab) == "Your turn: The bones are waiting for you. 2 of 4 have written"
    expect tab.title() == "Your turn!" and tab.count(css(".turns .taken")) == 2
    retell(party.cy, party.id, "*Fog. Crow. Owl. Bell. Key.")
    party.di.send(Server.line.leave(party.id, may_end_relay: true))
    expect shelved(tab) == "Finished: See the skeleton of its 3 versions. 3 of 3 have written"
    tab.click("The Well")
    expect tab.address() == party.address()
  })
}

// What the first screen says of its one tale, once it has heard the news.
fn shelved(tab: BrowserTab) -> Text {
  wait(2s)
  (shelf, standing) = (tab.texts(css(".shelf h2")).join(""), tab.texts(css(".standing")).join(""))
  "{shelf}: {standing}. {tab.name_of(css(".turns"))}"
}
