// The time limit, as it's seen on the page.
import test_tabs { BrowserTab, css, role }
import server/scenarios { wait }
import ./clocks
import ./helpers/parties { deadline_of, line_of, readers_of, retell, start_relay, started, timed }
import ./helpers/times { wait_until }
import ./line
import ./main { play }

// From an hour up this has the hours and minutes, and below that just the minutes.
fn time_left(tab: BrowserTab) -> List<Text> {
  tab.texts(css(".time-left"))
    .map(text => text.words().list().filter(word => not word.ends_with("s")).join(" "))
}

test "the host chooses a limit, and everyone sees it and the time left" with scenarios, test_tabs {
  play(() => {
    party = started()
    (host, writer) = (party.ann.open_tab(party.address()), party.bo.open_tab(party.address()))
    (friend, list) = (party.cy.open_tab(party.address()), party.di.open_tab("/"))
    expect friend.is_visible("Turns have no time limit.") and not friend.is_visible("1 hour")
    expect host.texts(css(".limits button")) == ["None", "10 minutes", "1 hour", "1 day", "3 days"]
    expect host.texts(css(".limits [aria-pressed=true]")) == ["None"]

    host.click("10 minutes")
    wait(150s)
    expect host.texts(css(".limits [aria-pressed=true]")) == ["10 minutes"]
    for tab in [host, writer, friend] {
      expect tab.screen().contains("Each turn may take 10 minutes.")
    }

    for tab in [host, writer, friend, list] { expect time_left(tab) == ["7m left"] }

    host.click("3 days")
    wait(1m)
    expect time_left(writer) == ["2d 23h left"] and time_left(list) == ["2d 23h left"]
    host.click("None")
    wait(2s)
    for tab in [host, writer, friend, list] { expect time_left(tab) == [] }
    expect deadline_of(party) == "never"
  })
}

// No other reply is just a moment.
fn times_asked(tab: BrowserTab) -> Int {
  tab.received_text().lines().count(line => line.starts_with(`"2027-`))
}

test "a screen checks its clocks against the server's once a minute, while it has any"
    with scenarios, test_tabs {
  play(() => {
    party = timed()
    other_id = start_relay(party.ann, [party.bo])
    party.ann.send(Server.clocks.set_limit(other_id, :one_day))
    tab = party.bo.open_tab("/")
    wait(150s)
    expect time_left(tab).size == 2 and times_asked(tab) == 3

    tab.click("Your account")
    wait(5m)
    expect times_asked(tab) == 3
    tab.back()
    wait(1s)
    expect times_asked(tab) == 4

    // New deadlines are no reason to ask sooner.
    party.ann.send(Server.clocks.set_limit(other_id, :unlimited))
    wait(5s)
    party.ann.send(Server.clocks.set_limit(party.id, :one_day))
    wait(5s)
    expect time_left(tab) == ["23h 59m left"] and times_asked(tab) == 4
  })
}

test "a screen that's cut off still says when the time is up" with scenarios, test_tabs {
  play(() => {
    party = timed(:ten_minutes)
    wait_until(9, 9)
    tab = party.bo.open_tab(party.address())
    tab.set_network(:offline)
    wait(1m)
    expect tab.texts(css(".time-left")) == ["Time is up"]
  })
}

test "a writer is told of a miss, and finds their sentence when the bones come back"
    with scenarios, test_tabs {
  play(() => {
    party = timed()
    wait_until(9, 59)
    tab = party.bo.open_tab(party.address())
    tab.type("Your sentence", "Toad.")
    expect tab.count(css(".missed")) == 0
    wait_until(10)
    expect tab.is_visible("cy has the bones") and not tab.is_visible("Hand in my version")
    expect tab.texts(css(".missed")) == [
      "You ran out of time on a turn, and are back in line. If you miss another, you'll become a reader.",
    ]

    tab.close()
    wait_until(10, 10)
    retell(party.cy, party.id, "*Crow. Owl. Bell. Key.")
    wait_until(10, 20)
    retell(party.di, party.id, "*Fog. Crow. Owl. Bell. Key.")
    wait(30s)
    again = party.bo.open_tab(party.address())
    expect again.count(css(".bone-text:not(.new-bone)")) == 5 and time_left(again) == ["59m left"]
    expect again.value("Your sentence") == "Toad."
      and again.screen().contains("have the bones again")

    again.close()
    wait_until(11, 21)
    ending = party.bo.open_tab("{party.address()}?show=versions")
    expect ending.texts(css(".missed")) == ["You ran out of time twice, so you're a reader."]
    expect ending.count(css(".version")) == 3
  })
}

test "a writer who is alone in line keeps typing through a miss" with scenarios, test_tabs {
  play(() => {
    party = timed(:ten_minutes)
    retell(party.bo, party.id, "*Crow. Owl. Bell. Key.")
    party.di.send(Server.line.leave(party.id))
    wait_until(9, 9)
    tab = party.cy.open_tab(party.address())
    tab.type("Your sentence", "Toad.")
    wait_until(9, 10)
    expect tab.screen().contains("have the bones again") and time_left(tab) == ["9m left"]
    expect tab.value("Your sentence") == "Toad." and tab.is_focused("Your sentence")
    tab.click("Hand in my version")
    tab.click("Hand it in")
    expect tab.is_visible("cy’s retelling") and tab.count(css(".missed")) == 0
  })
}

test "readers are listed, and the host puts one back and starts again" with scenarios, test_tabs {
  play(() => {
    party = timed(:ten_minutes)
    wait_until(10, 1)
    (host, reader) = (party.ann.open_tab(party.address()), party.bo.open_tab(party.address()))
    for tab in [host, reader] {
      expect tab.texts(css(".readers .player-name")) == ["bo", "cy", "di"]
      expect tab.texts(css(".readers .player-note")) == List.filled(3, Text("Ran out of time"))
      expect tab.screen().contains("Nobody is in line.")
    }

    expect host.is_disabled("Start the relay") and not reader.is_visible("Put back bo")
    expect reader.screen().contains("so you're a reader")
      and not reader.received_text().contains("Owl.")
    expect party.cy.open_tab("/").texts(css(".standing")) == ["Not started, with 0 friends in line"]

    host.click("Put back bo")
    wait(1s)
    host.click("Start the relay")
    wait(2s)
    expect reader.is_visible("Your turn") and reader.count(css(".missed")) == 0
    expect reader.texts(css(".readers .player-name")) == ["cy", "di"]
  })
}

// The words under the heading of the question that a button asks.
fn detail_asked(tab: BrowserTab, button: Str) -> List<Text> {
  tab.click(button)
  tab.texts(css("dialog p"))
}

test "whoever removes someone, or leaves, is told what will be lost" with scenarios, test_tabs {
  play(() => {
    party = timed(:ten_minutes)
    retell(party.bo, party.id, "*Crow. Owl. Bell. Key.")
    wait_until(9, 31)
    expect readers_of(party) == ["cy"] and line_of(party.ann, party.id) == ["di*"]
    expect detail_asked(party.ann.open_tab(party.address()), "Remove cy")
      == ["They won't read the ending, and will need a new link to come back."]
    expect detail_asked(party.ann.open_tab(party.address()), "Remove di") == [
      "They'll lose their turn, and will need a new link to come back. That was the last turn, so the relay will end.",
    ]
    expect detail_asked(party.cy.open_tab(party.address()), "Leave this tale")
      == ["You won't see how it comes out."]
    expect detail_asked(party.di.open_tab(party.address()), "Leave this tale") == [
      "You'll give up your turn, and won't see how it comes out. That was the last turn, so the relay will end.",
    ]
  })
}

test "a reader's going isn't said to end the relay, and doesn't" with scenarios, test_tabs {
  is_by_host = each(false, true)
  play(() => {
    party = timed(:ten_minutes)
    retell(party.bo, party.id, "*Crow. Owl. Bell. Key.")
    wait_until(9, 31)
    tab = (if is_by_host { party.ann } else { party.cy }).open_tab(party.address())
    tab.click(if is_by_host { "Remove cy" } else { "Leave this tale" })
    expect not tab.screen().contains("the relay will end")
    tab.click(if is_by_host { "Remove" } else { "Leave" })
    expect readers_of(party) == [] and line_of(party.ann, party.id) == ["di*"]
  })
}

test "a question that's open through a miss isn't answered for the next writer"
    with scenarios, test_tabs {
  (asking, accepting) = each(("Skip bo for now", "Pass the bones on"), ("Remove bo", "Remove"))
  play(() => {
    party = timed(:ten_minutes)
    wait_until(9, 9)
    host = party.ann.open_tab(party.address())
    host.click(asking)
    wait_until(9, 10)

    // The question goes if its button does.
    if host.is_visible(role(:button, accepting)) { host.click(accepting) }
    wait(2s)
    expect line_of(party.ann, party.id)[..2] == ["cy*", "di"]
  })
}
