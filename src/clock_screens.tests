// The time limit, as it's seen on the page.
import test_tabs { BrowserTab, css }
import server/scenarios { wait }
import ./helpers { deadline_of, started, timed, wait_until }
import ./main { play }

// From an hour up this has the hours and minutes, and below that just the minutes.
fn time_left(tab: BrowserTab) -> List<Text> {
  tab.texts(css(".time-left"))
    .map(text => text.words().list().filter(word => not word.ends_with("s")).join(" "))
}

test "the host chooses a limit, and everyone sees it and the time left" with scenarios, test_tabs {
  play(() => {
    party = started()
    (host, writer) = (party.ann.open_tab(party.address()), party.bo.open_tab(party.address()))
    (friend, list) = (party.cy.open_tab(party.address()), party.di.open_tab("/"))
    expect friend.is_visible("Turns have no time limit.") and not friend.is_visible("1 hour")
    expect host.texts(css(".limits button")) == ["None", "10 minutes", "1 hour", "1 day", "3 days"]
    expect host.texts(css(".limits [aria-pressed=true]")) == ["None"]

    host.click("10 minutes")
    wait(150s)
    expect host.texts(css(".limits [aria-pressed=true]")) == ["10 minutes"]
    for tab in [host, writer, friend] {
      expect tab.screen().contains("Each turn may take 10 minutes.")
    }

    for tab in [host, writer, friend, list] { expect time_left(tab) == ["7m left"] }

    host.click("3 days")
    wait(1m)
    expect time_left(writer) == ["2d 23h left"] and time_left(list) == ["2d 23h left"]
    host.click("None")
    wait(2s)
    for tab in [host, writer, friend, list] { expect time_left(tab) == [] }
    expect deadline_of(party) == "never"
  })
}

test "a screen that's cut off still says when the time is up" with scenarios, test_tabs {
  play(() => {
    party = timed(:ten_minutes)
    wait_until(9, 9)
    tab = party.bo.open_tab(party.address())
    tab.set_network(:offline)
    wait(1m)
    expect tab.texts(css(".time-left")) == ["Time is up"]
  })
}
