// Text that runs from right to left, beside other people's and the app's own.
import calls { Seen }
import test_tabs { BrowserTab, css }
import server/scenarios { TestClient, wait }
import ./account { joined }
import ./helpers { code_of }
import ./invitations
import ./main { play }
import ./openings { Opening }
import ./turns

const dana = "דנה"
const owl = "הינשוף צעק."
const bell = "הפעמון צלצל."
const goat = "העז באה."

// Returns the id of a tale in which it's the friend's turn.
fn begin_relay(host: TestClient, friend: TestClient, opening: Opening) -> Text {
  id = host.send(Server.openings.create(opening))
  _ = friend.send(Server.invitations.accept(code_of(host, id)))
  host.send(Server.turns.start(id))
  id
}

// An element that's split reaches round whatever has come between its pieces.
fn width_of(tab: BrowserTab, selector: Str) -> F64 { tab.bounding_box(css(selector)).width.round() }

test "a host's name doesn't split the time on their card" with scenarios, test_tabs {
  play(() => {
    hosts = [joined("dana", shown_as: dana), joined("ann")]
    for host in hosts { _ = helpers.begin(host) }
    wait(2m + 10s)
    tabs = hosts.map(host => host.open_tab("/"))
    expect tabs[0].texts(css("time")) == ["2 minutes ago"]
    expect width_of(tabs[0], "time") == width_of(tabs[1], "time")
  })
}

test "a sentence doesn't split the one after it" with scenarios, test_tabs {
  play(() => {
    (ann, bo) = (joined("ann"), joined("bo"))
    widths = [
      Opening { title: "", first: owl, second: bell, third: goat },
      Opening { title: "", first: "Owl.", second: "Bell.", third: "Key." },
    ].map(opening => {
      tab = bo.open_tab("/tales/{begin_relay(ann, bo, opening)}")
      tab.type("Your sentence", "3 goats came.")
      width_of(tab, ".read-through mark")
    })

    expect widths[0] == widths[1]
  })
}
