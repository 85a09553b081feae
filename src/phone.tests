// The screens on a phone, in a real browser.
import calls { Edit }
import test_tabs { BrowserTab, css }
import server/scenarios
import ./account
import ./helpers/parties { gathered, started }
import ./helpers/tour { tour }
import ./main { play }
import ./openings { Opening }

test "a long name doesn't push the host's screen off the side of a phone"
    with scenarios, test_tabs {
  play(() => {
    party = started()
    _ = party.bo.send(
      Server.account.rename(Edit.of("bo", "Maximiliana Featherstonehaugh-Winterbach"))
    )
    tab = party.ann.open_tab(party.address())
    tab.resize(360, 800)
    expect not tab.overflows_horizontally(css("html"))
  })
}

fn is_too_wide(tab: BrowserTab) -> Bool {
  tab.resize(360, 800)
  tab.overflows_horizontally(css("html"))
    or (tab.count(css("dialog")) > 0 and tab.overflows_horizontally(css("dialog")))
}

test "every screen fits a phone, with the widest words that are allowed" with scenarios, test_tabs {
  set_time_limit(5m)
  play(() => {
    (name, wide) = ("W".repeat(40), "W".repeat(198))
    party = gathered(
      opens_with: Opening {
        title: "W".repeat(80),
        first: "{wide}1",
        second: "{wide}2",
        third: "{wide}3",
      },
      shown_as: [name, name, name, name],
    )

    expect tour(party, "{wide}4", "{wide}5", is_too_wide) == []
  })
}
