// The screens on a phone, in a real browser.
import calls { Edit }
import test_tabs { css }
import server/scenarios
import ./account
import ./helpers { started }
import ./main { play }

test "a long name doesn't push the host's screen off the side of a phone"
    with scenarios, test_tabs {
  play(() => {
    party = started()
    _ = party.bo.send(
      Server.account.rename(Edit.of("bo", "Maximiliana Featherstonehaugh-Winterbach"))
    )
    tab = party.ann.open_tab(party.address())
    tab.resize(360, 800)
    expect not tab.overflows_horizontally(css("html"))
  })
}
