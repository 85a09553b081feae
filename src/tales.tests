import test_tabs { css }
import server/scenarios
import ./account { joined }
import ./helpers { begin, opening }
import ./main { play }
import ./openings { Opening }

test "a host's tales are listed for them, newest first" with scenarios, test_tabs {
  play(() => {
    _ = begin(joined("bo"))
    ann = joined("ann")
    tab = ann.open_tab("/")
    expect tab.is_visible("No bones yet")
    _ = begin(ann)
    _ = ann.send(Server.openings.create(Opening { ..opening, title: "The Ferry" }))
    tab.reload()
    expect tab.texts(css(".tale-card h3")) == ["The Ferry", "The Well"]
  })
}
