import test_tabs { css, open_tab }
import server/scenarios
import ./account { join_by_form, joined }
import ./main { play }

test "a host's tales are listed for them, newest first" with scenarios, test_tabs {
  play(() => {
    _ = joined("bo").send(Server.tales.create("Someone else's"))
    tab = open_tab("/")
    join_by_form(tab, "ann")
    expect tab.is_visible("No bones yet")
    for title in ["The Well", "The Ferry"] {
      tab.click("Begin a tale")
      tab.type("Title", title)
      tab.click("Bury the opening")
    }

    expect tab.texts(css(".tale-card h3")) == ["The Ferry", "The Well"]
  })
}
