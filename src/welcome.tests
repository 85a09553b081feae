import test_tabs { css, open_tab }
import server/scenarios
import ./helpers/people { join_by_form }
import ./main { play }

test "a visitor looks at the example, and then joins to begin a tale" with scenarios, test_tabs {
  play(() => {
    tab = open_tab("/")
    tab.click("See a finished skeleton")
    expect tab.texts(css(".joint-strength")) == ["1", "4", "2", "2", "1", "1"]
    expect tab.texts(css(".farthest p"))
      == ["The goat, as usual, knew more than it was letting on.", "Wandered from toe to head."]
    tab.click("Begin your own")
    join_by_form(tab, "ann")
    expect tab.address() == "/new" and tab.is_visible("Begin the tale")
  })
}
