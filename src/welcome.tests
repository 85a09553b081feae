import test_tabs { css, open_tab }
import server/scenarios
import ./helpers/people { join_by_form }
import ./main { play }

test "a visitor looks at the example, and then joins to begin a tale" with scenarios, test_tabs {
  play(() => {
    tab = open_tab("/")
    tab.click("See a finished skeleton")
    expect tab.texts(css(".joint-strength")) == ["1", "4", "2", "2", "1", "1"]
    expect tab.texts(css(".farthest p"))
      == ["The goat, as usual, knew more than it was letting on.", "Wandered from toe to head."]
    tab.click("Begin your own")
    join_by_form(tab, "ann")
    expect tab.address() == "/new" and tab.is_visible("Begin the tale")
  })
}

test "the example's joints can be searched by either sentence" with scenarios, test_tabs {
  play(() => {
    tab = open_tab("/example")
    tab.click("Joints")
    expect tab.count(css("td .strength")) == 12
    tab.type("Find a sentence", "tower")
    expect tab.texts(css("td .strength")) == ["1", "1"]
    expect tab.texts(css("td .sentence")) == [
      "At midnight the whole valley sat up in bed.",
      "By morning the tower was gone.",
      "By morning the tower was gone.",
      "“I can explain,” said the vicar, who could not.",
    ]
  })
}
