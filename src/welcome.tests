import test_tabs { css, open_tab }
import server/scenarios { wait }
import ./helpers/people { join_by_form }
import ./helpers/writers { hand_in, move_to_head }
import ./main { play }

test "a visitor looks at the example, and then joins to begin a tale" with scenarios, test_tabs {
  play(() => {
    tab = open_tab("/")
    tab.click("See a finished skeleton")
    expect tab.texts(css(".joint-strength")) == ["1", "4", "2", "2", "1", "1"]
    expect tab.texts(css(".farthest p"))
      == ["The goat, as usual, knew more than it was letting on.", "Wandered from toe to head."]
    tab.click("Begin your own")
    join_by_form(tab, "ann")
    expect tab.address() == "/new" and tab.is_visible("Begin the tale")
  })
}

test "the example's joints can be searched by either sentence" with scenarios, test_tabs {
  play(() => {
    tab = open_tab("/example")
    tab.click("Joints")
    expect tab.count(css("td .strength")) == 12
    tab.type("Find a sentence", "tower")
    expect tab.texts(css("td .strength")) == ["1", "1"]
    expect tab.texts(css("td .sentence")) == [
      "At midnight the whole valley sat up in bed.",
      "By morning the tower was gone.",
      "By morning the tower was gone.",
      "“I can explain,” said the vicar, who could not.",
    ]
  })
}

test "the short relay in README.md ends with the joints that it lists" with scenarios, test_tabs {
  play(() => {
    ann = open_tab("/")
    join_by_form(ann, "Ann")
    ann.click("Begin a tale")
    ann.type("Title", "The Well")
    ann.type("First sentence", "The owl woke.")
    ann.type("Second sentence", "The bell rang.")
    ann.type("Third sentence", "The key turned.")
    ann.click("Begin the tale")

    bo = open_tab("/join/{ann.value("Invitation link").cut_last('/').1 else ""}", browser: "other")
    join_by_form(bo, "Bo")
    bo.click("Join the relay")
    wait(2s)
    ann.click("Start the relay")
    wait(2s)
    bo.type("Your sentence", "Nobody came.")
    for bone in ["The bell rang.", "The owl woke.", "The key turned."] { move_to_head(bo, bone) }
    hand_in(bo)
    wait(2s)

    for tab in [ann, bo] { expect tab.texts(css(".joint-strength")) == ["1", "2", "1"] }
    ann.click("Joints")
    expect ann.texts(css("tbody tr")) == [
      "The owl woke. The bell rang. 2",
      "The bell rang. Nobody came. 1",
      "The bell rang. The key turned. 1",
      "The key turned. The owl woke. 1",
    ]
  })
}
