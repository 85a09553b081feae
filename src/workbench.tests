// A turn, as it's taken on the page.
import test_tabs { css }
import server/scenarios { becomes_true, wait }
import ./helpers/parties { heap_for, line_of, retell, started }
import ./helpers/writers { hand_in, move_to_head }
import ./main { play }

test "a friend arranges the bones, adds one in the middle and hands in" with scenarios, test_tabs {
  play(() => {
    party = started()
    (tab, next) = (party.bo.open_tab(party.address()), party.cy.open_tab(party.address()))
    expect tab.texts(css(".bone-text:not(.new-bone)")) == heap_for(party.bo, party.id)
    tab.type("Your sentence", "Crow.")
    expect tab.is_visible("195 characters left")
    for bone in ["Owl.", "your sentence", "Bell.", "Key."] { move_to_head(tab, bone) }
    expect tab.texts(css(".read-through .story")) == ["Key. Bell. Crow. Owl."]
    expect not next.received_text().contains("Owl.")

    hand_in(tab)
    expect tab.texts(css(".own-version")) == ["Key. Bell. Crow. Owl."]
    expect tab.is_visible("cy has the bones")
    expect becomes_true(2s, () => next.is_visible("Your turn"))
    expect next.texts(css(".bone-text:not(.new-bone)")).sorted()
      == ["Bell.", "Crow.", "Key.", "Owl."]
    expect next.texts(css(".player-note"))
      == ["Wrote the opening", "Added the 4th bone", "Has the bones", "1st in line"]
  })
}

test "a half-finished turn is still there after a reload" with scenarios, test_tabs {
  play(() => {
    party = started()
    tab = party.bo.open_tab(party.address())
    tab.type("Your sentence", "Crow.")
    for bone in ["Owl.", "Bell.", "Key.", "your sentence"] { move_to_head(tab, bone) }
    tab.reload()
    expect tab.stored_keys(:unsent).any(key => key.contains(party.id))
    expect tab.texts(css(".bone-text")) == ["Crow.", "Key.", "Bell.", "Owl."]
    hand_in(tab)
    expect tab.texts(css(".own-version")) == ["Crow. Key. Bell. Owl."]
    expect not tab.stored_keys(:unsent).any(key => key.contains(party.id))
  })
}

test "a writer is told what's wrong with their sentence, and keeps it" with scenarios, test_tabs {
  play(() => {
    party = started()
    tab = party.bo.open_tab(party.address())
    tab.type("Your sentence", "a".repeat(203))
    expect tab.is_visible("3 too many")
    tab.click("Hand in my version")
    expect tab.is_visible("Write a sentence of up to 200 characters.")
    tab.type("Your sentence", "Owl.")
    hand_in(tab)
    expect tab.is_visible("The tale already has that sentence. Write another.")
    expect tab.value("Your sentence") == "Owl."
  })
}

test "a version is handed in once, even if the reply is lost" with scenarios, test_tabs {
  play(() => {
    party = started()
    tab = party.bo.open_tab(party.address())
    tab.type("Your sentence", "Crow.")
    tab.set_network(:lost_reply(1), only: "/_calls/turns/retell")
    hand_in(tab)
    expect becomes_true(40s, () => tab.is_visible("cy has the bones"))
    expect not tab.is_visible("You've already had your turn.")
    expect line_of(party.ann, party.id) == ["cy*", "di"]
  })
}

test "a tab that has missed a turn taken elsewhere can't take another" with scenarios, test_tabs {
  play(() => {
    party = started()
    tab = party.bo.open_tab(party.address())
    tab.type("Your sentence", "Fog.")
    tab.click("Hand in my version")
    tab.set_network(:late_request(5s), only: "/_calls/turns/retell")
    tab.click("Hand it in")
    retell(party.bo, party.id, "*Crow. Owl. Bell. Key.")
    expect becomes_true(20s, () => tab.screen().contains("You've already had your turn."))
    wait(1m)
    expect tab.texts(css(".own-version")) == ["Crow. Owl. Bell. Key."]
  })
}

test "a bone is dragged with the mouse, and the writer is told who's next"
    with scenarios, test_tabs {
  play(() => {
    party = started()
    tab = party.bo.open_tab(party.address())
    tab.resize(1280, 1400)
    tab.type("Your sentence", "Crow.")
    tab.drag(css(".new-bone"), css(".body .eyebrow", text: "Head"))
    expect tab.texts(css(".bone-text")) == ["Crow."] + heap_for(party.bo, party.id)
    tab.click("Hand in my version")
    expect tab.screen().contains("The bones will be scattered again for cy.")
  })
}
