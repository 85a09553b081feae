import calls
import test_tabs { css }
import server/scenarios { becomes_true }
import ./account { joined }
import ./helpers { begin, gathered, line_of, opening, started }
import ./main { play }
import ./openings

test "the host starts the relay, and everyone sees who has the bones" with scenarios, test_tabs {
  play(() => {
    party = gathered()
    (host, friend) = (party.ann.open_tab(party.address()), party.cy.open_tab(party.address()))
    expect friend.is_visible("Waiting for ann to start")
      and not friend.is_visible("Start the relay")
    host.click("Start the relay")
    expect host.is_visible("bo has the bones") and not host.is_visible("Edit")
    expect becomes_true(2s, () => friend.is_visible("bo has the bones"))
    expect friend.texts(css(".outlook")) == ["You're next."]
    expect host.texts(css(".outlook")) == ["3 turns to go."]
  })
}

test "only the host starts it, once, and not alone" with scenarios {
  play(() => {
    party = gathered()
    expect party.bo.send(Server.turns.start(party.id)) fails e and e.kind is :forbidden
    party.ann.send(Server.turns.start(party.id))
    expect party.ann.send(Server.turns.start(party.id)) fails e
      and e.message == "The relay has already started."
    expect party.ann.send(Server.turns.start(begin(party.ann))) fails e
      and e.message == "At least one friend has to join first."
  })
}

test "the opening can't be rewritten once the relay has started" with scenarios {
  play(() => {
    party = started()
    change = calls.Edit.of(opening, openings.Opening { ..opening, first: "Crow." })
    expect party.ann.send(Server.openings.rewrite(party.id, change)) fails e
      and e.message == "The relay has already started."
  })
}

test "only the one whose turn it is gets the bones, in the same heap each time" with scenarios {
  play(() => {
    party = gathered()
    asking = Server.turns.loose_bones(party.id)
    expect party.bo.send(asking) fails e and e.kind is :forbidden
    party.ann.send(Server.turns.start(party.id))
    heap = party.bo.send(asking)
    expect heap.sorted() == ["Bell.", "Key.", "Owl."] and heap != ["Owl.", "Bell.", "Key."]
    for _ in 0..5 { expect party.bo.send(asking) == heap }
    expect party.cy.send(asking) fails e and e.message == "It isn't your turn."
    expect party.ann.send(asking) fails e and e.message == "It isn't your turn."
    expect joined("eve").send(asking) fails e and e.kind is :not_found
  })
}
