import test_tabs { css, role }
import server/scenarios { becomes_true, wait }
import ./helpers/parties { Party, gathered, heap_for, id_of, line_of, retell, started }
import ./helpers/people { joined }
import ./invitations
import ./main { play }
import ./tales

test "the host puts the line in order, and the friends see it" with scenarios, test_tabs {
  play(() => {
    party = gathered()
    (host, friend) = (party.ann.open_tab(party.address()), party.bo.open_tab(party.address()))
    host.press_in("Move di", "enter")
    for key in ["arrowup", "arrowup", "enter"] { host.press(key) }
    expect host.texts(css(".player-name")) == ["ann", "di", "bo", "cy"]
    expect becomes_true(2s, () => friend.texts(css(".player-name")) == ["ann", "di", "bo", "cy"])
    expect friend.texts(css(".player-note"))
      == ["Wrote the opening", "1st in line", "2nd in line", "3rd in line"]
    expect not friend.is_visible("Move di") and not friend.is_visible("Remove di")
  })
}

test "a friend can't move or remove anyone" with scenarios {
  play(() => {
    party = gathered()
    (bo_id, cy_id) = (id_of(party, "bo"), id_of(party, "cy"))
    expect party.cy.send(Server.line.move(party.id, cy_id, bo_id)) fails e and e.kind is :forbidden
    expect party.cy.send(Server.line.remove(party.id, bo_id)) fails e and e.kind is :forbidden
    expect line_of(party.ann, party.id) == ["bo", "cy", "di"]
  })
}

test "a move is refused if either friend has left meanwhile" with scenarios {
  play(() => {
    party = gathered()
    (bo_id, cy_id) = (id_of(party, "bo"), id_of(party, "cy"))
    party.bo.send(Server.line.leave(party.id))
    for (friend_id, before) in [(copy bo_id, copy cy_id), (cy_id, bo_id)] {
      expect party.ann.send(Server.line.move(party.id, friend_id, before)) fails e
        and e.message == "The line has changed. Have another look at it."
    }

    expect line_of(party.ann, party.id) == ["cy", "di"]
  })
}

test "someone who is removed needs a new link to come back" with scenarios, test_tabs {
  play(() => {
    party = gathered()
    host = party.ann.open_tab(party.address())
    host.click("Remove cy")
    host.click("Remove")
    expect host.texts(css(".player-name")) == ["ann", "bo", "di"]
    expect party.cy.send(Server.tales.one(party.id)) fails e and e.kind is :not_found
    expect party.invite(party.cy) fails e
      and e.message == "The host has taken you out of this tale."

    party.ann.send(Server.invitations.replace_link(party.id))
    party.invite(party.cy)
    expect line_of(party.ann, party.id) == ["bo", "di", "cy"]
  })
}

test "a friend can leave, but the host can't" with scenarios, test_tabs {
  play(() => {
    party = gathered()
    tab = party.bo.open_tab(party.address())
    tab.click("Leave this tale")
    tab.click("Leave")
    expect tab.address() == "/" and tab.is_visible("No bones yet")
    expect party.ann.send(Server.line.leave(party.id)) fails e and e.kind is :invalid
    expect line_of(party.ann, party.id) == ["cy", "di"]
  })
}

test "once it's running, the host can reorder all but the one who is writing" with scenarios {
  play(() => {
    party = started()
    (bo_id, cy_id, di_id) = (id_of(party, "bo"), id_of(party, "cy"), id_of(party, "di"))
    expect party.ann.send(Server.line.move(party.id, di_id, bo_id)) fails e and e.kind is :invalid
    expect party.ann.send(Server.line.move(party.id, bo_id, none)) fails e and e.kind is :invalid
    party.ann.send(Server.line.move(party.id, cy_id, none))
    expect line_of(party.ann, party.id) == ["bo*", "di", "cy"]
  })
}

test "if everyone leaves before anyone has written, the host gathers again" with scenarios {
  play(() => {
    party = started()
    party.bo.send(Server.line.leave(party.id))
    expect line_of(party.ann, party.id) == ["cy*", "di"]
    for friend in [copy party.di, copy party.cy] { friend.send(Server.line.leave(party.id)) }
    expect party.ann.send(Server.tales.one(party.id)).stage is :gathering
  })
}

test "a writer can go later, and the host can skip a slow one" with scenarios, test_tabs {
  play(() => {
    party = started()
    heap = heap_for(party.bo, party.id)
    writer = party.bo.open_tab(party.address())
    writer.click("Take my turn later")
    writer.click("Pass the bones on")
    expect writer.is_visible("cy has the bones") and writer.is_visible("2 writers come before you.")
    expect not writer.is_visible("Skip cy for now")
    expect heap_for(party.bo, party.id).is_empty() and heap_for(party.cy, party.id) == heap

    wait(3h)
    host = party.ann.open_tab(party.address())
    expect host.screen().contains("This turn began 3 hours ago.")
    host.click("Skip cy for now")
    host.click("Pass the bones on")
    expect line_of(party.ann, party.id) == ["di*", "bo", "cy"]
    expect not host.screen().contains("hours ago")
  })
}

test "a skip is refused from another friend, too late, or with nobody next" with scenarios {
  play(() => {
    party = started()
    skipping = Server.line.put_off(party.id, id_of(party, "bo"))
    expect party.cy.send(skipping) fails e and e.kind is :forbidden
    retell(party.bo, party.id, "*Crow. Owl. Bell. Key.")
    expect party.ann.send(skipping) fails e and e.message.starts_with("The line has changed.")
    party.di.send(Server.line.leave(party.id))
    expect party.ann.send(Server.line.put_off(party.id, id_of(party, "cy"))) fails e
      and e.message == "There's nobody else to hand the bones to."
  })
}

test "a moved friend stays put while the server is slow to answer" with scenarios, test_tabs {
  play(() => {
    party = gathered()
    host = party.ann.open_tab(party.address())
    host.set_network(:late_request(5s), only: "/_calls/line/move")
    host.press_in("Move bo", "enter")
    for key in ["arrowdown", "arrowdown", "enter"] { host.press(key) }
    expect line_of(party.ann, party.id) == ["bo", "cy", "di"]
    expect host.texts(css(".player-name")) == ["ann", "cy", "di", "bo"]
    wait(1m)
    expect line_of(party.ann, party.id) == ["cy", "di", "bo"]
  })
}

test "the host is warned if removing someone will end the relay" with scenarios, test_tabs {
  play(() => {
    party = started()
    retell(party.bo, party.id, "*Crow. Owl. Bell. Key.")
    host = party.ann.open_tab(party.address())
    for (name, is_last) in [("di", false), ("cy", true)] {
      host.click("Remove {name}")
      expect host.screen().contains("the relay will end") == is_last
      host.click("Remove")
      wait(1s)
    }

    expect host.is_visible("bo’s retelling")
  })
}

test "a removal doesn't end the relay if the host wasn't warned" with scenarios, test_tabs {
  play(() => {
    party = started()
    retell(party.bo, party.id, "*Crow. Owl. Bell. Key.")
    host = party.ann.open_tab(party.address())
    host.click("Remove cy")
    party.di.send(Server.line.leave(party.id))
    wait(5s)
    expect not host.screen().contains("the relay will end")
    host.click("Remove")
    expect line_of(party.ann, party.id) == ["cy*"]
    expect host.screen().contains("The line has changed, and that would now end the relay.")
  })
}

type Meanwhile = nothing_happens | other_leaves | turn_is_taken | turn_is_put_off | eve_joins

// Cy has the bones, and Di is next. `name` is the one who is being taken out of the line.
fn happen(party: Party, meanwhile: Meanwhile, name: Str) {
  match meanwhile {
    :nothing_happens => {}
    :other_leaves =>
      (if name == "cy" { party.di } else { party.cy }).send(Server.line.leave(party.id))
    :turn_is_taken => retell(party.cy, party.id, "*Fog. Crow. Owl. Bell. Key.")
    :turn_is_put_off => party.cy.send(Server.line.put_off(party.id, id_of(party, "cy")))
    :eve_joins => party.invite(joined("eve"))
  }
}

test "taking someone out of the line only ends the relay after a warning"
    with scenarios, test_tabs {
  set_time_limit(5m)
  (name, is_by_host) = (each("cy", "di"), each(false, true))
  (meanwhile, when) = (each(Meanwhile.all), each("before asking", "while asking", "while sending"))
  play(() => {
    party = started()
    retell(party.bo, party.id, "*Crow. Owl. Bell. Key.")
    if when == "before asking" { happen(party, meanwhile, name) }
    presser = if is_by_host { party.ann } else if name == "cy" { party.cy } else { party.di }
    tab = presser.open_tab(party.address())
    (asking, accepting) = if is_by_host {
      ("Remove {name}", "Remove")
    } else {
      ("Leave this tale", "Leave")
    }

    if not tab.is_visible(asking) { return }  // They've just written.

    tab.click(asking)
    was_warned = tab.screen().contains("the relay will end")
    if when == "while asking" { happen(party, meanwhile, name) }
    wait(2s)

    // The question goes if its button does.
    if tab.is_visible(role(:button, accepting)) {
      tab.set_network(:late_request(5s))
      tab.click(accepting)
    }

    if when == "while sending" { happen(party, meanwhile, name) }
    wait(1m)

    expect (party.ann.send(Server.tales.one(party.id)).stage is :ended) == was_warned

    // It's only refused if the relay has gone on meanwhile.
    if when == "before asking" or meanwhile is :nothing_happens | :eve_joins {
      expect not line_of(party.ann, party.id).any(it => it.starts_with(name))
    }
  })
}
