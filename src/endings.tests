import test_tabs
import server/scenarios { becomes_true, stored_rows }
import ./helpers { id_of, line_of, retell, started }
import ./line
import ./main { play }
import ./tales

test "the host ends a stalled relay, and nothing changes after that" with scenarios, test_tabs {
  play(() => {
    party = started()
    retell(party.bo, party.id, "*Crow. Owl. Bell. Key.")
    (tab, di_id) = (party.ann.open_tab(party.address()), id_of(party, "di"))
    tab.click("Host's options")
    tab.click("End the relay now")
    tab.click("End it")
    expect party.cy.send(Server.tales.one(party.id)).stage is :ended

    ended = "This relay has ended."
    expect retell(party.cy, party.id, "*Fog. Crow. Owl. Bell. Key.") fails e and e.message == ended
    expect party.ann.send(Server.line.move(party.id, di_id, none)) fails e and e.message == ended
    expect party.ann.send(Server.line.remove(party.id, di_id)) fails e and e.message == ended
    expect party.di.send(Server.line.leave(party.id)) fails e and e.message == ended
  })
}

test "a friend can't end or delete it, nor the host from a stale screen" with scenarios {
  play(() => {
    party = started()
    expect party.ann.send(Server.endings.end_early(party.id, Seen.of(3))) fails e
      and e.message == "Nobody has retold it yet."
    retell(party.bo, party.id, "*Crow. Owl. Bell. Key.")
    expect party.bo.send(Server.endings.end_early(party.id, Seen.of(4))) fails e
      and e.kind is :forbidden
    expect party.bo.send(Server.endings.delete(party.id, Seen.of(4))) fails e
      and e.kind is :forbidden
    expect party.ann.send(Server.endings.end_early(party.id, Seen.of(3))) fails e
      and e.message == has_grown
    expect party.ann.send(Server.endings.delete(party.id, Seen.of(3))) fails e
      and e.message == has_grown
    expect line_of(party.ann, party.id) == ["cy*", "di"]
  })
}

test "deleting a tale leaves none of it, and tells whoever is writing" with scenarios, test_tabs {
  play(() => {
    party = started()
    retell(party.bo, party.id, "*Crow. Owl. Bell. Key.")
    (host, writer) = (party.ann.open_tab(party.address()), party.cy.open_tab(party.address()))
    expect stored_rows("versions").size == 2
    host.click("Host's options")
    host.click("Delete this tale")
    host.click("Delete")
    expect host.address() == "/" and host.is_visible("No bones yet")
    expect stored_rows(each("tales", "versions", "heaps")).is_empty()
    expect becomes_true(5s, () => writer.screen().contains("This tale has been deleted"))
  })
}
