import test_tabs { BrowserTab, css }
import server/scenarios { becomes_true, move_clock, stored_rows, wait }
import ./helpers/parties { heap_for, id_of, line_of, retell, started, timed }
import ./helpers/people { joined }
import ./helpers/times { wait_until }
import ./line
import ./main { play }
import ./tales

test "the host ends a stalled relay, and nothing changes after that" with scenarios, test_tabs {
  play(() => {
    party = started()
    retell(party.bo, party.id, "*Crow. Owl. Bell. Key.")
    (tab, di_id) = (party.ann.open_tab(party.address()), id_of(party, "di"))
    tab.click("Host's options")
    tab.click("End the relay now")
    tab.click("End it")
    expect party.cy.send(Server.tales.one(party.id)).stage is :ended

    ended = "This relay has ended."
    expect retell(party.cy, party.id, "*Fog. Crow. Owl. Bell. Key.") fails e and e.message == ended
    expect party.ann.send(Server.line.move(party.id, di_id, none)) fails e and e.message == ended
    expect party.ann.send(Server.line.remove(party.id, di_id)) fails e and e.message == ended
    expect party.di.send(Server.line.leave(party.id)) fails e and e.message == ended
  })
}

test "a friend can't end or delete it, nor the host from a stale screen" with scenarios {
  play(() => {
    party = started()
    expect party.ann.send(Server.endings.end_early(party.id, Seen.of(3))) fails e
      and e.message == "Nobody has retold it yet."
    retell(party.bo, party.id, "*Crow. Owl. Bell. Key.")
    expect party.bo.send(Server.endings.end_early(party.id, Seen.of(4))) fails e
      and e.kind is :forbidden
    expect party.bo.send(Server.endings.delete(party.id, Seen.of(4))) fails e
      and e.kind is :forbidden
    expect party.ann.send(Server.endings.end_early(party.id, Seen.of(3))) fails e
      and e.message == has_grown
    expect party.ann.send(Server.endings.delete(party.id, Seen.of(3))) fails e
      and e.message == has_grown
    expect line_of(party.ann, party.id) == ["cy*", "di"]
  })
}

test "deleting a tale leaves none of it, and tells whoever is writing" with scenarios, test_tabs {
  play(() => {
    party = started()
    retell(party.bo, party.id, "*Crow. Owl. Bell. Key.")
    (host, writer) = (party.ann.open_tab(party.address()), party.cy.open_tab(party.address()))
    expect stored_rows("versions").size == 2
    host.click("Host's options")
    host.click("Delete this tale")
    host.click("Delete")
    expect host.address() == "/" and host.is_visible("No bones yet")
    expect stored_rows(each("tales", "versions", "heaps")).is_empty()
    expect becomes_true(5s, () => writer.screen().contains("This tale has been deleted"))
  })
}

// Each row of the ending's list of those who never wrote, as "di: Didn't get a turn".
fn non_writers(tab: BrowserTab) -> List<Text> {
  (names, notes) = (tab.texts(css(".player-name")), tab.texts(css(".player-note")))
  List.filled_by(names.size, at => "{names[at]}: {notes[at]}")
}

test "an ending names those left in line, and then its readers" with scenarios, test_tabs {
  play(() => {
    (party, ed) = (timed(:ten_minutes), joined("ed"))
    party.invite(ed)
    retell(party.bo, party.id, "*Crow. Owl. Bell. Key.")
    wait_until(9, 10)
    party.di.send(Server.line.put_off(party.id, id_of(party, "di")))
    ed.send(Server.line.put_off(party.id, id_of(party, "ed")))
    wait_until(9, 21)
    expect line_of(party.ann, party.id) == ["di*", "ed"]
    party.end_early()

    for member in [copy party.ann, copy party.bo, copy party.cy, copy party.di, copy ed] {
      tab = member.open_tab(party.address())
      expect non_writers(tab)
        == ["di: Didn't get a turn", "ed: Didn't get a turn", "cy: Ran out of time"]
      expect not ["Leave", "Remove", "Put back"].any(offer => tab.screen().contains(offer))
    }

    stranger = joined("eve")
    screens =
      [party.address(), "/tales/none"].map(path => stranger.open_tab(path).texts(css("body")))
    expect screens[0] == screens[1]
  })
}

test "an ending has no such list if everyone wrote" with scenarios, test_tabs {
  play(() => {
    party = started()
    for friend in [copy party.cy, copy party.di] { friend.send(Server.line.leave(party.id)) }
    retell(party.bo, party.id, "*Crow. Owl. Bell. Key.")
    tab = party.ann.open_tab(party.address())
    expect tab.is_visible("Versions") and tab.count(css(".non-writers, .player")) == 0
  })
}

type TurnEnd = handed_in | missed | left

test "however a relay goes, everyone in it is shown just who can read it"
    with scenarios, test_tabs {
  turn_ends = [TurnEnd.handed_in, each(TurnEnd.all), each(TurnEnd.all), each(TurnEnd.all)]
  play(() => {
    party = timed(:ten_minutes)
    names: List<Text> = ["ann", "bo", "cy", "di"]
    clients = [copy party.ann, copy party.bo, copy party.cy, copy party.di]
    tabs = clients.map(client => client.open_tab(party.address()))
    for turn in 0..=turn_ends.size {
      holder = party.ann.send(Server.tales.one(party.id)).holder else break
      writer = clients[names.find(holder.name) else panic("they're in the party")]
      match turn_ends.get(turn) {
        some(:handed_in) =>
          retell(writer, party.id, "*{turn}. {heap_for(writer, party.id).join(" ")}")
        some(:missed) => move_clock(10m)
        some(:left) => writer.send(Server.line.leave(party.id, may_end_relay: true))
        none => party.end_early()
      }

      wait(3s)
      let_in =
        [0, 1, 2, 3].filter(at => clients[at].post_call(Server.tales.one(party.id)).status() == 200)
      for at in let_in {
        words = tabs[at].texts(css("main"))[0].words().list().map(word => Text(word))
        expect names.filter(name => words.has(name)) == let_in.map(it => copy names[it])
      }
    }

    expect party.ann.send(Server.tales.one(party.id)).stage is :ended
  })
}
