// The screens on a phone, in a real browser.
import calls { Edit }
import test_tabs { BrowserTab, css }
import server/scenarios { anonymous, move_clock, wait }
import ./account
import ./clocks
import ./endings
import ./helpers/parties { code_of, retell, started }
import ./helpers/people { joined }
import ./invitations
import ./line
import ./main { play }
import ./openings { Opening }
import ./tales
import ./turns

test "a long name doesn't push the host's screen off the side of a phone"
    with scenarios, test_tabs {
  play(() => {
    party = started()
    _ = party.bo.send(
      Server.account.rename(Edit.of("bo", "Maximiliana Featherstonehaugh-Winterbach"))
    )
    tab = party.ann.open_tab(party.address())
    tab.resize(360, 800)
    expect not tab.overflows_horizontally(css("html"))
  })
}

// Names each screen, or question, that's too wide for a phone.
fn too_wide(tab: BrowserTab, label: Str, paths: [Text], buttons: [Text] = []) -> List<Text> {
  var found = List<Text>()
  tab.resize(360, 800)
  for path in paths {
    tab.visit(path)
    if tab.overflows_horizontally(css("html")) {
      found.push("{label} at {path.first_bytes(6)}{path.cut('?').1 else ""}")
    }
  }

  for button in buttons {
    tab.click(button)
    if tab.overflows_horizontally(css("dialog")) {
      found.push("{label} at {button.first_bytes(6)}")
    }

    tab.click("Cancel")
    wait(1s)
  }

  found
}

test "every screen fits a phone, with the widest words that are allowed" with scenarios, test_tabs {
  set_time_limit(5m)
  play(() => {
    (name, wide) = ("W".repeat(40), "W".repeat(198))
    (ann, bo, cy) = (joined("ann", shown_as: name), joined("bo", shown_as: name), joined("cy"))
    id = ann.send(Server.openings.create(Opening {
      title: "W".repeat(80),
      first: "{wide}1",
      second: "{wide}2",
      third: "{wide}3",
    }))

    code = code_of(ann, id)
    for friend in [copy bo, copy cy] { _ = friend.send(Server.invitations.accept(code)) }

    (host, writer, visitor) = (ann.open_tab("/"), bo.open_tab("/"), anonymous().open_tab("/"))
    screens: List<Text> = ["/", "/tales/{id}"]
    var found = too_wide(visitor, "invited", ["/join/{code}"])
    found += too_wide(host, "gathering", screens + ["/tales/{id}/opening", "/account"])
    found += too_wide(writer, "waiting", screens)

    // Both run out of time, and are put back.
    ann.send(Server.clocks.set_limit(id, :ten_minutes))
    ann.send(Server.turns.start(id))
    for _ in 0..4 {
      move_clock(10m)
      wait(3s)
    }

    found += too_wide(host, "stalled", screens, buttons: ["Remove {name}"])
    found += too_wide(writer, "reading", screens)
    readers = ann.send(Server.tales.one(id)).readers
    expect readers.size == 2
    for reader in readers { ann.send(Server.line.put_back(id, reader.id)) }

    ann.send(Server.turns.start(id))
    found += too_wide(host, "watching", screens, buttons: ["Skip {name} for now", "Remove {name}"])
    found += too_wide(writer, "writing", screens, buttons: ["Leave this tale"])
    retell(bo, id, "*{wide}4 {wide}1 {wide}2 {wide}3")
    _ = joined("di", shown_as: name).send(Server.invitations.accept(code))
    retell(cy, id, "*{wide}5 {wide}4 {wide}1 {wide}2 {wide}3")
    ann.send(Server.endings.end_early(id, calls.Seen.of(5)))
    exhibits = ["skeleton", "versions", "wanderings", "joints"]
    found += too_wide(host, "ended", exhibits.map(exhibit => "/tales/{id}?show={exhibit}"))
    expect found == []
  })
}
