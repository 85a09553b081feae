import test_tabs
import server/scenarios { Checkpoint, checkpoint, kill, start, wait }
import ./helpers { gathered, id_of, retell, started }
import ./line
import ./main { play }
import ./turns

// Who has been mailed what, once the mail has had time to go.
fn mailed(since: Checkpoint) -> List<Text> {
  wait(5m)
  ["ann", "bo", "cy", "di"].flat_map(name => {
    since.outgoing_calls("MAIL {name}@").map(sent => "{name}: {sent.header("subject")}")
  })
}

test "the next writer is mailed a link and no sentences, even after a restart" with scenarios {
  play(() => {
    party = gathered()
    since = checkpoint()
    party.ann.send(Server.turns.start(party.id))
    kill()
    start([])
    expect mailed(since) == ["bo: It's your turn: The Well"]
    sent = copy since.outgoing_calls("MAIL")[0]
    expect sent.contains("https://app.example/tales/{party.id}") and not sent.contains("Owl.")
  })
}

test "a turn that's taken or skipped at once sends no mail" with scenarios {
  play(() => {
    party = started()
    since = checkpoint()
    retell(party.bo, party.id, "*Crow. Owl. Bell. Key.")
    for name in ["cy", "di", "cy"] {
      party.ann.send(Server.line.put_off(party.id, id_of(party, name)))
    }

    expect mailed(since) == ["di: It's your turn: The Well"]
  })
}

test "the others hear of the end, unless they've asked not to" with scenarios, test_tabs {
  play(() => {
    party = started()
    since = checkpoint()
    tab = party.bo.open_tab("/account")
    tab.click("Email me when it's my turn, and when a relay ends")
    retell(party.bo, party.id, "*Crow. Owl. Bell. Key.")
    retell(party.cy, party.id, "*Fog. Crow. Owl. Bell. Key.")
    retell(party.di, party.id, "*Moon. Fog. Crow. Owl. Bell. Key.")
    expect mailed(since)
      == ["ann: The skeleton is ready: The Well", "cy: The skeleton is ready: The Well"]
    tab.reload()
    expect not tab.is_checked("Email me when it's my turn, and when a relay ends")
  })
}
