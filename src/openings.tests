import test_tabs { BrowserTab, css }
import server/scenarios
import ./endings
import ./helpers/parties { begin, gather, invite, opening, retell }
import ./helpers/people { joined }
import ./main { play }
import ./tales
import ./turns

fn type_opening(tab: BrowserTab, third: Str) {
  tab.type("Title", "The Well")
  tab.type("First sentence", "Owl.")
  tab.type("Second sentence", " Bell.")
  tab.type("Third sentence", third)
}

test "a host writes three different sentences, and can rewrite them" with scenarios, test_tabs {
  play(() => {
    tab = joined("ann").open_tab("/")
    tab.click("Begin a tale")
    type_opening(tab, "Bell. ")
    tab.click("Begin the tale")
    expect tab.is_visible("The tale already has that sentence. Write another.")
    tab.type("Third sentence", "Key.")
    tab.click("Begin the tale")
    expect tab.texts(css(".own-version")) == ["Owl. Bell. Key."]

    tab.click("Edit")
    tab.type("Title", "The Ferry")
    tab.type("First sentence", "Crow.")
    tab.click("Save")
    expect tab.texts(css("h1")) == ["The Ferry"]
    expect tab.texts(css(".own-version")) == ["Crow. Bell. Key."]
  })
}

test "an opening can't have two sentences that look the same" with scenarios {
  play(() => {
    twins = Opening { ..opening, first: "A.", third: "A.\u{200b}" }
    expect joined("ann").send(Server.openings.create(twins)) fails e
      and e.message == "The tale already has that sentence. Write another."
  })
}

test "a stranger can't tell that a tale exists, or rewrite it" with scenarios {
  play(() => {
    (id, eve) = (begin(joined("ann")), joined("eve"))
    change = Edit.of(opening, Opening { ..opening, first: "Crow." })
    expect eve.send(Server.tales.one(id)) fails e and e.kind is :not_found
    expect eve.post_call(Server.tales.one(id)).body == eve.post_call(Server.tales.one("none")).body
    expect eve.send(Server.openings.mine(id)) fails e and e.kind is :not_found
    expect eve.send(Server.openings.rewrite(id, change)) fails e and e.kind is :not_found
  })
}

test "the host of 500 tales can play on, but has to delete one to begin another" with scenarios {
  set_time_limit(5m)
  play(() => {
    (ann, bo) = (joined("ann"), joined("bo"))

    // The tales that she has only joined don't count.
    _ = gather(bo, [ann])
    ids = List.filled_by(500, _ => begin(ann))
    expect begin(ann) fails e and e.message == "You host 500 tales. Delete one to make room."

    _ = gather(bo, [ann])
    _ = ann.send(Server.openings.rewrite(ids[0], Edit.of(opening, opening)))
    invite(ann, ids[0], bo)
    ann.send(Server.turns.start(ids[0]))
    retell(bo, ids[0], "*Crow. Owl. Bell. Key.")
    expect ann.send(Server.tales.mine()).size == 502

    ann.send(Server.endings.delete(ids[0], calls.Seen.of(4)))
    _ = begin(ann)
  })
}
