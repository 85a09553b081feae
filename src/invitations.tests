import tasks
import test_tabs { css, open_tab }
import server/scenarios { anonymous, becomes_true, wait }
import ./helpers/parties { begin, code_of, gather, gathered, id_of, line_of, retell, started }
import ./helpers/people { join_by_form, joined }
import ./line
import ./main { play }
import ./tales

test "a newcomer opens the host's link, signs up and joins" with scenarios, test_tabs {
  play(() => {
    ann = joined("ann")
    id = begin(ann)
    host = ann.open_tab("/tales/{id}")
    host.click("Copy link")
    expect host.copied() == host.value("Invitation link")
    path = "/join/{code_of(ann, id)}"
    expect host.value("Invitation link").ends_with(path)

    friend = open_tab(path, browser: "phone")
    expect friend.is_visible("ann invites you to retell") and friend.is_visible("The Well")
    join_by_form(friend, "bo")
    friend.click("Join the relay")
    expect friend.address() == "/tales/{id}"
    expect not friend.is_visible("Copy link") and not friend.received_text().contains("Owl.")
    expect becomes_true(2s, () => host.texts(css(".player-name")) == ["ann", "bo"])
  })
}

test "opening the link again doesn't earn a second turn" with scenarios {
  play(() => {
    (ann, bo) = (joined("ann"), joined("bo"))
    id = begin(ann)
    code = code_of(ann, id)
    _ = tasks.map_index(3, _ => bo.send(Server.invitations.accept(code)))
    _ = ann.send(Server.invitations.accept(code))
    expect line_of(ann, id) == ["bo"]
    expect bo.send(Server.invitations.look(code)).welcome == :already_in(id)
  })
}

test "only the host gets the link or replaces it, which ends the old one" with scenarios {
  play(() => {
    (ann, bo, eve) = (joined("ann"), joined("bo"), joined("eve"))
    id = gather(ann, [bo])
    code = code_of(ann, id)
    expect bo.send(Server.tales.one(id)).code is none
    expect bo.send(Server.invitations.replace_link(id)) fails e and e.kind is :forbidden

    ann.send(Server.invitations.replace_link(id))
    expect eve.send(Server.invitations.accept(code)) fails e and e.kind is :not_found
    expect anonymous().send(Server.invitations.look(code)) fails e and e.kind is :not_found
    expect line_of(bo, id) == ["bo"]
  })
}

test "a new link is asked about first, and keeps everyone in line" with scenarios, test_tabs {
  play(() => {
    party = gathered()
    (host, old_link) = (party.ann.open_tab(party.address()), party.link())
    host.click("Make a new link")
    host.click("Cancel")
    wait(1s)
    expect party.link() == old_link and host.value("Invitation link").ends_with(old_link)
    host.click("Make a new link")
    host.click("Replace the link")
    expect party.link() != old_link and host.value("Invitation link").ends_with(party.link())

    stranger = joined("eve").open_tab(old_link)
    expect stranger.is_visible("This invitation no longer works. Ask the host for a new link.")
    friend = party.bo.open_tab(party.link())
    friend.click("You're in. Go to the tale")
    expect friend.address() == party.address()
    expect line_of(party.ann, party.id) == ["bo", "cy", "di"]
  })
}

test "someone who can't join is told why, and isn't offered it" with scenarios, test_tabs {
  play(() => {
    party = started()
    party.ann.send(Server.line.remove(party.id, id_of(party, "cy")))
    removed = party.cy.open_tab(party.link())
    expect removed.is_visible("The host has taken you out of this tale.")
    expect not removed.is_visible("Join the relay")

    retell(party.bo, party.id, "*Crow. Owl. Bell. Key.")
    party.end_early()
    late = joined("eve").open_tab(party.link())
    expect late.is_visible("This relay has already ended.")
      and not late.is_visible("Join the relay")
  })
}

test "the twenty-first friend is turned away" {
  var tale = Tale { title: "The Well", host_id: "ann", code: "abc" }
  for number in 1..=20 { tale = tale.joined_by("friend {number}") }
  expect tale.joined_by("late") fails e and e.message == "This tale is full."
}

test "a reader counts among the twenty, and needs room to come back" {
  waiting = List.filled_by(19, number => "friend {number}")
  well = Tale { title: "The Well", host_id: "ann", code: "abc", waiting, misses: ["bo", "bo"] }
  expect well.joined_by("bo").joined_by("late") fails e and e.message == "This tale is full."
  expect well.joined_by("late").joined_by("bo") fails e and e.message == "This tale is full."
}
