import tasks
import test_tabs { css, open_tab }
import server/scenarios { anonymous, becomes_true }
import ./helpers/parties { begin, code_of, gather, line_of }
import ./helpers/people { join_by_form, joined }
import ./main { play }
import ./tales

test "a newcomer opens the host's link, signs up and joins" with scenarios, test_tabs {
  play(() => {
    ann = joined("ann")
    id = begin(ann)
    host = ann.open_tab("/tales/{id}")
    host.click("Copy link")
    expect host.copied() == host.value("Invitation link")
    path = "/join/{code_of(ann, id)}"
    expect host.value("Invitation link").ends_with(path)

    friend = open_tab(path, browser: "phone")
    expect friend.is_visible("ann invites you to retell") and friend.is_visible("The Well")
    join_by_form(friend, "bo")
    friend.click("Join the relay")
    expect friend.address() == "/tales/{id}"
    expect not friend.is_visible("Copy link") and not friend.received_text().contains("Owl.")
    expect becomes_true(2s, () => host.texts(css(".player-name")) == ["ann", "bo"])
  })
}

test "opening the link again doesn't earn a second turn" with scenarios {
  play(() => {
    (ann, bo) = (joined("ann"), joined("bo"))
    id = begin(ann)
    code = code_of(ann, id)
    _ = tasks.map_index(3, _ => bo.send(Server.invitations.accept(code)))
    _ = ann.send(Server.invitations.accept(code))
    expect line_of(ann, id) == ["bo"]
    expect bo.send(Server.invitations.look(code)).welcome == :already_in(id)
  })
}

test "only the host gets the link or replaces it, which ends the old one" with scenarios {
  play(() => {
    (ann, bo, eve) = (joined("ann"), joined("bo"), joined("eve"))
    id = gather(ann, [bo])
    code = code_of(ann, id)
    expect bo.send(Server.tales.one(id)).code is none
    expect bo.send(Server.invitations.replace_link(id)) fails e and e.kind is :forbidden

    ann.send(Server.invitations.replace_link(id))
    expect eve.send(Server.invitations.accept(code)) fails e and e.kind is :not_found
    expect anonymous().send(Server.invitations.look(code)) fails e and e.kind is :not_found
    expect line_of(bo, id) == ["bo"]
  })
}

test "the twenty-first friend is turned away" {
  var tale = Tale { title: "The Well", host_id: "ann", code: "abc" }
  for number in 1..=20 { tale = tale.joined_by("friend {number}") }
  expect tale.joined_by("late") fails e and e.message == "This tale is full."
}

test "a reader counts among the twenty, and needs room to come back" {
  waiting = List.filled_by(19, number => "friend {number}")
  well = Tale { title: "The Well", host_id: "ann", code: "abc", waiting, misses: ["bo", "bo"] }
  expect well.joined_by("bo").joined_by("late") fails e and e.message == "This tale is full."
  expect well.joined_by("late").joined_by("bo") fails e and e.message == "This tale is full."
}
