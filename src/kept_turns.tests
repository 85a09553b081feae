// A half-finished turn, in a browser that people sign in to and out of.
import test_tabs { BrowserTab, css }
import server/scenarios { TestClient, checkpoint }
import ./account { mailed_code, sign_in_by_form }
import ./helpers { Party, heap_for, id_of, started }
import ./line
import ./main { play }
import ./reset
import ./workbench { hand_in, move_to_head }

const bos_order: List<Text> = ["Key.", "My draft.", "Owl.", "Bell."]

// Returns Bo's tab.
fn half_finish(party: Party) -> BrowserTab {
  tab = party.bo.open_tab(party.address())
  tab.type("Your sentence", "My draft.")
  for bone in ["Bell.", "Owl.", "your sentence", "Key."] { move_to_head(tab, bone) }
  tab
}

// The server forgets the session, and the browser isn't told.
fn end_session(member: TestClient) { _ = member.post("/_calls/sign_out", "\{}") }

fn reset_and_sign_in(tab: BrowserTab, name: Str) {
  since = checkpoint()
  tab.visit("/forgot-password")
  tab.type("Email", "{name}@example.com")
  tab.click("Send a link")
  tab.visit("/reset#{mailed_code(name, since)}")
  tab.type("Password", "another-password")
  tab.click("Set password")
  tab.click("Sign in with it")
  sign_in_by_form(tab, name, "another-password")
}

test "a half-finished turn outlasts a reset of its writer's password" with scenarios, test_tabs {
  is_signed_in = each(false, true)
  play(() => {
    party = started()
    tab = half_finish(party)
    if not is_signed_in { end_session(party.bo) }
    reset_and_sign_in(tab, "bo")
    tab.click("The Well")
    expect tab.value("Your sentence") == "My draft."
    expect tab.texts(css(".bone-text")) == bos_order
    hand_in(tab)
    expect tab.texts(css(".own-version")) == ["Key. My draft. Owl. Bell."]
  })
}

test "someone else who resets their password in that browser isn't shown it"
    with scenarios, test_tabs {
  is_signed_in = each(false, true)
  play(() => {
    party = started()
    tab = half_finish(party)
    party.ann.send(Server.line.put_off(party.id, id_of(party, "bo")))
    heap = heap_for(party.cy, party.id)
    if not is_signed_in { end_session(party.bo) }
    reset_and_sign_in(tab, "cy")
    tab.click("The Well")
    expect tab.texts(css(".me .wide-only")) == ["cy"] and tab.value("Your sentence") == ""
    expect tab.texts(css(".bone-text"))[..3] == heap and not tab.screen().contains("My draft.")
  })
}

test "signing out erases it" with scenarios, test_tabs {
  play(() => {
    party = started()
    (heap, tab) = (heap_for(party.bo, party.id), half_finish(party))
    tab.click("Sign out")
    sign_in_by_form(tab, "bo", "a-password")
    tab.click("The Well")
    expect tab.value("Your sentence") == "" and tab.texts(css(".bone-text"))[..3] == heap
  })
}
