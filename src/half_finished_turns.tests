// A half-finished turn, in a browser that people sign in to and out of.
import test_tabs { BrowserTab, css }
import server/scenarios { TestClient, anonymous, as_user, becomes_true, checkpoint, move_clock }
import ./account
import ./helpers/mailbox { mailed_code }
import ./helpers/parties { Party, heap_for, id_of, line_of, start_relay, started }
import ./helpers/people { sign_in_by_form }
import ./helpers/writers { hand_in, move_to_head }
import ./line
import ./main { play }
import ./news
import ./tales

const bos_order: List<Text> = ["Key.", "My draft.", "Owl.", "Bell."]

// Returns Bo's tab.
fn half_finish(party: Party) -> BrowserTab {
  tab = party.bo.open_tab(party.address())
  tab.type("Your sentence", "My draft.")
  for bone in ["Bell.", "Owl.", "your sentence", "Key."] { move_to_head(tab, bone) }
  tab
}

// The server forgets the session, and the browser isn't told.
fn end_session(member: TestClient) { _ = member.post("/_calls/sign_out", "\{}") }

fn reset_and_sign_in(tab: BrowserTab, name: Str, password: Str = "another-password") {
  since = checkpoint()
  tab.visit("/forgot-password")
  tab.type("Email", "{name}@example.com")
  tab.click("Send a link")
  tab.visit("/reset#{mailed_code(since, name)}")
  tab.type("Password", password)
  tab.click("Set password")
  tab.click("Sign in with it")
  sign_in_by_form(tab, name, password)
}

test "a half-finished turn outlasts a reset of its writer's password" with scenarios, test_tabs {
  is_signed_in = each(false, true)
  play(() => {
    party = started()
    tab = half_finish(party)
    if not is_signed_in { end_session(party.bo) }
    reset_and_sign_in(tab, "bo")
    tab.click("The Well")
    expect tab.value("Your sentence") == "My draft."
    expect tab.texts(css(".bone-text")) == bos_order
    hand_in(tab)
    expect tab.texts(css(".own-version")) == ["Key. My draft. Owl. Bell."]
  })
}

test "someone else who resets their password in that browser isn't shown it"
    with scenarios, test_tabs {
  is_signed_in = each(false, true)
  play(() => {
    party = started()
    tab = half_finish(party)
    party.ann.send(Server.line.put_off(party.id, id_of(party, "bo")))
    heap = heap_for(party.cy, party.id)
    if not is_signed_in { end_session(party.bo) }
    reset_and_sign_in(tab, "cy")
    tab.click("The Well")
    expect tab.texts(css(".me .wide-only")) == ["cy"] and tab.value("Your sentence") == ""
    expect tab.texts(css(".bone-text"))[..3] == heap and not tab.screen().contains("My draft.")
  })
}

test "signing out erases it" with scenarios, test_tabs {
  play(() => {
    party = started()
    (heap, tab) = (heap_for(party.bo, party.id), half_finish(party))
    tab.click("Sign out")
    sign_in_by_form(tab, "bo", "a-password")
    tab.click("The Well")
    expect tab.value("Your sentence") == "" and tab.texts(css(".bone-text"))[..3] == heap
  })
}

test "each tale keeps its own, until it's handed in or its writer signs out"
    with scenarios, test_tabs {
  signs_out = each(false, true)
  play(() => {
    party = started()
    (first, second) = (party.address(), "/tales/{start_relay(party.ann, [party.bo])}")
    tab = party.bo.open_tab(first)
    tab.type("Your sentence", "One.")
    expect sentence_at(tab, second) == ""
    tab.type("Your sentence", "Two.")
    expect sentence_at(tab, first) == "One."
    if signs_out {
      tab.click("Sign out")
      sign_in_by_form(tab, "bo", "a-password")
      expect sentence_at(tab, first) == "" and sentence_at(tab, second) == ""
    } else {
      hand_in(tab)
      expect party.bo.send(Server.tales.one(party.id)).my_version.has("One.")
      expect sentence_at(tab, second) == "Two."
    }
  })
}

fn sentence_at(tab: BrowserTab, address: Str) -> Text {
  tab.visit(address)
  tab.value("Your sentence")
}

// Returns Bo's tab, once it has noticed.
fn end_session_while_writing(party: Party) -> BrowserTab {
  tab = half_finish(party)
  end_session(party.bo)
  expect becomes_true(1m, () => tab.is_visible("Your session has ended."))
  tab
}

test "it's hidden when the session ends, and is back when its writer signs in there"
    with scenarios, test_tabs {
  play(() => {
    tab = end_session_while_writing(started())
    expect tab.is_visible("Sign in") and tab.title() == "Sign in again"
    expect not bos_order.any(bone => tab.screen().contains(bone))
    expect not tab.is_visible("Your sentence")
    sign_in_by_form(tab, "bo", "a-password")
    expect tab.title() == "The Well" and tab.value("Your sentence") == "My draft."
  })
}

test "someone else who signs in there isn't shown it" with scenarios, test_tabs {
  play(() => {
    party = started()
    tab = end_session_while_writing(party)
    party.ann.send(Server.line.put_off(party.id, id_of(party, "bo")))
    sign_in_by_form(tab, "cy", "a-password")
    expect tab.value("Your sentence") == ""
    expect tab.texts(css(".bone-text:not(.new-bone)")) == heap_for(party.cy, party.id)
  })
}

test "one that an earlier release saved is still there, until a sign-out"
    with scenarios, test_tabs {
  resets = each(false, true)
  play(() => {
    party = started()
    tab = party.bo.open_tab("/")
    kept = `{"order":["Key.","","Owl.","Bell."],"sentence":"My draft."}`
    tab.store(:local, "attempt {party.id}", kept)
    if resets {
      end_session(party.bo)
      reset_and_sign_in(tab, "bo", password: "a-password")
    }

    tab.visit(party.address())
    expect tab.texts(css(".bone-text")) == bos_order
    tab.click("Sign out")
    sign_in_by_form(tab, "bo", "a-password")
    tab.click("The Well")
    expect tab.value("Your sentence") == ""
  })
}

// ## Any comings and goings

type Friend = bo | cy
type Entrance = by_password | by_reset
type Exit = signs_out | stays_signed_in | is_signed_out_elsewhere

// A friend comes to the browser, adds a word to their sentence, and goes.
data Sitting { friend: Friend, entrance: Entrance, exit: Exit }

// A change of password ends every other session.
fn end_sessions(name: Str) {
  login = anonymous().post_call(Server.account.sign_in("{name}@example.com", "a-password"))
  as_user(name).with_login(login).send(Server.account.change_password("a-password", "a-password"))
}

fn give_turn_to(party: Party, name: Str) {
  while line_of(party.ann, party.id)[0] != "{name}*" {
    holder = party.ann.send(Server.tales.one(party.id)).holder else panic("it's running")
    party.ann.send(Server.line.put_off(party.id, holder.id))
  }
}

test "whoever comes and goes, each writer finds their own turn until they sign out"
    with scenarios, test_tabs {
  set_time_limit(2m)

  // Each friend comes back at the end, to see what's left.
  sittings = [
    Sitting { friend: :bo, entrance: :by_password, exit: each(Exit.all) },
    Sitting { friend: each(Friend.all), entrance: each(Entrance.all), exit: each(Exit.all) },
    Sitting { friend: :bo, entrance: :by_password, exit: :signs_out },
    Sitting { friend: :cy, entrance: :by_password, exit: :signs_out },
  ]
  play(() => {
    (party, tab) = (started(), anonymous().open_tab("/"))
    for member in [copy party.bo, copy party.cy] { member.send(Server.news.set_wanted(false)) }
    var kept = Map<Text, Text>(), is_taken = false
    for Sitting { friend, entrance, exit } in sittings {
      name = friend.name

      // A browser that's signed in offers no other way in.
      if entrance is :by_reset or is_taken {
        move_clock(10m)  // Links are mailed no more often.
        reset_and_sign_in(tab, name, password: "a-password")
      } else {
        sign_in_by_form(tab, name, "a-password")
      }

      give_turn_to(party, name)
      tab.visit(party.address())
      edit sentence = kept.get_or_insert(name, "")
      expect tab.texts(css(".me .wide-only")) == [name] and tab.value("Your sentence") == sentence
      sentence.add(name)
      tab.type("Your sentence", sentence)

      is_taken = exit is :stays_signed_in
      match exit {
        :signs_out => {
          tab.click("Sign out")
          sentence.clear()
        }
        :stays_signed_in => {}
        :is_signed_out_elsewhere => {
          end_sessions(name)
          tab.visit("/")
        }
      }
    }
  })
}
