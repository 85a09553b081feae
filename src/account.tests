import test_tabs { BrowserTab, open_tab }
import server/scenarios { anonymous, checkpoint, stored_rows, wait }
import ./helpers/mailbox { mailed_code }
import ./helpers/parties { gathered, line_of, retell }
import ./helpers/people { joined, post_join, sign_in_by_form }
import ./main { play }
import ./reset
import ./turns

test "signing in takes the right password, which its owner can change" with scenarios, test_tabs {
  play(() => {
    (_, tab) = (joined("ann"), open_tab("/"))
    sign_in_by_form(tab, "ann", "a-wrong-one")
    expect tab.is_visible("Those details don't match an account.")
    sign_in_by_form(tab, "ann", "a-password")
    tab.visit("/account")
    tab.type("Current password", "a-password")
    tab.type("New password", "another-password")
    tab.click("Change password")
    expect tab.is_visible("Your password has been changed.")
  })
}

test "nobody joins without the code that was mailed to their address" with scenarios {
  play(() => {
    since = checkpoint()
    _ = post_join("ann", none)
    expect post_join("bo", mailed_code(since, "ann")).contains("That code is wrong")
    expect anonymous().send(Server.account.sign_in("bo@example.com", "a-password")) fails _
  })
}

test "someone can change the name that their friends see" with scenarios, test_tabs {
  play(() => {
    party = gathered()
    tab = party.bo.open_tab("/account")
    tab.type("The name that your friends see", "Boris")
    tab.click("Change name")
    expect line_of(party.ann, party.id) == ["Boris", "cy", "di"]
  })
}

test "an email address reaches nobody else, at any stage of a tale" with scenarios, test_tabs {
  set_time_limit(2m)
  play(() => {
    since = checkpoint()
    party = gathered()
    invitation = party.link()
    paths: List<Text> = ["/", party.address(), invitation]
    (host, friend) = (party.ann.open_tab("/"), party.cy.open_tab("/"))
    visitor = anonymous().open_tab(invitation)
    look_around([copy host, copy friend], paths)
    party.ann.send(Server.turns.start(party.id))
    retell(party.bo, party.id, "*Crow. Owl. Bell. Key.")
    look_around([copy host, copy friend], paths)
    retell(party.cy, party.id, "*Fog. Crow. Owl. Bell. Key.")
    retell(party.di, party.id, "*Moon. Fog. Crow. Owl. Bell. Key.")
    look_around([copy host, copy friend], paths)

    for (tab, own, shown) in [
      (host, "ann", "Moon."),
      (friend, "cy", "Moon."),
      (visitor, "eve", "The Well"),
    ] {
      received = tab.received_text().replace("{own}@example.com", "")
      expect received.contains(shown) and not received.contains("example.com")
    }

    // No copy is kept where a query could read it.
    expect stored_rows().any(row => row.value.contains("bo@example.com"))
    for table in ["names", "tales", "versions", "heaps"] {
      expect not stored_rows(table).any(row => row.value.contains("example.com"))
    }

    // Nor is it in the log, or in a mail to anyone else.
    for name in ["ann", "bo", "cy", "di"] {
      address = "{name}@example.com"
      expect since.places_reached(address) == [:mail(address)]
    }
  })
}

// Opens each screen in each tab, and lets the mail go.
fn look_around(tabs: [BrowserTab], paths: [Text]) {
  for tab in tabs {
    for path in paths { tab.visit(path) }
  }

  wait(3m)
}

test "a visitor can't tell whether an address has an account" with scenarios {
  play(() => {
    _ = joined("ann")
    answers = ["ann", "nobody"].map(name => {
      [
        post_join(name, none),
        anonymous().post_call(Server.account.sign_in("{name}@example.com", "a-wrong-one")),
        anonymous().post_call(Server.reset.send_link("{name}@example.com")),
      ].map(reply => "{reply.status()} {reply.body}")
    })

    expect answers[0] == answers[1]
  })
}
