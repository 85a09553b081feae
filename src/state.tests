// These tests break each rule in `State.rules` on purpose. The mutations never do, so nothing else
// would notice if a rule were weakened or removed.

// The name of the rule that stops `user_id` from making this edit, or "" if none does.
fn broken_rule(before: State, user_id: Str, make_edit: fn(edit State)) -> Text {
  var after = copy before, tx = saved_state.fake_tx(user_id, Moment.epoch(), 0)
  make_edit(edit after)
  saved_state.run_rules(before, after, edit tx)
  if tx.broken_rule is some(rule) { "{rule.text()}" } else { "" }
}

test "nobody sets someone else's name" {
  expect broken_rule(State {}, "ann", db => db.names.put("ann", "Ann")) == ""
  expect broken_rule(State {}, "bo", db => db.names.put("ann", "Ann"))
    == "nobody sets someone else's name"
}

test "nobody hosts a tale in someone else's name" {
  tale = Tale { title: "The Well", host_id: "ann", code: "abc" }
  expect broken_rule(State {}, "ann", db => db.tales.put("well", tale)) == ""
  expect broken_rule(State {}, "bo", db => db.tales.put("well", tale))
    == "nobody hosts a tale in someone else's name"
}

test "nobody writes in someone else's name" {
  version = Private("ann", Version { sentences: ["Owl.", "Bell.", "Key."] })
  expect broken_rule(State {}, "ann", db => db.versions.put(("well", "ann"), version)) == ""
  expect broken_rule(State {}, "bo", db => db.versions.put(("well", each("ann", "bo")), version))
    == "nobody writes in someone else's name"
}
