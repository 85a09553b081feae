test "a sentence is put on one line, with single spaces" {
  expect new_sentence("  The bell\n\trang\u{a0} twice. ", [], "sentence") == "The bell rang twice."
}

test "a sentence is refused if nothing of it would show" {
  expect new_sentence(each("", " \n", "\u{a0}", "\u{200b} \u{200b}"), [], "sentence") fails e
    and e.kind is :invalid
}

test "a sentence is refused if it only differs in how it was typed" {
  typed = each("Café shut.", " Café  shut.", "Cafe\u{301} shut.")
  expect new_sentence(typed, ["Café shut."], "sentence") fails e
    and e.message == "The tale already has that sentence. Write another."
}

test "a sentence may have 200 characters, and no more" {
  expect new_sentence("é".repeat(200), [], "sentence").char_count() == 200
  expect new_sentence("é".repeat(201), [], "sentence") fails e and e.kind is :invalid
}
