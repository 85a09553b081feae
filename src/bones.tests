test "a sentence is put on one line, with single spaces" {
  expect new_sentence("  The bell\n\trang\u{a0} twice. ", [], "sentence") == "The bell rang twice."
}

test "a sentence is refused if nothing of it would show" {
  expect new_sentence(each("", " \n", "\u{a0}", "\u{200b} \u{200b}"), [], "sentence") fails e
    and e.kind is :invalid
}

test "a sentence is refused if it only differs in how it was typed" {
  typed = each("Café shut.", " Café  shut.", "Cafe\u{301} shut.")
  expect new_sentence(typed, ["Café shut."], "sentence") fails e
    and e.message == "The tale already has that sentence. Write another."
}

test "a sentence may have 200 characters, and no more" {
  expect new_sentence("é".repeat(200), [], "sentence").char_count() == 200
  expect new_sentence("é".repeat(201), [], "sentence") fails e and e.kind is :invalid
}

test "a heap spells out a version that runs unbroken anywhere in it" {
  version: List<Sentence> = ["a", "b", "c"]
  expect spells_out(["a", "b", "c", "d"], version) and spells_out(["d", "a", "b", "c"], version)
  expect not spells_out(["a", "b", "d", "c"], version) and not spells_out(["c", "b", "a"], version)
}

test "three bones fall about as often in each order but the host's" {
  opening: List<Sentence> = ["b", "c", "a"]
  var tally = Map<Text, Int>()
  for seed in 0..1000 {
    tally.get_or_insert(scattered(opening, [opening], u64(seed)).join(""), 0) += 1
  }

  expect tally.keys().sorted() == ["abc", "acb", "bac", "cab", "cba"]
  expect tally.all((_, count) => 160 <= count <= 240)
}

test "a shuffle doesn't depend on the order that the sentences came in" (seed: u64) {
  expect scattered(["a", "b", "c", "d"], [], seed) == scattered(["c", "a", "d", "b"], [], seed)
}

test "the new sentence can go first, last or between any two" {
  retellings = [0, 1, 2, 3].map(place => retold(["a", "b", "c"], ["c", "a", "b"], place, "x"))
  expect retellings.map(version => version.join("")) == ["xcab", "cxab", "caxb", "cabx"]
  expect retold(["a", "b", "c"], ["c", "a", "b"], each(-1, 4), "x") fails e and e.kind is :invalid
}

test "a retelling is accepted just when its order has each bone once" (picks: List<u8>) {
  pool: List<Sentence> = ["a", "b", "c", "x", "z"]
  order = picks.first_items(each(2, 3, 4)).map(pick => copy pool[pick % 5])
  is_accepted = not (retold(["a", "b", "c"], order, 0, "x") fails _)
  expect is_accepted == (order.sorted() == ["a", "b", "c"])
}
