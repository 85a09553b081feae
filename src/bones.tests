import unicode

test "a sentence is put on one line, with single spaces" {
  expect new_sentence("  The bell\n\trang\u{a0} twice. ", [], "sentence") == "The bell rang twice."
}

test "a sentence is refused if nothing of it would show" {
  expect new_sentence(
    each("", " \n", "\u{a0}", "\u{200b} \u{200b}", "\u{2800}", "\u{7f}"),
    [],
    "sentence",
  ) fails e and e.kind is :invalid
}

test "a sentence is refused if it only differs in how it was typed" {
  typed = each("Café shut.", " Café  shut.", "Cafe\u{301} shut.")
  expect new_sentence(typed, ["Café shut."], "sentence") fails e
    and e.message == "The tale already has that sentence. Write another."
}

test "a sentence is refused if it only differs in what can't be seen" {
  // Each of these hides a character in "Café fills up...", or draws some of it another way.
  disguised: Sentence = each(
    "Café fills up...\u{200b}",
    "\u{2060}Café fills up...",
    "Café fi\u{ad}lls up...",
    "Café \u{200b} fills up...",
    "Cafe\u{34f}\u{301} fills up...",
    "Café fills up...\u{fe0f}\u{e0041}\u{fff9}",
    "Café fills up...\u{3164}",
    "Café fills up...\u{7f}",
    "Café\u{2800}fills up...",
    "Café \u{fb01}lls up\u{2026}",
  )
  taken = "The tale already has that sentence. Write another."
  expect new_sentence(disguised, ["Owl.", "Café fills up..."], "sentence") fails e
    and e.message == taken
  expect new_sentence("Café fills up...", [disguised], "sentence") fails e and e.message == taken
}

test "no invisible character makes a sentence new, wherever it's put" {
  hidden = unicode.property_ranges("Default_Ignorable_Code_Point") else panic("it's a property")
  for range in hidden.chunks(2) {
    for code in range[0]..=range[1] {
      c = Char.of(code) else panic("none is a surrogate")
      for disguised in ["{c}A b.", "A{c} b.", "A {c} b.", "A b{c}.", "A b.{c}"] {
        expect not looks_new(disguised, ["A b."])
      }
    }
  }
}

test "a sentence that can be told apart is kept as it was written" {
  // The last two are an astronaut and a Persian word, which each need an invisible character.
  typed = each(
    "café shut.",
    "Cafe shut.",
    "Café shut!",
    "Caféshut.",
    "\u{1f469}\u{200d}\u{1f680}",
    "می\u{200c}رود",
  )
  expect new_sentence(typed, ["Café shut."], "sentence") == typed
}

test "a tale that already has two sentences that look alike can still be retold" {
  earlier: List<Sentence> = ["A.", "A.\u{200b}", "B."]
  expect retold(earlier, earlier, 3, "C.") == earlier + ["C."]
}

test "a sentence may have 200 characters, and no more" {
  expect new_sentence("é".repeat(200), [], "sentence").char_count() == 200
  expect new_sentence("é".repeat(201), [], "sentence") fails e and e.kind is :invalid
}

test "a heap spells out a version that runs unbroken anywhere in it" {
  version: List<Sentence> = ["a", "b", "c"]
  expect spells_out(["a", "b", "c", "d"], version) and spells_out(["d", "a", "b", "c"], version)
  expect not spells_out(["a", "b", "d", "c"], version) and not spells_out(["c", "b", "a"], version)
}

test "three bones fall about as often in each order but the host's" {
  opening: List<Sentence> = ["b", "c", "a"]
  var tally = Map<Text, Int>()
  for seed in 0..1000 {
    tally.get_or_insert(scattered(opening, [opening], u64(seed)).join(""), 0) += 1
  }

  expect tally.keys().sorted() == ["abc", "acb", "bac", "cab", "cba"]
  expect tally.all((_, count) => 160 <= count <= 240)
}

test "a shuffle doesn't depend on the order that the sentences came in" (seed: u64) {
  expect scattered(["a", "b", "c", "d"], [], seed) == scattered(["c", "a", "d", "b"], [], seed)
}

test "the new sentence can go first, last or between any two" {
  retellings = [0, 1, 2, 3].map(place => retold(["a", "b", "c"], ["c", "a", "b"], place, "x"))
  expect retellings.map(version => version.join("")) == ["xcab", "cxab", "caxb", "cabx"]
  expect retold(["a", "b", "c"], ["c", "a", "b"], each(-1, 4), "x") fails e and e.kind is :invalid
}

test "a retelling is accepted just when its order has each bone once" (picks: List<u8>) {
  pool: List<Sentence> = ["a", "b", "c", "x", "z"]
  order = picks.first_items(each(2, 3, 4)).map(pick => copy pool[pick % 5])
  is_accepted = not (retold(["a", "b", "c"], order, 0, "x") fails _)
  expect is_accepted == (order.sorted() == ["a", "b", "c"])
}
