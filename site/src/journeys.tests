import random

// Each letter of a word stands for a sentence.
fn summaries(words: Str) -> List<Text> {
  tellings = words.words()
    .list()
    .map(word => Telling { writer: word, sentences: word.chars.list().map(c => "{c}") })

  all_in(tellings).map(journey => "{journey.sentence}: {journey.summary()}")
}

fn regions(count: Int) -> List<Region> {
  List.filled_by(count, index => Place { index, last: count - 1 }.region())
}

test "a body has one head and one toe, and a waist, in order" {
  body = regions(each(3..=23))
  expect body.is_sorted_by(region => Int(region)) and body.has(:waist)
  expect body.count(it => it is :head) == 1 and body.count(it => it is :toe) == 1
}

expect regions(7) == [:head, :chest, :chest, :waist, :waist, :knees, :toe]

test "a journey is told from the extreme that it reached first" {
  expect summaries("abc cbda") == [
    "a: Wandered from head to toe",
    "b: Drifted from waist to chest",
    "c: Wandered from toe to head",
    "d: The newest bone",
  ]
}

test "a sentence that comes back has still wandered" {
  expect summaries("abc bcda abcde")[0] == "a: Wandered from head to toe"
}

test "a sentence hasn't moved just because the tale grew around it" {
  expect summaries(each("abc adbc aedbc", "abc abcd abcde abcdef", "abc dabc edabc"))[..3]
    == ["a: Never moved", "b: Never moved", "c: Never moved"]
}

test "a sentence has moved if another passed it, even a later one that then went back" {
  expect summaries("abc abcd abdce abcdef") == [
    "a: Never moved",
    "b: Never moved",
    "c: Wandered from toe to chest",
    "d: Drifted from toe to waist",
    "e: Never moved",
    "f: The newest bone",
  ]
}

test "sentences that swap within one part of the body have stayed there" {
  expect summaries("abc adbc adbec afdbec adfbgec")[5] == "f: Stayed at the chest"
}

test "the journeys of any relay put its versions back together" (seed: u64, turns: u8) {
  var rng = random.new(seed), letters: List<Text> = ["a", "b", "c"]
  var tellings: List<Telling> = [Telling { writer: "host", sentences: letters }]
  for turn in 0..turns % 21 {
    letters.push("{Char(u8('d') + u8(turn))}")
    rng.shuffle(edit letters)
    tellings.push(Telling { writer: "friend {turn}", sentences: letters })
  }

  var rebuilt = tellings.map(telling => List.filled(telling.sentences.size, Text("")))
  for journey in all_in(tellings) {
    for step, place in journey.places {
      rebuilt[journey.born + step][place.index] += journey.sentence
    }
  }

  expect rebuilt == tellings.map(telling => copy telling.sentences)
}
