import random

// Each letter of a word stands for a sentence.
fn versions_of(words: Str) -> List<Telling> {
  words.words()
    .list()
    .map(word => Telling { writer: "", sentences: word.chars.list().map(c => "{c}") })
}

test "a joint counts only where its first sentence is directly before its second" {
  versions = versions_of("abc badc aebcd cdefab")
  expect between(versions, "a", "b").strength == 2
  expect between(versions, "b", "a").strength == 1
  expect between(versions, "a", "c").strength == 0
  expect between(versions, "c", "d") == Joint { first: "c", second: "d", strength: 2, chances: 3 }
}

test "a version's last sentence isn't joined to the next version's first" {
  expect between(versions_of("abc cbad"), "c", "c").strength == 0
  expect all_in([]).is_empty()
}

test "a joint that's in just one version hasn't shown that it's unbroken" {
  versions = versions_of("abc abdc")
  expect between(versions, "a", "b").is_unbroken()
  expect not between(versions, "b", "c").is_unbroken()
  expect not between(versions, "b", "d").is_unbroken()
}

test "the joints of any relay match a search of its text" (seed: u64, turns: u8) {
  var rng = random.new(seed)
  var letters = versions_of("abc")[0].sentences
  var versions = versions_of("abc")
  for turn in 0..turns % 21 {
    letters.push("{Char(u8('d') + u8(turn))}")
    rng.shuffle(edit letters)
    versions.push(Telling { writer: "", sentences: letters })
  }

  (joints, texts) = (all_in(versions), versions.map(version => version.sentences.join("")))
  expect joints.is_sorted_by(joint => -joint.strength)
  expect joints.sum(joint => joint.strength) == versions.sum(version => version.sentences.size - 1)
  for joint in joints {
    expect joint.strength == texts.count(text => text.contains(joint.first + joint.second))
  }
}
