// What's asked both of a tale's people and of a version's sentences.

pub fn are_distinct(items: [Text]) -> Bool {
  claim result == every j in 0..items.size {
    every i in 0..j { items[i] != items[j] }
  }

  for at, item in items {
    if items[..at].has(item) { return false }
  }

  true
}
