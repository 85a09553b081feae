// The sentences of a tale. No two are alike, so a sentence needs no id. That matters, since an id
// could give away who wrote it, or when.
import calls
import random
import ../share/writing { Sentence }
import ./lists { are_distinct }
import ./typed_text { appearance }

// Makes what was typed in `field` into a sentence that looks like none of the `others`.
pub fn new_sentence(typed: Str, others: [Sentence], field: Str) -> Sentence {
  claim if succeeds { looks_new(result, others) and not others.has(result) }

  sentence = typed_text.as_sentence(typed, field)
  if not looks_new(sentence, others) {
    fail calls.invalid("The tale already has that sentence. Write another.", field: field)
  }

  sentence
}

pub fn looks_new(sentence: Str, others: [Sentence]) -> Bool {
  claim result == every other in others { appearance(other) != appearance(sentence) }

  seen = appearance(sentence)
  others.all(other => appearance(other) != seen)
}

pub fn has_one_that_looks_new(version: [Sentence], earlier: [Sentence]) -> Bool {
  claim result == any sentence in version { looks_new(sentence, earlier) }

  version.any(sentence => looks_new(sentence, earlier))
}

// Whether `version` uses every sentence of `earlier` exactly once, and has one more.
pub fn is_retelling(version: [Sentence], earlier: [Sentence]) -> Bool {
  claim result
    == (version.size == earlier.size + 1
      and every sentence in earlier { version.count_of(sentence) == 1 })

  version.size == earlier.size + 1
    and earlier.all(sentence => version.count(other => other == sentence) == 1)
}

// The version that a writer has made, by putting the `earlier` sentences in `order`, and their own
// at `place`.
pub fn retold(earlier: [Sentence], order: [Sentence], place: Int, typed: Str) -> List<Sentence> {
  // Any order of the bones is accepted, with a new sentence in any place.
  claim if are_distinct(earlier) and is_permutation(order, earlier) and 0 <= place <= order.size {
    if new_sentence(typed, earlier, "sentence") returns sentence {
      succeeds and result[place] == sentence
    }
  }

  // What's saved has every bone once, as the writer arranged them, and at `place` a sentence that
  // can be told from them all.
  claim if succeeds {
    is_retelling(result, earlier)
      and result[..place] + result[place + 1..] == order
      and looks_new(result[place], earlier)
  }

  sentence = new_sentence(typed, earlier, "sentence")
  if not (0 <= place <= order.size) { fail calls.invalid("Your sentence has to go in the tale.") }
  var version = order.list()
  version.insert(place, sentence)
  proof if are_distinct(earlier) and is_permutation(order, earlier) { each_is_there_once(earlier) }

  if not is_retelling(version, earlier) {
    fail calls.invalid("Use every bone exactly once. If you have, reload to see the latest heap.")
  }

  version
}

proof fn each_is_there_once(sentences: [Sentence]) {
  require every j in 0..sentences.size {
    every i in 0..j { sentences[i] != sentences[j] }
  }

  claim every sentence in sentences { sentences.count_of(sentence) == 1 }

  if sentences.size > 0 { each_is_there_once(sentences[..sentences.size - 1]) }
}

// Sorting the earlier sentences makes no difference to what counts as a retelling of them.
pub proof fn order_is_ignored(version: [Sentence], loose: [Sentence], earlier: [Sentence]) {
  require is_permutation(loose, earlier)

  claim is_retelling(version, loose) == is_retelling(version, earlier)
  claim if has_one_that_looks_new(version, loose) { has_one_that_looks_new(version, earlier) }
}

// Whether `version` can be read straight off the heap, from start to finish.
pub fn spells_out(heap: [Sentence], version: [Sentence]) -> Bool {
  claim result == any at in 0..=heap.size - version.size { heap[at..at + version.size] == version }

  for at in 0..=heap.size - version.size {
    if heap[at..at + version.size] == version { return true }
  }

  false
}

pub fn spells_out_any(heap: [Sentence], versions: [List<Sentence>]) -> Bool {
  claim result == any version in versions { spells_out(heap, version) }

  versions.any(version => spells_out(heap, version))
}

// Returns `kept` if it will do as a heap of these sentences, and otherwise throws them.
pub fn kept_or_scattered(
  kept: [Sentence],
  sentences: [Sentence],
  earlier: [List<Sentence>],
  seed: u64,
) -> List<Sentence> {
  claim is_permutation(result, sentences) and not spells_out_any(result, earlier)
  claim if is_permutation(kept, sentences) and not spells_out_any(kept, earlier) { result == kept }

  if kept.sorted() == sentences.sorted() and not spells_out_any(kept, earlier) {
    return kept.list()
  }

  scattered(sentences, earlier, seed)
}

// Shuffles the sentences, and again for as long as they spell out one of the `earlier` versions.
// At most one order in six does, so it seldom takes long.
pub fn scattered(sentences: [Sentence], earlier: [List<Sentence>], seed: u64) -> List<Sentence> {
  claim is_permutation(result, sentences)
  claim every version in earlier { not spells_out(result, version) }

  // The versions only ever rule a throw out. They have no other say in how the bones fall.
  claim any attempt: Size {
    is_first_to_fit(result, sentences.sorted(), earlier, seed, attempt)
  }

  // Sorting forgets their order, so even someone who knew the seed couldn't undo the shuffle.
  loose = sentences.sorted()
  var attempt: Size = 0
  loop {
    // Every throw so far has been ruled out.
    invariant every past in 0..attempt { spells_out_any(thrown(loose, seed, past), earlier) }

    heap = thrown(loose, seed, attempt)
    if not spells_out_any(heap, earlier) { return heap }

    attempt += 1
  }
}

fn thrown(loose: [Sentence], seed: u64, attempt: Size) -> List<Sentence> {
  claim is_permutation(result, loose)

  var heap = loose.list(), rng = random.new(i128(seed) + i128(attempt) * 0x1_0000_0000)
  rng.shuffle(edit heap)
  heap
}

pub spec fn is_first_to_fit(
  heap: [Sentence],
  loose: [Sentence],
  earlier: [List<Sentence>],
  seed: u64,
  attempt: Size,
) -> Bool {
  heap == thrown(loose, seed, attempt)
    and every past in 0..attempt { spells_out_any(thrown(loose, seed, past), earlier) }
}
