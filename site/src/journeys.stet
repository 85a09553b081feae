// Where each sentence went, from one version to the next.
import ../../src/tales { Telling }

// The parts of a body, from the top.
pub type Region = head | chest | waist | knees | toe

// A sentence is at `index` in a version whose last index is `last`.
pub data Place { index: Int, last: Int }

// Versions differ in length, so places are compared by how far down the body they are.
pub fn Place.region(self) -> Region {
  // Only the first sentence is at the head, and only the last is at the toe.
  claim (result is :head) == (@index == 0)
  claim (result is :toe) == (@index == @last and @index != 0)

  if @index == 0 { return :head }
  if @index == @last { return :toe }
  if @index * 2 < @last { :chest } else if @index * 3 <= @last * 2 { :waist } else { :knees }
}

// This is 0 at the head, and 1 at the toe.
pub fn Place.depth(self) -> F64 { F64(@index) / F64(@last) }

pub data Journey {
  key sentence: Text,
  writer: Text,
  born: Int,            // the index of the first version that has it
  places: List<Place>,  // one for that version, and one for each after it

  // Whether it ever changed sides with another. Its place also shifts as others are added.
  has_moved: Bool,
}

// Whether the journey starts at the first version that has its sentence, under that one's writer,
// and has the sentence's place in each version from there to the last.
spec fn is_true_to(journey: Journey, tellings: [Telling]) -> Bool {
  0 <= journey.born < tellings.size
    and journey.writer == tellings[journey.born].writer
    and (every at in 0..journey.born { not tellings[at].sentences.has(journey.sentence) })
    and journey.places.size == tellings.size - journey.born
    and every step, place in journey.places {
      version = tellings[journey.born + step].sentences
      place.last == version.size - 1 and version.get(place.index) == journey.sentence
    }
}

// One for each sentence, in the order that they were written.
pub fn all_in(tellings: [Telling]) -> List<Journey> {
  claim every telling in tellings {
    every sentence in telling.sentences {
      any journey in result { journey.sentence == sentence }
    }
  }

  claim every j in 0..result.size {
    every i in 0..j { result[i].sentence != result[j].sentence }
  }

  claim every journey in result { is_true_to(journey, tellings) }
  claim every journey in result {
    journey.has_moved == changed_sides(journey.sentence, tellings)
  }

  claim result.is_sorted_by(journey => journey.born)

  var journeys = List<Journey>()
  for born, telling in tellings {
    invariant journeys.is_sorted_by(journey => journey.born),
      every journey in journeys { journey.born <= born }

    for sentence in telling.sentences {
      invariant journeys.is_sorted_by(journey => journey.born),
        every journey in journeys { journey.born <= born }

      if not journeys.any(journey => journey.sentence == sentence) {
        places = tellings[born..].map(later => place_in(later.sentences, sentence))
        has_moved = changed_sides(sentence, tellings)
        journeys.push(Journey { sentence, writer: telling.writer, born, places, has_moved })
      }
    }
  }

  journeys
}

fn place_in(version: [Text], sentence: Str) -> Place {
  index = version.find(sentence) else panic("a retelling has every earlier sentence")
  Place { index, last: version.size - 1 }
}

// Whether some other sentence is above this one in one version, and below it in another. The last
// version has them all.
fn changed_sides(sentence: Str, tellings: [Telling]) -> Bool {
  claim result
    == (tellings.last() is some(last) and any other in last.sentences {
      (any one in tellings { (gap(one.sentences, other, sentence) else 0) > 0 })
        and any another in tellings { (gap(another.sentences, other, sentence) else 0) < 0 }
    })

  last = tellings.last() else return false
  last.sentences.any(
    other => is_ever_above(other, sentence, tellings) and is_ever_above(sentence, other, tellings)
  )
}

fn is_ever_above(upper: Str, lower: Str, tellings: [Telling]) -> Bool {
  tellings.any(
    telling => telling.sentences.find(lower) is some(at) and telling.sentences[..at].has(upper)
  )
}

// How far down from one sentence another is, or none unless the version has both.
spec fn gap(version: [Text], from: Str, to: Str) -> Int? {
  (try version.find(to)) - (try version.find(from))
}

// The highest and the lowest region that it was in, in the order that it first reached them.
fn Journey.extremes(self) -> (Region, Region) {
  levels = @places.map(place => Int(place.region()))
  (top, bottom) = (levels.min() else 0, levels.max() else 0)
  (highest, lowest) = (Region.all[top], Region.all[bottom])
  is_downward = (levels.find(top) else 0) <= (levels.find(bottom) else 0)
  if is_downward { (highest, lowest) } else { (lowest, highest) }
}

// How many regions apart its extremes are, or 0 if it never moved. From head to toe is 4.
pub fn Journey.reach(self) -> Int {
  claim (result > 0)
    == (@has_moved and any one in @places {
      any other in @places { one.region() != other.region() }
    })

  if not @has_moved { return 0 }
  (from, to) = @extremes()
  (Int(from) - Int(to)).abs()
}

pub fn Journey.has_wandered(self) -> Bool {
  claim result
    == (@has_moved and any high in @places {
      any low in @places { Int(low.region()) - Int(high.region()) >= 3 }
    })

  @reach() >= 3
}

pub fn Journey.summary(self) -> Text {
  (from, to) = @extremes()
  if @places.size == 1 { return "The newest bone" }
  if not @has_moved { return "Never moved" }
  if from == to { return "Stayed at the {from.name}" }
  "{if @has_wandered() { "Wandered" } else { "Drifted" }} from {from.name} to {to.name}"
}
