// Where each sentence went, from one version to the next.
import ../../src/tales { Telling }

// The parts of a body, from the top.
pub type Region = head | chest | waist | knees | toe

// A sentence is at `index` in a version whose last index is `last`.
pub data Place { index: Int, last: Int }

// Versions differ in length, so places are compared by how far down the body they are.
pub fn Place.region(self) -> Region {
  // Only the first sentence is at the head, and only the last is at the toe.
  claim (result is :head) == (@index == 0)
  claim (result is :toe) == (@index == @last and @index != 0)

  if @index == 0 { return :head }
  if @index == @last { return :toe }
  if @index * 2 < @last { :chest } else if @index * 3 <= @last * 2 { :waist } else { :knees }
}

// This is 0 at the head, and 1 at the toe.
pub fn Place.depth(self) -> F64 { F64(@index) / F64(@last) }

pub data Journey {
  key sentence: Text,
  writer: Text,
  born: Int,            // the index of the first version that has it
  places: List<Place>,  // one for that version, and one for each after it
}

// One for each sentence, in the order that they were written.
pub fn all_in(tellings: [Telling]) -> List<Journey> {
  var journeys = Map<Text, Journey>()
  for born, telling in tellings {
    for index, sentence in telling.sentences {
      newborn = Journey { sentence, writer: telling.writer, born, places: [] }
      place = Place { index, last: telling.sentences.size - 1 }
      journeys.get_or_insert(sentence, newborn).places.push(place)
    }
  }

  journeys.values()
}

// The highest and the lowest region that it was in, in the order that it first reached them.
fn Journey.extremes(self) -> (Region, Region) {
  levels = @places.map(place => Int(place.region()))
  (top, bottom) = (levels.min() else 0, levels.max() else 0)
  (highest, lowest) = (Region.all[top], Region.all[bottom])
  is_downward = (levels.find(top) else 0) <= (levels.find(bottom) else 0)
  if is_downward { (highest, lowest) } else { (lowest, highest) }
}

// How many regions apart its extremes are. From head to toe is 4.
pub fn Journey.reach(self) -> Int {
  (from, to) = @extremes()
  (Int(from) - Int(to)).abs()
}

pub fn Journey.has_wandered(self) -> Bool { @reach() >= 3 }

pub fn Journey.summary(self) -> Text {
  (from, to) = @extremes()
  if @places.size == 1 { return "The newest bone" }
  if from == to { return "Stayed at the {from.name}" }
  "{if @has_wandered() { "Wandered" } else { "Drifted" }} from {from.name} to {to.name}"
}
