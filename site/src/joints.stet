// Which sentences stayed joined through the retellings.
import fields
import ../../src/tales { Telling }

pub data Joint {
  first: Text,
  second: Text,
  strength: Int,
  chances: Int,  // how many versions have both sentences
}

pub Joint is fields.Fields

// A joint is unbroken if it has been retold, and no writer has parted it since it could be made.
pub fn Joint.is_unbroken(self) -> Bool { @strength > 1 and @strength == @chances }

pub fn is_joined(version: [Text], first: Str, second: Str) -> Bool {
  for at in 1..version.size {
    if version[at - 1] == first and version[at] == second { return true }
  }

  false
}

// The number of versions in which `first` comes directly before `second`.
pub spec fn strength_of(tellings: [Telling], first: Str, second: Str) -> Int {
  tellings.count(telling => any at in 0..telling.sentences.size - 1 {
    telling.sentences[at] == first and telling.sentences[at + 1] == second
  })
}

pub fn between(tellings: [Telling], first: Str, second: Str) -> Joint {
  claim result.first == first and result.second == second
  claim result.strength == strength_of(tellings, first, second)

  // So a joint is never shown as holding in more versions than it could have.
  claim result.strength <= result.chances <= tellings.size

  Joint {
    first,
    second,
    strength: tellings.count(telling => is_joined(telling.sentences, first, second)),
    chances: tellings.count(it => it.sentences.has(first) and it.sentences.has(second)),
  }
}

// Every joint that any version has, strongest first. Of two that are as strong, the one that was
// parted less often comes first.
pub fn all_in(tellings: [Telling]) -> List<Joint> {
  // No joint is left out, and none is listed twice or made up.
  claim every telling in tellings {
    version = telling.sentences
    every at in 1..version.size {
      any joint in result {
        joint.first == version[at - 1] and joint.second == version[at]
      }
    }
  }

  claim every j in 0..result.size {
    every i in 0..j {
      (result[i].first, result[i].second) != (result[j].first, result[j].second)
    }
  }

  claim every joint in result {
    joint.strength == strength_of(tellings, joint.first, joint.second) and joint.strength >= 1
  }

  claim every at in 1..result.size { result[at - 1].strength >= result[at].strength }

  pairs = pairs_in(tellings)
  var found = List<Joint>()
  for (first, second) in pairs {
    invariant every pair in pairs {
      _rest.has(pair) or any joint in found { (joint.first, joint.second) == pair }
    }

    found.push(between(tellings, first, second))
  }

  found.sorted_by(joint => (-joint.strength, joint.chances))
}

// Each two sentences that are next to each other in some version.
fn pairs_in(tellings: [Telling]) -> Set<(Text, Text)> {
  claim every telling in tellings {
    version = telling.sentences
    every at in 1..version.size { result.has((version[at - 1], version[at])) }
  }

  claim every (first, second) in result { strength_of(tellings, first, second) >= 1 }

  var pairs = Set<(Text, Text)>()
  for done, telling in tellings {
    version = telling.sentences
    for at in 1..version.size {
      invariant every past in tellings[..done] {
        earlier = past.sentences
        every i in 1..earlier.size { pairs.has((earlier[i - 1], earlier[i])) }
      }

      invariant every i in 1..at { pairs.has((version[i - 1], version[i])) }
      invariant every (first, second) in pairs { strength_of(tellings, first, second) >= 1 }

      pairs.add((version[at - 1], version[at]))
    }
  }

  pairs
}
