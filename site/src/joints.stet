// Which sentences stayed joined through the retellings.
import fields

pub data Joint {
  first: Text,
  second: Text,
  strength: Int,
  chances: Int,  // how many versions have both sentences
}

pub Joint is fields.Fields

// A joint is unbroken if it has been retold, and no writer has parted it since it could be made.
pub fn Joint.is_unbroken(self) -> Bool { @strength > 1 and @strength == @chances }

pub fn is_joined(version: [Text], first: Str, second: Str) -> Bool {
  for at in 1..version.size {
    if version[at - 1] == first and version[at] == second { return true }
  }

  false
}

pub fn between(versions: [List<Text>], first: Str, second: Str) -> Joint {
  claim result.strength == versions.count(version => any at in 0..version.size - 1 {
    version[at] == first and version[at + 1] == second
  })

  // So a joint is never shown as holding in more versions than it could have.
  claim result.strength <= result.chances <= versions.size

  Joint {
    first,
    second,
    strength: versions.count(version => is_joined(version, first, second)),
    chances: versions.count(version => version.has(first) and version.has(second)),
  }
}

// Every joint that any version has, strongest first. Of two that are as strong, the one that was
// parted less often comes first.
pub fn all_in(versions: [List<Text>]) -> List<Joint> {
  var pairs = Set<(Text, Text)>()
  for version in versions {
    for at in 1..version.size { pairs.add((version[at - 1], version[at])) }
  }

  var found = List<Joint>()
  for (first, second) in pairs { found.push(between(versions, first, second)) }
  found.sorted_by(joint => (-joint.strength, joint.chances))
}
