// The characters that set the direction of text, taken from Unicode and not from the app.
import unicode

// Every character that Unicode says sets the direction of text.
pub fn direction_characters() -> List<Char> {
  ranges = unicode.property_ranges("Bidi_Control") else panic("it's a property")
  var found = List<Char>()
  for range in ranges.chunks(2) {
    for code in range[0]..=range[1] { found.push(Char.of(code) else panic("none is a surrogate")) }
  }

  found
}

// These only count as a letter of their direction would, and Arabic and Hebrew need them.
pub const marks = "\u{200e}\u{200f}\u{61c}"
