// The names, titles and sentences that people type, as they'll be shown to others.
import calls
import unicode
import ../share/directions { without_controls }

// Tidies what was typed in `field`, and refuses it if there'd be nothing to see.
pub fn as_line(typed: Str, field: Str?) -> Text {
  line = tidied(typed)
  if not can_be_seen(line) {
    fail calls.invalid("Write something that can be seen.", field: field)
  }

  line
}

// The second test covers the first, but the prover can't tell that it does.
pub fn can_be_seen(text: Str) -> Bool { not text.is_blank() and not appearance(text).is_empty() }

// What a reader sees of a text. It's only for comparing, since some emoji and some scripts need
// their invisible characters.
pub fn appearance(text: Str) -> Text {
  var visible = ""
  for c in text.chars {
    if not is_invisible(c) { visible.push_char(c) }
  }

  tidied(unicode.nfkc(visible))
}

// This stands in for a picture in copied text. Unicode calls it a symbol, but it isn't drawn.
const object_replacement = '\u{fffc}'

fn is_invisible(c: Char) -> Bool {
  unicode.is_default_ignorable(c) or unicode.category(c) is :format or c == object_replacement
}

// Puts the text on one line with single spaces, as a page would show it.
fn tidied(typed: Str) -> Text {
  var line = ""
  for c in without_controls(typed).chars {
    line.push_char(if is_gap(c) { ' ' } else { c })
  }

  unicode.nfc(line).words().list().join(" ")
}

const blank_braille = '\u{2800}'

fn is_gap(c: Char) -> Bool { c == blank_braille or unicode.trim("{c}").is_empty() }
