// Makes what people type into the names, titles and sentences of share/writing.stet.
import calls
import json { Json }
import unicode
import ../share/controls { without_controls }
import ../share/writing { Sentence, Title, UserName }

// Tidying can lengthen a text, so each of these three tests its limit again afterward.
pub fn as_name(typed: Str, field: Str?) -> UserName {
  UserName.of(as_line(typed, field)) else fail calls.invalid(name_refusal, field: field)
}

pub fn as_sentence(typed: Str, field: Str) -> Sentence {
  Sentence.of(as_line(typed, field)) else fail calls.invalid(sentence_refusal, field: field)
}

// A title may be empty, so it comes as plain text, and hasn't yet been tested as it was typed.
pub fn as_title(typed: Str, field: Str) -> Title? {
  claim if succeeds { (result is none) == not can_be_seen(typed) }

  if not can_be_seen(typed) { return none }
  too_long = calls.invalid(title_refusal, field: field)
  untidied = Title.of(typed) else fail too_long
  Title.of(as_line(untidied, field)) else fail too_long
}

const name_refusal = refusal_of<UserName>()
const sentence_refusal = refusal_of<Sentence>()
const title_refusal = refusal_of<Title>()

// The message after a type's `where`. Code can't name that, so the build gets it by having the type
// refuse an empty text.
fn refusal_of<T: Json + Owned>() -> Text {
  _ = json.decode<T>(`""`) catch error { return "{error.reason}" }
  panic("none of these types can be blank")
}

// Tidies what was typed in `field`, and refuses it if there'd be nothing to see.
fn as_line(typed: Str, field: Str?) -> Text {
  line = tidied(typed)
  if not can_be_seen(line) {
    fail calls.invalid("Write something that can be seen.", field: field)
  }

  line
}

// The second test covers the first, but the prover can't tell that it does.
pub fn can_be_seen(text: Str) -> Bool { not text.is_blank() and not appearance(text).is_empty() }

// What a reader sees of a text. It's only for comparing, since some emoji and some scripts need
// their invisible characters.
pub fn appearance(text: Str) -> Text {
  var visible = ""
  for c in text.chars {
    if not is_invisible(c) { visible.push_char(c) }
  }

  tidied(unicode.nfkc(visible))
}

// This stands in for a picture in copied text. Unicode calls it a symbol, but it isn't drawn.
const object_replacement = '\u{fffc}'

fn is_invisible(c: Char) -> Bool {
  unicode.is_default_ignorable(c) or unicode.category(c) is :format or c == object_replacement
}

// Puts the text on one line with single spaces, as a page would show it. Control characters become
// spaces in `without_controls`, and the other gaps do here.
fn tidied(typed: Str) -> Text {
  var line = ""
  for c in without_controls(typed).chars {
    line.push_char(if is_gap(c) { ' ' } else { c })
  }

  single_spaced(unicode.nfc(line))
}

// Closes up the line breaks and extra spaces that an early release saved, as a page would.
pub fn on_one_line(saved: Str) -> Text { single_spaced(without_controls(saved)) }

fn single_spaced(text: Str) -> Text { text.words().list().join(" ") }

const blank_braille = '\u{2800}'

fn is_gap(c: Char) -> Bool { c == blank_braille or unicode.trim("{c}").is_empty() }
