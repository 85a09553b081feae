// Keeps what one person typed from rearranging the text around it.
import unicode

// A name, a title or a sentence, as it has to be put on a screen. The marks that go round it have
// the browser lay it out by itself. Unlike a <bdi>, they also work in a question or a tab's title.
pub fn isolated(typed: Str) -> Text {
  line = without_controls(typed)
  if line.chars.any(is_right_to_left) { "\u{2068}{line}\u{2069}" } else { line }
}

// Takes out whatever could reach past the text's end, even from an isolate. What's typed today is
// saved that way, but an early release saved such characters, and a version is never changed.
pub fn without_controls(typed: Str) -> Text {
  var line = ""
  for c in typed.chars {
    if not sets_direction(c) {
      line.push_char(if is_control(c) { ' ' } else { c })
    }
  }

  line
}

// Each of these begins or ends a run of text in one direction. A run that's left open goes on to
// the end of the paragraph, through other people's sentences.
fn sets_direction(c: Char) -> Bool { c is '\u{202a}'..='\u{202e}' | '\u{2066}'..='\u{2069}' }

// Several of these end a paragraph, and with it any isolate.
fn is_control(c: Char) -> Bool { c < ' ' or c is '\u{7f}'..='\u{9f}' | '\u{2029}' }

// Whether more of the sentences begin with a right-to-left letter than with any other.
pub fn run_right_to_left(sentences: [Text]) -> Bool {
  letters = sentences.filter_map(sentence => sentence.chars.list().first_where(unicode.is_letter))
  letters.count(is_right_to_left) * 2 > letters.size
}

// The right-to-left mark, and the blocks that Unicode keeps for such scripts and their digits.
fn is_right_to_left(c: Char) -> Bool {
  c is '\u{200f}' | '\u{590}'..='\u{8ff}' | '\u{fb1d}'..='\u{fdff}' | '\u{fe70}'..='\u{fefc}'
    | '\u{10800}'..='\u{10fff}' | '\u{1e800}'..='\u{1efff}'
}

test run_right_to_left {
  ["שלום.", "“ليلى”", "3 עזים."]               => true
  ["Owl.", "שלום.", "עז."]                     => true
  ["שלום.", "Owl.", "Key."]                    => false
  ["שלום.", "עז.", "Owl.", "Key."]             => false
  ["שלום.", "1, 2, 3.", "🦴"]                  => true
  ["\u{200f}Owl.", "\u{200f}Bell.", "Key עז."] => false
  ["1.", "2.", "3."]                           => false
}
