// Keeps what one person typed from rearranging the text around it.
import unicode
import ./controls { without_controls }

// A name, a title or a sentence, as it has to be put on a screen. The marks that go round it have
// the browser lay it out by itself. Unlike a <bdi>, they also work in a question or a tab's title.
pub fn isolated(typed: Str) -> Text {
  // A control could reach past the text's end, even from between those marks.
  line = without_controls(typed)
  if line.chars.any(is_right_to_left) { "\u{2068}{line}\u{2069}" } else { line }
}

// Whether more of the sentences begin with a right-to-left letter than with any other.
pub fn run_right_to_left(sentences: [Text]) -> Bool {
  letters = sentences.filter_map(sentence => sentence.chars.list().first_where(unicode.is_letter))
  letters.count(is_right_to_left) * 2 > letters.size
}

// The right-to-left mark, and the blocks that Unicode keeps for such scripts and their digits.
fn is_right_to_left(c: Char) -> Bool {
  c is '\u{200f}' | '\u{590}'..='\u{8ff}' | '\u{fb1d}'..='\u{fdff}' | '\u{fe70}'..='\u{fefc}'
    | '\u{10800}'..='\u{10fff}' | '\u{1e800}'..='\u{1efff}'
}

test run_right_to_left {
  ["שלום.", "“ليلى”", "3 עזים."]               => true
  ["Owl.", "שלום.", "עז."]                     => true
  ["שלום.", "Owl.", "Key."]                    => false
  ["שלום.", "עז.", "Owl.", "Key."]             => false
  ["שלום.", "1, 2, 3.", "🦴"]                  => true
  ["\u{200f}Owl.", "\u{200f}Bell.", "Key עז."] => false
  ["1.", "2.", "3."]                           => false
}
