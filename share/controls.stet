// The characters that act on the text around them, in place of being read.

// Drops those that set a direction, and makes a space of each of the others, such as a line break.
// What's typed today is saved that way. An early release saved them as they were, and a version is
// never changed, so this is also done on the way to a screen, a download or a mail.
pub fn without_controls(typed: Str) -> Text {
  var line = ""
  for c in typed.chars {
    if not sets_direction(c) {
      line.push_char(if is_control(c) { ' ' } else { c })
    }
  }

  line
}

// Each of these begins or ends a run of text in one direction. A run that's left open goes on to
// the end of the paragraph, through other people's sentences.
fn sets_direction(c: Char) -> Bool { c is '\u{202a}'..='\u{202e}' | '\u{2066}'..='\u{2069}' }

// Several of these end a paragraph, and with it any isolate.
fn is_control(c: Char) -> Bool { c < ' ' or c is '\u{7f}'..='\u{9f}' | '\u{2029}' }
