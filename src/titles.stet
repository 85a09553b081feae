// What a tale is called.
import ../share/writing { Title }
import ./access
import ./state { State }
import ./tale { Tale }
import ./typed_text { can_be_seen }

const untitled: Title = "Untitled tale"

// The most of a sentence that a name shows, in characters.
const max_excerpt = 60

// The tale's name, for one person or for a visitor. A first sentence gives away how the opening is
// arranged, so it only names the tale for those who may read that.
pub fn shown_to(db: State, person_id: Text?, id: Str, tale: Tale) -> Title {
  // A title is never passed over. Without one, only the opening has a say, and not a retelling.
  claim if tale.title is some(title) and can_be_seen(title) {
    result == title
  } else if person_id is some(reader_id)
      and access.may_read_opening(reader_id, tale)
      and access.written_by(db, id, tale.host_id) is some(opening) {
    result == from_sentence(opening[0])
  } else {
    result == "Untitled tale"
  }

  // An early release let in titles that have nothing to see.
  if tale.title is some(title) and can_be_seen(title) { return title }
  reader_id = person_id else return untitled
  opening = access.readable_opening(db, reader_id, id, tale) else return untitled
  from_sentence(opening.sentences[0])
}

fn from_sentence(sentence: Str) -> Title {
  claim result.char_count() <= 61
  claim if sentence.char_count() <= 60 and can_be_seen(sentence) { result == sentence }
  claim never panics

  if sentence.char_count() <= max_excerpt {
    return if can_be_seen(sentence) { Title(sentence) } else { untitled }
  }

  // If a word ends at the last character that fits, its space is one further on.
  (words, rest) = sentence.first_chars(max_excerpt + 1).cut_last(' ')
  if rest is not none and can_be_seen(words) { Title("{words}…") } else { untitled }
}
