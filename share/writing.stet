// The limits on what people write. The message after each `where` is shown by a form, and by
// src/typed_text.stet, which tidies what's typed before it's saved.

pub type UserName = Text
  where not it.is_blank() and it.char_count() <= 40, "Enter a name of up to 40 characters."

pub type Title = Text
  where not it.is_blank() and it.char_count() <= 80, "Give it a title of up to 80 characters."

pub const max_sentence_length = 200

pub type Sentence = Text
  where not it.is_blank() and it.char_count() <= max_sentence_length,
    "Write a sentence of up to 200 characters."

// With more, the last writer's heap would be too big to enjoy.
pub const max_friends = 20

// Anyone can make an account, and without this, one could fill the server for everyone.
pub const max_hosted_tales = 500
