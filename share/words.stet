// The text that people type. A form shows the message that follows each `where`.
import unicode

pub type PersonName = Text
  where has_words(it) and it.char_count() <= 20, "Enter a name of up to 20 characters."

pub type Label = Text
  where has_words(it) and it.char_count() <= 40, "Enter a name of up to 40 characters."

pub type Title = Text
  where has_words(it) and it.char_count() <= 80, "Say what the job is, in up to 80 characters."

pub type Note = Text where it.char_count() <= 300, "Keep the note to 300 characters."

// A Japanese keyboard types a wide space, which `is_blank` would take for a letter.
fn has_words(text: Str) -> Bool { not unicode.trim(text).is_empty() }

// An account's name has only plain spaces, and none at its ends.
pub fn tidy_name(name: Str) -> Text { unicode.trim(name).replace("\u{3000}", " ") }

pub fn is_same_name(a: Str, b: Str) -> Bool { unicode.name_key(a) == unicode.name_key(b) }

expect not has_words(each("", "  ", "\u{3000}")) and has_words("台所")
expect is_same_name("Floor", " floor ") and not is_same_name("Floor", "Floors")
