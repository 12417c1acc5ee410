// The text that people type. A form shows the message that follows each `where`.
import unicode

pub type PersonName = Text
  where has_words(it) and it.char_count() <= 20, "Enter a name of up to 20 characters."

pub type Label = Text
  where has_words(it) and it.char_count() <= 40, "Enter a name of up to 40 characters."

pub type Title = Text
  where has_words(it) and it.char_count() <= 80, "Say what the job is, in up to 80 characters."

pub type Note = Text where it.char_count() <= 300, "Keep the note to 300 characters."

// A Japanese keyboard types a wide space, which `is_blank` would take for a letter.
fn has_words(text: Str) -> Bool { not unicode.trim(text).is_empty() }

// An account's name has only plain spaces, and none at its ends.
pub fn tidy_name(name: Str) -> Text { unicode.trim(name).replace("\u{3000}", " ") }

// Rooms, or a room's surfaces, have the same name if they have the same key.
pub fn place_key(name: Str) -> Text { unicode.name_key(in_usual_width(name)) }

// Makes "Ｆ" an "F", and "ｶﾞ" a "ガ". NFKC of the whole text would also make "①" a "1".
pub fn in_usual_width(text: Str) -> Text {
  var usual = ""
  for letter in text.chars {
    if has_other_width(letter) {
      usual.add(unicode.nfkc("{letter}"))
    } else {
      usual.push_char(letter)
    }
  }

  unicode.nfc(usual)
}

// The wide space, and the wide and narrow forms. NFKC takes the forms of the macron and of Korean's
// letters past their usual ones, so those go the same way.
fn has_other_width(letter: Char) -> Bool {
  letter is '\u{3000}' | '\u{ff01}'..='\u{ffee}' | '\u{af}' | '\u{3131}'..='\u{3164}'
}

expect not has_words(each("", "  ", "\u{3000}")) and has_words("台所")
expect place_key("Floor") == place_key(" floor ") and place_key("Floor") != place_key("Floors")
