// The text that people type. A form shows the message that follows each `where`.
import unicode

pub type PersonName = Text
  where has_words(it) and it.char_count() <= 20, "Enter a name of up to 20 characters."

pub type Label = Text
  where has_words(it) and it.char_count() <= 40, "Enter a name of up to 40 characters."

pub type Title = Text
  where has_words(it) and it.char_count() <= 80, "Say what the job is, in up to 80 characters."

pub type Note = Text where it.char_count() <= 300, "Keep the note to 300 characters."

// A Japanese keyboard types a wide space, which `is_blank` would take for a letter.
fn has_words(text: Str) -> Bool { not unicode.trim(text).is_empty() }

// A Title or a Label may still look blank, since an earlier release saved such ones. So the server
// tests each that's new or changed, in src/naming.stet.
pub fn looks_blank(text: Str) -> Bool { not has_words(as_seen(text)) }

// Leaves out the characters that show nothing. Braille's empty cell shows as a space.
fn as_seen(text: Str) -> Text {
  var seen = ""
  for letter in text.chars {
    if letter.is_space() or letter is '\u{2800}' {
      seen.push(' ')
    } else if not is_invisible(letter) {
      seen.push_char(letter)
    }
  }

  seen
}

// The ranges are the control characters, and then the marks that a copied reading aid or picture
// leaves behind.
fn is_invisible(letter: Char) -> Bool {
  unicode.is_default_ignorable(letter)
    or letter is '\u{0}'..='\u{1f}' | '\u{7f}'..='\u{9f}' | '\u{fff9}'..='\u{fffc}'
}

// An account's name has only plain spaces, and none at its ends.
pub fn tidy_name(name: Str) -> Text { unicode.trim(name).replace("\u{3000}", " ") }

// Rooms, or a room's surfaces, have the same name if they have the same key.
pub fn place_key(name: Str) -> Text {
  unicode.name_key(unicode.words(in_usual_width(as_seen(name))).join(" "))
}

// Makes "Ｆ" an "F", and "ｶﾞ" a "ガ". NFKC of the whole text would also make "①" a "1".
fn in_usual_width(text: Str) -> Text {
  var usual = ""
  for letter in text.chars {
    if has_other_width(letter) {
      usual.add(unicode.nfkc("{letter}"))
    } else {
      usual.push_char(letter)
    }
  }

  unicode.nfc(usual)
}

// The wide space, and the wide and narrow forms. NFKC takes the forms of the macron and of Korean's
// letters past their usual ones, so those go the same way.
fn has_other_width(letter: Char) -> Bool {
  letter is '\u{3000}' | '\u{ff01}'..='\u{ffee}' | '\u{af}' | '\u{3131}'..='\u{3164}'
}

expect not has_words(each("", "  ", "\u{3000}")) and has_words("台所")
expect place_key("Floor") == place_key(" floor ") and place_key("Floor") != place_key("Floors")
expect place_key("Sink \u{200b} top") == place_key("Sink top")
expect place_key("カ\u{200b}\u{3099}") == place_key("ガ")
