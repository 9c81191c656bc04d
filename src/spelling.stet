// Handles the differences between two texts that a reader can't see.
import unicode

// Returns what a reader sees of `text`, for comparing. That has no invisible characters, one kind
// of space, none of those at either end, and one encoding of each accented letter.
pub fn as_seen(text: Str) -> Text {
  var seen = ""
  for c in text.chars {
    if c.is_space() { seen.push(' ') } else if not is_invisible(c) { seen.push_char(c) }
  }

  unicode.nfc(seen.trim())
}

pub fn looks_empty(text: Str) -> Bool { text.chars.all(c => c.is_space() or is_invisible(c)) }

// Writes each character that a reader couldn't see or identify as its number, such as <U+200E>.
pub fn spell_out(text: Str) -> Text {
  var spelled = ""
  for c in text.chars {
    if unicode.is_printable(c) and not is_invisible(c) {
      spelled.push_char(c)
    } else {
      spelled.add("<U+{Int(c).hex(4).upper_ascii()}>")
    }
  }

  spelled
}

fn is_invisible(c: Char) -> Bool {
  unicode.is_default_ignorable(c) or unicode.category(c) is :control
}
