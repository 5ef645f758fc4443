// When two names, of people or of servers, count as the same, and which can't be given at all.
import unicode

// Two names have the same key if they differ only by case, by invisible characters, by spaces at
// the ends, or by the kind or number of spaces between words.
pub fn key(name: Str) -> Text {
  var seen = ""
  for c in name.chars {
    if looks_like_a_space(c) { seen.push(' ') } else if not is_invisible(c) { seen.push_char(c) }
  }

  unicode.name_key(seen.words().list().join(" "))
}

pub fn is_blank(name: Str) -> Bool { key(name).is_empty() }

// U+202E has the text after it drawn backward, so a name with a different key could pass for
// someone else's.
pub fn has_override(name: Str) -> Bool { name.contains("\u{202e}") }

pub const override_refusal =
  "That name has a hidden character (U+202E) that reverses text. Type it afresh."

// The Hangul fillers and the blank Braille cell aren't spaces to Unicode, but are drawn as gaps.
fn looks_like_a_space(c: Char) -> Bool {
  c.is_space() or c is '\u{115f}' | '\u{1160}' | '\u{3164}' | '\u{ffa0}' | '\u{2800}'
}

// A browser draws nothing for U+FFFC, which stands in for an embedded object.
fn is_invisible(c: Char) -> Bool {
  unicode.is_default_ignorable(c) or unicode.category(c) is :control | :format or c == '\u{fffc}'
}
