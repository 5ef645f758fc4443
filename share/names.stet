// When two names, of people or of servers, count as the same.
import unicode

// Two names have the same key if they differ only by case, by invisible characters, by spaces at
// the ends, or by the kind or number of spaces between words.
pub fn key(name: Str) -> Text {
  var seen = ""
  for c in name.chars {
    if looks_like_a_space(c) { seen.push(' ') } else if not is_invisible(c) { seen.push_char(c) }
  }

  unicode.name_key(seen.words().list().join(" "))
}

pub fn is_blank(name: Str) -> Bool { key(name).is_empty() }

// The Hangul fillers and the blank Braille cell aren't spaces to Unicode, but are drawn as gaps.
fn looks_like_a_space(c: Char) -> Bool {
  c.is_space() or c is '\u{115f}' | '\u{1160}' | '\u{3164}' | '\u{ffa0}' | '\u{2800}'
}

// A browser draws nothing for U+FFFC, which stands in for an embedded object.
fn is_invisible(c: Char) -> Bool {
  unicode.is_default_ignorable(c) or unicode.category(c) is :control | :format or c == '\u{fffc}'
}
