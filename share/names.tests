type Letter = a | b | e_acute
type Gap = space | no_break | em | ideographic | tab | newline | braille | hangul_filler

table Invisible    | text: Str {
  zero_width_space | "\u{200b}"
  joiner           | "\u{200d}"
  soft_hyphen      | "\u{ad}"
  direction_mark   | "\u{200e}"
  byte_order_mark  | "\u{feff}"
  selector         | "\u{fe0f}"
  tag              | "\u{e0041}"
  annotation       | "\u{fff9}"
  object           | "\u{fffc}"
  control          | "\u{1}"
}

table gap_text(gap: Gap) -> Str {
  :space         => " "
  :no_break      => "\u{a0}"
  :em            => "\u{2003}"
  :ideographic   => "\u{3000}"
  :tab           => "\t"
  :newline       => "\n"
  :braille       => "\u{2800}"
  :hangul_filler => "\u{3164}"
}

table letter_text(letter: Letter, is_capital: Bool) -> Str {
  :a       | false => "a"
  :a       | true  => "A"
  :b       | false => "b"
  :b       | true  => "B"
  :e_acute | false => "\u{e9}"
  :e_acute | true  => "E\u{301}"
}

type Piece = letter(Letter, is_capital: Bool) | gap(Gap) | invisible(Invisible)
type Pieces = List<Piece> where it.size <= 10

fn typed(pieces: [Piece]) -> Text {
  var text = ""
  for piece in pieces {
    text.add(match piece {
      :letter(letter, is_capital) => letter_text(letter, is_capital)
      :gap(gap) => gap_text(gap)
      :invisible(hidden) => hidden.text
    })
  }

  text
}

// The words that a reader would see.
fn as_read(pieces: [Piece]) -> List<List<Letter>> {
  var words = List<List<Letter>>(), word = List<Letter>()
  for piece in pieces {
    match piece {
      :letter(letter, _) => word.push(letter)
      :gap(_) => words.push(replace(edit word, []))
      :invisible(_) => {}
    }
  }

  words.push(word)
  words.filter(it => not it.is_empty())
}

test "two names are the same just if they read the same" (first: Pieces, second: Pieces) {
  expect (key(typed(first)) == key(typed(second))) == (as_read(first) == as_read(second))
  expect is_blank(typed(first)) == as_read(first).is_empty()

  plainly = as_read(first).map(word => typed(word.map(it => Piece.letter(it, false)))).join(" ")
  expect key(typed(first)) == key(plainly)
}

test "each kind of space parts two words, and no invisible character does" {
  for gap in Gap.all.map(it => Text(gap_text(it))) {
    expect key("{gap}Ann{gap}{gap}Lee{gap}") == key("ann lee") and is_blank(gap)
  }

  for hidden in Invisible.all.map(it => Text(it.text)) {
    expect key("{hidden}A{hidden}nn {hidden} Lee{hidden}") == key("ann lee") and is_blank(hidden)
    expect key("Rene{hidden}\u{301}") == key("Ren\u{e9}")
  }
}

test "a missing space, an accent or a look-alike letter makes another name" {
  expect key("Mailrelay") != key("Mail relay") and key("Rene") != key("Ren\u{e9}")
  expect key("\u{410}nn") != key("Ann")
}
