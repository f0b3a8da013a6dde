test tidy {
  " A \t b "         => "A b"
  "A\u{a0}\u{2009}b" => "A b"
  "cafe\u{301}"      => "caf\u{e9}"
  "A\u{feff}b"       => "Ab"
  "A\u{200c}b"       => "A\u{200c}b"
}

test "spacing, invisible characters and the way that an accent is typed make no difference" {
  typed = each(
    "Un\u{a0}caf\u{e9}",
    "Un \u{3000}caf\u{e9}\u{2028}",
    "Un cafe\u{301}",
    "\u{feff}Un \u{200b} caf\u{e9}",
    "Un ca\u{ad}f\u{e9}\u{7f}",
    "Un cafe\u{200d}\u{301}",
  )
  expect reading(typed) == "Un caf\u{e9}"
}

test "whatever a panelist could see does make a difference" {
  (first, second) =
    each(("cafe", "caf\u{e9}"), ("Walk.", "walk."), ("a part", "apart"), ("10\u{b2} mg", "102 mg"))
  expect reading(first) != reading(second)
}

type Piece = letter | accent | accented | space | wide_space | joiner | byte_order_mark

table spelling(piece: Piece) -> Str {
  :letter          => "e"
  :accent          => "\u{301}"
  :accented        => "\u{e9}"
  :space           => " "
  :wide_space      => "\u{2003}"
  :joiner          => "\u{200d}"
  :byte_order_mark => "\u{feff}"
}

test "saving a text again changes neither it nor how it reads" (pieces: List<Piece>) {
  typed = pieces.map(piece => Text(spelling(piece))).join("")
  expect tidy(tidy(typed)) == tidy(typed)
  expect reading(tidy(typed)) == reading(typed)
  expect is_blank(typed) == reading(typed).is_empty()
}
