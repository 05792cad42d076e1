import ./survey { Photograph, Work }

test "any part of a name is found, in whatever case and with spaces at its ends" {
  for typed in [
    "pier 3",
    " PIER 3 ",
    "\u{a0}pier 3\t",
    "3",
    "atc",
    "h, p",
    "Patch, pier 3",
    "",
    " ",
  ] {
    expect matches("Patch, pier 3", typed)
  }

  for typed in ["pier 4", "pier3", "patch pier", "Patch, pier 3 west", "p.er", "*"] {
    expect not matches("Patch, pier 3", typed)
  }
}

test "a letter with an accent is found in either case, however it was typed" {
  expect matches("Mòine Mhòr", "MHÒR") and matches("Mòine Mhòr", "mho\u{300}r")
  expect not matches("Mòine Mhòr", "mho")
}

test "a number has to match whole, at both ends" {
  for typed in ["pier 1", "1", "3", "pier 130"] { expect not matches("Patch, pier 13", typed) }
  expect not matches("13 west", "3 west") and not matches("Pier ١٣", "pier ١")
  for name in ["Pier 1", "Pier 1, west", "Pier 1a", "Pier 1.5"] { expect matches(name, "pier 1") }
  expect matches("Pier13", "pier") and matches("Pier13", "13") and matches("13th pier", "th")
}

test "a near miss doesn't hide a match further on" {
  expect matches("Tie from pier 13 to pier 1", "pier 1")
  expect matches("Bays 11 1 1", "1 1")
}

// Each piece is a letter, a space or a whole number, so the model needs no rule about digits.
type Piece = letter | space | one | three | thirteen

fn Piece.is_number(self) -> Bool { self is :one | :three | :thirteen }

// Two numbers side by side would be one, so a space goes between them.
fn parted(pieces: [Piece]) -> List<Piece> {
  var all = List<Piece>()
  for piece in pieces {
    if piece.is_number() and all.last() is some(last) and last.is_number() { all.push(:space) }
    all.push(piece)
  }

  all
}

table spelling(piece: Piece) -> Str {
  :letter   => "p"
  :space    => " "
  :one      => "1"
  :three    => "3"
  :thirteen => "13"
}

fn spelled(pieces: [Piece]) -> Text { pieces.map(piece => spelling(piece)).join("") }

test "it agrees with a search that takes each number as one piece" (
  pieces: List<Piece>,
  first: Piece,
  second: Piece?,
) {
  name = parted(pieces)
  typed = parted([some(first), second].filter_map(piece => piece).filter(it => it != :space))
  is_there = List.filled_by(name.size + 1, at => name[at..].starts_with(typed)).has(true)
  expect matches(spelled(name), " {spelled(typed).upper_ascii()} ") == is_there
}

test "only works are found, and only by their names" {
  var survey = Survey("Pier 3")
  survey.add_work(Work { name: "Tie, pier 3" })
  survey.add_photograph(Photograph { name: "Pier 3 in flood" })
  survey.add_work(Work { name: "Cope", note: "Over pier 3" })
  survey.add_work(Work { name: "Ashlar, pier 3" })
  expect works_matching(survey, "pier 3") == [1, 4]
  expect works_matching(survey, "  ") == [1, 3, 4]
}
