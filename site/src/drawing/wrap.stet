// SVG doesn't wrap text, so a box's name is broken into lines here.

// Returns one line or two, of up to `width` characters each. What doesn't fit becomes "…".
pub fn two_lines(text: Str, width: Size) -> List<Text> {
  require width > 1

  letters = text.chars.list()
  if letters.size <= width { return [text] }

  space = letters[..width + 1].find_last_where(letter => letter == ' ')
  first = letters[..(space else width)]
  rest = letters[(if space is some(at) { at + 1 } else { width })..]
  [spelled(first), if rest.size <= width { spelled(rest) } else { "{spelled(rest[..width - 1])}…" }]
}

// Capitals are wider, so fewer of them fit on a line.
pub fn is_mostly_capitals(text: Str) -> Bool {
  text.bytes.count(byte => byte is 'A'..='Z') * 2 > text.size
}

fn spelled(letters: [Char]) -> Text { letters.map(letter => "{letter}").join("") }

expect two_lines("Iron ties", 9) == ["Iron ties"]
expect two_lines("Blue brick patch", 10) == ["Blue brick", "patch"]
expect two_lines("Mòine Mhòr culvert lining", 10) == ["Mòine Mhòr", "culvert l…"]
expect two_lines("Whinstone", 5) == ["Whins", "tone"]
expect is_mostly_capitals("WING WALL 3") and not is_mostly_capitals("NW Wing Wall")
