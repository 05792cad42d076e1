// SVG doesn't wrap text, so a box's name is broken into lines here.

// Returns one line or two, of up to `width` characters each. Names often differ only at the
// end, so one that doesn't fit keeps its last two words, with "…" for what's dropped before them.
pub fn two_lines(text: Str, width: Size) -> List<Text> {
  require width > 1

  letters = text.chars.list()
  if letters.size <= width { return [text] }

  space = letters[..width + 1].find_last_where(letter => letter == ' ')
  first = letters[..(space else width)]
  rest = letters[(if space is some(at) { at + 1 } else { width })..]
  if rest.size <= width { return [spelled(first), spelled(rest)] }

  ending = last_two_words(letters)
  room = width - ending.size
  if room < 0 { return [spelled(first), "…{spelled(ending[1 - room..])}"] }
  if room == 0 {
    return ["{spelled(first[..min(first.size, width - 1)])}…", spelled(ending)]
  }

  if room <= 2 { return [spelled(first), "…{spelled(ending)}"] }
  [spelled(first), "{spelled(rest[..room - 2]).trim()}… {spelled(ending)}"]
}

fn last_two_words(letters: [Char]) -> [Char] {
  var start = letters.size
  for _ in 0..2 {
    while start > 0 and letters[start - 1] == ' ' { start -= 1 }
    while start > 0 and letters[start - 1] != ' ' { start -= 1 }
  }

  letters[start..]
}

// Capitals are wider, so fewer of them fit on a line.
pub fn is_mostly_capitals(text: Str) -> Bool {
  text.bytes.count(byte => byte is 'A'..='Z') * 2 > text.size
}

fn spelled(letters: [Char]) -> Text { letters.map(letter => "{letter}").join("") }

expect two_lines("Iron ties", 9) == ["Iron ties"]
expect two_lines("Blue brick patch", 10) == ["Blue brick", "patch"]
expect two_lines("Mòine Mhòr culvert lining", 10) == ["Mòine Mhòr", "…rt lining"]
expect two_lines("Blue brick patch, pier  3", 10) == ["Blue brick", "p… pier  3"]
expect two_lines("Whinstone", 5) == ["Whins", "tone"]
expect is_mostly_capitals("WING WALL 3") and not is_mostly_capitals("NW Wing Wall")
