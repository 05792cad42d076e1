// SVG doesn't wrap text, so a box's name is broken into lines here.

// How many characters fit on a line of a box. Capitals are wider, so fewer of them do.
const usual_width = 17
const capitals_width = 12

// What stands for the dropped part, when there's some of the name on each side of it.
const gap = "… "

pub fn box_lines(name: Str) -> List<Text> {
  two_lines(name, if is_mostly_capitals(name) { capitals_width } else { usual_width })
}

// Returns one line or two, of up to `width` characters each.
fn two_lines(text: Str, width: Size) -> List<Text> {
  require width > 1

  letters = text.chars.list()
  if letters.size <= width { return [text] }

  space = letters[..width + 1].find_last_where(letter => letter == ' ')
  first = letters[..(space else width)]
  rest = letters[(if space is some(at) { at + 1 } else { width })..]
  if rest.size <= width { return [spelled(first), spelled(rest)] }
  shortened(first, rest, last_two_words(letters), width)
}

// Names often differ only at the end, so one that doesn't fit keeps its `ending`, with "…" for
// what's dropped before that. `first` is the first line, and `rest` is all that follows it.
fn shortened(first: [Char], rest: [Char], ending: [Char], width: Size) -> List<Text> {
  // The ending alone is too long, so it loses its start, and one more letter to the "…".
  if ending.size > width {
    return [spelled(first), "…{spelled(ending[ending.size - (width - 1)..])}"]
  }

  // It just fills the second line, so the "…" has to go on the first.
  if ending.size == width {
    return ["{spelled(first[..min(first.size, width - 1)])}…", spelled(ending)]
  }

  // Any room that's left goes to the start of the rest. With none, the "…" needs no space.
  room = width - ending.size - gap.char_count()
  lead = if room > 0 { "{spelled(rest[..room]).trim()}{gap}" } else { "…" }
  [spelled(first), "{lead}{spelled(ending)}"]
}

fn last_two_words(letters: [Char]) -> [Char] {
  var start = letters.size
  for _ in 0..2 {
    while start > 0 and letters[start - 1] == ' ' { start -= 1 }
    while start > 0 and letters[start - 1] != ' ' { start -= 1 }
  }

  letters[start..]
}

fn is_mostly_capitals(text: Str) -> Bool {
  text.bytes.count(byte => byte is 'A'..='Z') * 2 > text.size
}

fn spelled(letters: [Char]) -> Text { letters.map(letter => "{letter}").join("") }

expect two_lines("Iron ties", 9) == ["Iron ties"]
expect two_lines("Blue brick patch", 10) == ["Blue brick", "patch"]
expect two_lines("Mòine Mhòr culvert lining", 10) == ["Mòine Mhòr", "…rt lining"]
expect two_lines("Blue brick patch, pier  3", 10) == ["Blue brick", "p… pier  3"]
expect two_lines("Whinstone", 5) == ["Whins", "tone"]
expect is_mostly_capitals("WING WALL 3") and not is_mostly_capitals("NW Wing Wall")
