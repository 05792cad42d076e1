type Width = Int where 2 <= it <= 20
type WordSize = Int where 1 <= it <= 22

// No letter comes twice, so a line shows which part of the name it's from.
fn words_of(sizes: [WordSize]) -> List<Text> {
  List.filled_by(min(sizes.size, 8), nth => {
    List.filled_by(sizes[nth], at => "{Char.of(0x100 + 32 * nth + at) else never}").join("")
  })
}

test "a name is shown whole, or else with its start, a mark for what's dropped, and its end" (
  sizes: List<WordSize>,
  width: Width,
) {
  words = words_of(sizes)
  name = words.join(" ")
  lines = two_lines(name, width)
  expect 1 <= lines.size <= 2 and lines.all(line => line.char_count() <= width)

  // A line may break at a space or inside a word, so spaces are left out of this.
  (start, end) = lines.join("").replace(" ", "").cut_text("…")
  letters = words.join("")
  kept = end else {
    expect start == letters
    return
  }

  expect not start.is_empty() and letters.starts_with(start) and letters.ends_with(kept)
  expect start.size + kept.size < letters.size

  last_two = words[max(0, words.size - 2)..].join(" ")
  if last_two.char_count() <= width {
    expect lines[1].ends_with(last_two) and kept == last_two.replace(" ", "")
  } else {
    expect lines[1].char_count() == width and name.ends_with(lines[1].strip_prefix("…") else "?")
  }
}
