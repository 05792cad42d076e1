// Which works have a name that contains what someone has typed.
import unicode
import ./survey { Survey }

// Returns their numbers, in the survey's order.
pub fn works_matching(survey: Survey, typed: Str) -> List<Int> {
  claim every number: Int {
    result.has(number) == (survey.works.get(number) is some(work) and matches(work.name, typed))
  }

  // A blank field leaves nothing out, and moves nothing.
  claim if unicode.name_key(typed).is_empty() { result == survey.works.keys() }

  survey.works.keys().filter(number => matches(survey.works[number].name, typed))
}

// It ignores just what the survey does in telling names apart, which is case and spaces at the
// ends.
pub fn matches(name: Str, typed: Str) -> Bool {
  has_whole(unicode.name_key(name).char_list(), unicode.name_key(typed).char_list())
}

fn has_whole(letters: [Char], wanted: [Char]) -> Bool {
  claim never panics
  claim result
    == any start in 0..=letters.size - wanted.size { is_whole_at(letters, wanted, start) }
  claim if wanted.is_empty() or wanted == letters { result }

  for start in 0..=letters.size - wanted.size {
    end = start + wanted.size
    if letters[start..end] == wanted and not splits_number(letters, start) {
      if not splits_number(letters, end) { return true }
    }
  }

  false
}

fn splits_number(letters: [Char], at: Int) -> Bool {
  0 < at < letters.size and unicode.is_digit(letters[at - 1]) and unicode.is_digit(letters[at])
}

// `wanted` is there, and takes in both or neither of any two digits that are side by side.
spec fn is_whole_at(letters: [Char], wanted: [Char], start: Int) -> Bool {
  end = start + wanted.size
  letters[start..end] == wanted and every at in 1..letters.size {
    if unicode.is_digit(letters[at - 1]) and unicode.is_digit(letters[at]) {
      (start <= at - 1 < end) == (start <= at < end)
    }
  }
}
