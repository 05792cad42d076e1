// A change that's refused fails, wherever it's made. This is where those failures become words.
import ./rules/edits { Outdated }
import ./rules/survey { NameRefusal, Refusal }

pub const outdated =
  "This has been changed in another tab, so nothing was done. Look at it, and start again."

// Runs `save`, and returns the reason if it's refused.
pub fn attempt(
  save: fn() fails NameRefusal | Refusal | Outdated,
  is_of_photograph: Bool = false,
) -> Text? {
  await save() catch problem {
    return match problem {
      NameRefusal(refusal) => explain_name(refusal, is_of_photograph)
      Refusal(refusal) => explain_observation(refusal)
      Outdated(_) => outdated
    }
  }

  none
}

table explain_name(refusal: NameRefusal, is_of_photograph: Bool) -> Str {
  :blank               | _     => "Give it a name."
  :taken               | false => "Another box has that name. Add where this one is, to tell them apart."
  :taken               | true  => "A box has that name."
  :taken_by_photograph | false => "A photograph has that name."
  :taken_by_photograph | true  => "Another photograph has that name."
  :is_gone             | false => "This box has been removed in another tab."
  :is_gone             | true  => "This photograph has been removed in another tab."
}

table explain_observation(refusal: Refusal) -> Str {
  :already_recorded  => "That has already been recorded."
  :already_set_aside => "That has already been recorded, and set aside. Put it back to use it."
  :makes_no_sense    => "Part of this has been removed in another tab."
}
