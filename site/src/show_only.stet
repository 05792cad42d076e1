// The text in "Show only", and the works that it leaves in the diagram. It's no part of the survey,
// so it isn't saved or undone, and nothing that's worked out depends on it.
import unicode
import ./notebook
import ./rules/matching { matches, works_matching }

pub var text = ""

pub live has_text = not unicode.trim(@text).is_empty()
pub live works = works_matching(notebook.survey, @text)

pub fn set_text(typed: Str) { @text = typed }

pub fn clear() { @text = "" }

// A box that has just been given this name mustn't seem to be lost.
pub fn clear_if_it_hides(name: Str) {
  if not matches(name, @text) { clear() }
}
