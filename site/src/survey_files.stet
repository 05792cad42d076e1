// Downloading the survey, and replacing it with another.
import json
import widgets/dialog
import widgets/toasts
import ./example { example_survey }
import ./forms/forms
import ./notebook
import ./rules/survey { Survey, read_file }
import ./selection
import ./show_only

pub fn download() {
  text = json.encode(notebook.survey)
  Files.download(Files.from_bytes("{notebook.survey.title}.json", "application/json", text))
}

pub fn download_unreadable() {
  text = notebook.unreadable_text() else return
  Files.download(Files.from_bytes("Unreadable survey.json", "application/json", text))
}

pub action start_new() {
  skip if running

  if await replace_with(Survey("Our viaduct")) { forms.open(:survey) }
}

pub action open_example() {
  skip if running

  _ = await replace_with(example_survey())
}

pub action open_file(file: File) {
  queue if running

  text = await Files.read_text(file) else ""
  if read_file(text) is some(opened) {
    _ = await replace_with(opened)
  } else {
    toasts.show("That file isn't a survey from this page, so nothing was changed.", kind: :error)
  }
}

// Returns false if the person would rather keep what they have.
fn replace_with(next: Survey) -> Bool {
  seen = copy notebook.survey
  has_own_work = not seen.numbers().is_empty() and seen != example_survey()
  if has_own_work {
    detail = "This browser keeps one survey. Undo can bring this one back for a while, but not once the page is closed or reloaded, so download it first to keep it for good."
    question = "Replace {seen.title}?"
    if not await dialog.confirm(question, detail: detail, accept: "Replace", is_destructive: true) {
      return false
    }
  }

  is_replaced = await notebook.put_in_place(seen, next)
  selection.choose(none)
  if is_replaced { show_only.clear() }
  is_replaced
}
