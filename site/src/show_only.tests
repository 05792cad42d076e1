import json
import test_tabs { BrowserTab, css, open_tab }
import ./views/helpers { add_box, box, open_with, piers }

with test_tabs

fn showing_pier_3() -> BrowserTab {
  tab = open_with(piers())
  tab.type("Show only", "pier 3")
  tab
}

fn is_emptied(tab: BrowserTab, boxes: Int) -> Bool {
  tab.value("Show only") == "" and tab.count(css(".box")) == boxes
}

fn edit_chosen(tab: BrowserTab, field: Str, typed: Str) {
  tab.click("Edit this box")
  tab.type(field, typed)
  tab.click("Save")
}

test "a new box empties the field only if it wouldn't be shown" {
  tab = showing_pier_3()
  add_box(tab, "Crack, pier 3")
  expect tab.is_visible("5 of 9 boxes")
  add_box(tab, "Crack, pier 4")
  expect is_emptied(tab, 10)
}

test "so does a new name" {
  tab = showing_pier_3()
  tab.click(box(7))
  edit_chosen(tab, "Name", "Bung, PIER 3")
  expect tab.is_visible("4 of 8 boxes")
  edit_chosen(tab, "Name", "Bung, pier 31")
  expect is_emptied(tab, 8)
}

test "a box that's left out empties it if it's renamed, but not if its notes change" {
  tab = open_with(piers())
  tab.click(box(2))
  tab.type("Show only", "pier 3")
  edit_chosen(tab, "Notes", "Rubble")
  expect tab.is_visible("Patch. Rubble") and tab.is_visible("4 of 8 boxes")
  edit_chosen(tab, "Name", "Rubble, pier 1")
  expect is_emptied(tab, 8)
}

test "a name that's refused, Undo and another tab all leave the text" {
  tab = showing_pier_3()
  add_box(tab, "Tie, pier 1")
  expect tab.count(css("dialog .alert")) == 1
  tab.click("Cancel")
  expect tab.is_visible("4 of 8 boxes")

  add_box(open_tab("/"), "Cope")
  expect tab.is_visible("4 of 9 boxes")
  tab.click(box(7))
  tab.press("delete")
  tab.type("Show only", "pier 1")
  tab.click("Undo")
  expect tab.is_visible("3 of 9 boxes")
}

test "opening a survey or starting afresh empties the field, unless it's called off" {
  (choice, boxes) = each(("Open the example", 12), ("Start a new survey", 0))
  tab = showing_pier_3()
  for answer in ["Cancel", "Replace"] {
    expect tab.is_visible("4 of 8 boxes")
    tab.click("Survey menu")
    tab.click(choice)
    tab.click(answer)
  }

  if boxes == 0 { tab.click("Save") }
  expect is_emptied(tab, boxes)
}

fn open_text(tab: BrowserTab, content: Str) {
  tab.add_file("survey.json", "application/json", content.bytes)
  tab.click("Survey menu")
  tab.type(css("input[type=file]"), "survey.json")
}

test "a file empties it if it opens, even one with the same survey" {
  tab = showing_pier_3()
  open_text(tab, "not a survey")
  expect tab.is_visible("4 of 8 boxes")
  open_text(tab, json.encode(piers()))
  tab.click("Replace")
  expect is_emptied(tab, 8)
}

test "the text is in no download, and is gone after a reload" {
  tab = open_with(piers())
  for typed in ["", "pier 3"] {
    tab.type("Show only", typed)
    tab.click("Survey menu")
    tab.click("Download a copy")
  }

  expect tab.downloads().map(file => file.text()) == List.filled(2, json.encode(piers()))
  tab.reload()
  expect is_emptied(tab, 8)
}
