import json
import test_tabs { css, open_tab }
import ./views/helpers { add_box, box }

with test_tabs

test "changes are undone and redone, and outlast a reload" {
  tab = open_tab("/")
  add_box(tab, "First")
  add_box(tab, "Second")
  tab.press("ctrl+z")
  tab.click("Undo")
  expect tab.count(css(".box")) == 12 and tab.is_disabled("Undo")
  tab.click("Redo")
  tab.reload()
  expect tab.texts(css(".box .name"))[12..] == ["First"]
}

test "two tabs add to one survey, and neither can undo the other's work" {
  (one, two) = (open_tab("/"), open_tab("/"))
  one.click("Add a box")
  one.type("Name", "From one")
  add_box(two, "From two")
  one.click("Save")
  expect two.texts(css(".box .name"))[12..] == ["From two", "From one"]
  expect two.is_disabled("Undo")
}

test "Undo leaves alone a save that this tab hasn't heard of yet" {
  tab = open_tab("/")
  add_box(tab, "Mine")
  tab.store(:unsent, "survey", json.encode(Survey("Theirs")), is_heard: false)
  tab.click("Undo")
  expect tab.texts(css("h1")) == ["Theirs"]
}

test "a save that has a blank name is still read, so that it can be mended" {
  tab = open_tab("/")
  tab.store(:unsent, "survey", json.encode(example_survey()).replace("Iron tie", ""))
  tab.reload()
  tab.click(box(5))
  expect tab.name_of(box(5)) == ", 1891"
  tab.click("Edit this box")
  tab.type("Name", "Wrought tie")
  tab.click("Save")
  expect tab.name_of(box(5)) == "Wrought tie, 1891"
}

test "a damaged save is reported" {
  tab = open_tab("/")
  tab.store(:unsent, "survey", "not a survey")
  tab.reload()
  expect tab.has_text(css("aside"), "couldn't be read")
}
