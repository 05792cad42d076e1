import json
import test_tabs { css, open_tab }
import ../example { example_survey }
import ../views/helpers { add_box, box }

with test_tabs

test "a new box waits above the phases, undated and unordered with everything" {
  tab = open_tab("/")
  tab.press("n")
  tab.type("Name", "  Granite cope ")
  tab.type("Kind", "Stonework")
  tab.type("Notes", "North end.")
  tab.click("Save")
  expect tab.texts(css("aside h2, .about")) == ["Granite cope", "Stonework. North end."]
  expect tab.texts(css(".when p")) == ["Undated", "Not placed yet. Add a link or a date."]
  expect tab.texts(css(".course-name")).last() == "Not placed"
  expect tab.count(css(".group.order-unordered button")) == 12
}

test "a blank or repeated name is refused, and an abandoned form leaves nothing behind" {
  tab = open_tab("/")
  add_box(tab, " ")
  expect tab.is_visible("Give it a name.")
  tab.type("Name", "IRON TIE")
  tab.click("Save")
  expect tab.has_text(css("dialog"), "Another box has that name.")
  tab.click("Cancel")
  expect tab.count(css(".box")) == 12 and tab.is_disabled("Undo")
  tab.click("Add a box")
  expect tab.value("Name") == ""
}

test "an edited box keeps its evidence, and may keep its name" {
  tab = open_tab("/")
  tab.click(box(5))
  tab.click("Edit this box")
  tab.click("Save")
  expect tab.is_disabled("Undo")
  tab.click("Edit this box")
  tab.type("Name", "Wrought tie")
  tab.click("Save")
  expect tab.name_of(box(5)) == "Wrought tie, 1891"
}

test "removing a box takes away what was concluded through it" {
  tab = open_tab("/")
  tab.click(box(5))
  tab.click("Remove this box")
  expect tab.is_visible("Removed Iron tie and 4 observations. You can undo that.")
  expect tab.name_of(box(3)) == "Settlement crack, 1861 or later"
  tab.press("delete")
  expect tab.count(css(".box")) == 11
  tab.click("Undo")
  expect tab.name_of(box(3)) == "Settlement crack, 1861–1891"
}

test "a form is refused if another tab has taken its name or removed its box" {
  (one, two) = (open_tab("/"), open_tab("/"))
  one.click(box(5))
  one.click("Edit this box")
  one.type("Name", "Cope")
  add_box(two, "Cope")
  one.click("Save")
  expect one.has_text(css("dialog"), "Another box has that name.")
  two.click(box(5))
  two.click("Remove this box")
  one.click("Save")
  expect one.is_visible("This box has been removed in another tab.")
}

test "a name is refused if it's in a save that this tab hasn't heard of yet" {
  tab = open_tab("/")
  tab.click("Add a box")
  tab.type("Name", "Cope")
  theirs = json.encode(example_survey()).replace("Iron tie", "Cope")
  tab.store(:unsent, "survey", theirs, is_heard: false)
  tab.click("Save")
  expect tab.has_text(css("dialog"), "Another box has that name.")
}

test "a form doesn't overwrite notes that another tab wrote while it was open" {
  (one, two) = (open_tab("/"), open_tab("/"))
  one.click(box(5))
  one.click("Edit this box")
  one.type("Name", "Wrought tie")
  two.click(box(5))
  two.click("Edit this box")
  two.type("Notes", "Stamped Carron.")
  two.click("Save")
  one.click("Save")
  expect two.texts(css(".about")) == ["Ironwork. Stamped Carron."]
  expect one.has_text(css("dialog"), "changed in another tab")
    and one.value("Name") == "Wrought tie"
}
