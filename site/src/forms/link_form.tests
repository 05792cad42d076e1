import test_tabs { css, open_tab, role }
import ../views/helpers { add_box, add_link, box }

with test_tabs

test "links on both sides of a new box narrow its years" {
  tab = open_tab("/")
  add_box(tab, "Slate pinning")
  add_link(tab, "overlies", "iron tie")
  expect tab.texts(css(".span")) == ["1891 or later"]

  tab.click("Add a link")
  tab.type("That box", "para")
  tab.click(role(:option, "Rebuilt parapet"))
  tab.type("Relation", "cuts through")
  tab.click("Swap them")
  tab.click("Save")
  expect tab.texts(css(".when p")) == ["1891–1908", "Phase 4"]
  expect tab.texts(css(".observations .sentence"))
    == ["Slate pinning overlies Iron tie", "Rebuilt parapet cuts through Slate pinning"]
}

test "a link needs two different boxes that exist, and isn't recorded twice" {
  tab = open_tab("/")
  tab.click(box(4))
  for (object, problem) in [
    ("", "Pick both boxes from their lists."),
    ("patch", "Pick both boxes from their lists."),
    ("Lime repointing", "Pick two different boxes."),
    ("Pier ashlar", "That has already been recorded."),
  ] {
    add_link(tab, "overlies", object)
    expect tab.texts(css("dialog .alert")) == [problem]
    tab.click("Cancel")
  }

  expect tab.is_disabled("Undo")
}

test "an implied link is kept, and is drawn once the chain that implied it is broken" {
  tab = open_tab("/")
  tab.click(box(10))
  add_link(tab, "overlies", "Lime repointing")
  expect tab.has_text(css(".toast"), "Other links already imply it")
  expect tab.is_visible("Implied by others") and tab.count(css("[data-link='10-4']")) == 0

  tab.click("Set aside: Scour collar overlies Whinstone patch")
  expect tab.count(css("[data-link='10-4']")) == 1 and tab.count(css("[data-link='10-7']")) == 0
  tab.click("Put back: Scour collar overlies Whinstone patch")
  expect tab.count(css("[data-link='10-4']")) == 0
  tab.click("Remove: Scour collar overlies Whinstone patch")
  expect tab.count(css("[data-link='10-4']")) == 1
  expect tab.texts(css(".observations .sentence")) == [
    "Scour collar is dated 1948–1949",
    "Cement pointing overlies Scour collar",
    "Scour collar overlies Lime repointing",
  ]
}

test "the other box can be picked with no typing" {
  tab = open_tab("/")
  tab.click(box(9))
  tab.click("Add a link")
  tab.click("That box")
  tab.click(role(:option, "Iron tie"))
  tab.click("Save")
  expect tab.texts(css(".span")) == ["1891–1908"]
}

test "a box that another tab adds while the form is open can be picked" {
  (one, two) = (open_tab("/"), open_tab("/"))
  one.click(box(5))
  one.click("Add a link")
  add_box(two, "Cope")
  one.type("That box", "Cope")
  one.press("tab")
  one.click("Save")
  expect two.name_of(box(13)) == "Cope, 1891 or earlier"
}

test "a link that's set aside can't be entered again, which would leave two once it's put back" {
  tab = open_tab("/")
  tab.click(box(4))
  tab.click("Set aside: Lime repointing overlies Pier ashlar")
  add_link(tab, "overlies", "Pier ashlar")
  expect tab.texts(css("dialog .alert"))
    == ["That has already been recorded, and set aside. Put it back to use it."]
  tab.click("Cancel")
  tab.click("Put back: Lime repointing overlies Pier ashlar")
  expect tab.count(css(".observations .sentence", text: "Lime repointing overlies Pier ashlar"))
    == 1
}

test "Enter picks the box whose whole name was typed, in whatever case" {
  tab = open_tab("/")
  add_box(tab, "Patch")
  tab.click(box(5))
  tab.click("Add a link")
  tab.type("That box", each("Patch", "patch", "PATCH", "patch "))
  tab.press("enter")
  expect tab.value("That box") == "Patch"
}
