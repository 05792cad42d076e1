import json
import test_tabs { BrowserTab, css, open_tab, role, wait }
import ./rules/helpers as generated { Entry, survey_of }
import ./rules/survey { Survey }
import ./views/helpers {
  add_box, add_date, add_link, add_photograph, box, box_years, open_text, open_with, piers,
}

with test_tabs

fn showing_pier_3() -> BrowserTab {
  tab = open_with(piers())
  tab.type("Show only", "pier 3")
  tab
}

fn is_emptied(tab: BrowserTab, boxes: Int) -> Bool {
  tab.value("Show only") == "" and tab.count(css(".box")) == boxes
}

fn edit_chosen(tab: BrowserTab, field: Str, typed: Str) {
  tab.click("Edit this box")
  tab.type(field, typed)
  tab.click("Save")
}

test "the boxes that are left can be linked, and a new one empties the field only if it wouldn't be shown" {
  tab = showing_pier_3()
  wait(1s)
  tab.point_at(box(7), 40.0, 20.0)
  tab.pointer_down()
  tab.point_at(box(6), 40.0, 20.0)
  tab.pointer_up()
  tab.click(role(:menuitem, "Plug, pier 3 overlies Tie, pier 3"))
  expect tab.count(css(".overlies[data-link='7-6']")) == 1

  add_box(tab, "Crack, pier 3")
  expect tab.is_visible("5 of 9 boxes")
  add_box(tab, "Crack, pier 4")
  expect is_emptied(tab, 10)
}

test "so does a new name" {
  tab = showing_pier_3()
  tab.click(box(7))
  edit_chosen(tab, "Name", "Bung, PIER 3")
  expect tab.is_visible("4 of 8 boxes")
  edit_chosen(tab, "Name", "Bung, pier 31")
  expect is_emptied(tab, 8)
}

test "a box that's left out empties it if it's renamed, but not if its notes change" {
  tab = open_with(piers())
  tab.click(box(2))
  tab.type("Show only", "pier 3")
  edit_chosen(tab, "Notes", "Rubble")
  expect tab.is_visible("Patch. Rubble") and tab.is_visible("4 of 8 boxes")
  edit_chosen(tab, "Name", "Rubble, pier 1")
  expect is_emptied(tab, 8)
}

test "a name that's refused, Undo and another tab all leave the text" {
  tab = showing_pier_3()
  add_box(tab, "Tie, pier 1")
  expect tab.count(css("dialog .alert")) == 1
  tab.click("Cancel")
  expect tab.is_visible("4 of 8 boxes")

  add_box(open_tab("/"), "Cope")
  expect tab.is_visible("4 of 9 boxes")
  tab.click(box(7))
  tab.press("delete")
  tab.type("Show only", "pier 1")
  tab.click("Undo")
  expect tab.is_visible("3 of 9 boxes")
}

test "opening a survey or starting afresh empties the field, unless it's called off" {
  (choice, boxes) = each(("Open the example", 12), ("Start a new survey", 0))
  tab = showing_pier_3()
  for answer in ["Cancel", "Replace"] {
    expect tab.is_visible("4 of 8 boxes")
    tab.click("Survey menu")
    tab.click(choice)
    tab.click(answer)
  }

  if boxes == 0 { tab.click("Save") }
  expect is_emptied(tab, boxes)
}

test "a file empties it if it opens, even one with the same survey" {
  tab = showing_pier_3()
  open_text(tab, "not a survey")
  expect tab.is_visible("4 of 8 boxes")
  open_text(tab, json.encode(piers()))
  tab.click("Replace")
  expect is_emptied(tab, 8)
}

test "the text is in no download, and is gone after a reload" {
  tab = open_with(piers())
  for typed in ["", "pier 3"] {
    tab.type("Show only", typed)
    tab.click("Survey menu")
    tab.click("Download a copy")
  }

  expect tab.downloads().map(file => file.text()) == List.filled(2, json.encode(piers()))
  tab.reload()
  expect is_emptied(tab, 8)
}

test "a photograph marks the boxes that are left, and Dates still has every work" {
  tab = open_with(piers())
  add_photograph(
    tab,
    "Postcard",
    ["Patch, pier 3: there", "Tie, pier 3: not yet there"],
    year: "1908",
  )
  tab.press("escape")
  tab.type("Show only", "patch")
  tab.click(role(:tab, "Dates"))
  tab.click(css(".photographs button", text: "Postcard"))
  expect tab.count(css(".listing .work")) - tab.count(css(".photographs .work")) == 8
  tab.click(role(:tab, "Sequence"))
  expect tab.texts(css(".box .name")) == ["Patch, pier 1", "Patch, pier 3", "Patch, pier 13"]
  expect tab.count(css("#sequence .wire")) == 0
  expect tab.texts(css(".mark text")) == ["there", "there", "can't tell"]
  expect box_years(tab)[1] == "1862–1908"
}

test "a contradiction among boxes that are left out is listed, and Undo leaves the text" {
  way = each("button", "key")
  tab = open_with(piers())
  tab.type("Show only", "pier 1")
  tab.click(role(:tab, "Dates"))
  tab.click(css(".listing button", text: "Patch, pier 3"))
  add_date(tab, "in the year", "1930")
  tab.press("escape")
  tab.click(role(:tab, "Sequence"))
  expect tab.is_visible("1 contradiction needs another look")
  expect tab.texts(css("aside .sentence")).sorted() == [
    "Patch, pier 3 is dated 1930",
    "Tie, pier 3 cuts through Patch, pier 3",
    "Tie, pier 3 is dated 1920",
  ]
  expect tab.texts(css(".box .name")) == ["Ashlar, pier 1", "Patch, pier 1", "Tie, pier 1"]

  if way == "button" { tab.click("Undo") } else { tab.press("ctrl+z") }
  expect tab.stored(:unsent, "survey") == json.encode(piers())
  expect tab.value("Show only") == "pier 1" and tab.is_disabled("Undo")
}

// Where each link is, and all that the diagram says.
fn picture(tab: BrowserTab, survey: Survey) -> List<Text?> {
  links = survey.observations.values().filter_map(it => if it.finding is :link(link) {
    css("[data-link='{link.subject}-{link.object}'] .line")
  } else {
    none
  })

  links.filter(it => tab.count(it) == 1).map(it => tab.attribute(it, "d"))
    + [some(tab.screen()), tab.attribute(css("#sequence"), "viewBox")]
    + tab.texts(css("#sequence text")).map(it => some(it))
}

// The generated works are named "Work 3", "Work -7", "Work 40" and so on.
const queries = ["work", "4", "work 4", "0", "-", "view"]

type Query = Int where 0 <= it < 6

test "whatever is typed changes nothing else, and emptying it brings the diagram back" (
  entries: List<Entry>,
  query: Query,
) {
  set_time_limit(3m)
  survey = survey_of(entries)
  tab = open_with(survey)
  before = picture(tab, survey)
  (boxes, panel) = (tab.texts(css(".box")), tab.texts(css("aside")))
  courses = tab.texts(css(".course"))

  tab.type("Show only", queries[query])
  expect tab.texts(css(".box")).all(it => boxes.has(it))
  expect tab.texts(css(".course")).all(it => courses.has(it))
  expect tab.texts(css("aside")) == panel and tab.is_disabled("Undo")
  expect tab.stored(:unsent, "survey") == json.encode(survey)

  tab.click("Clear")
  expect picture(tab, survey) == before
}

test "every box goes back to its place, even one that was linked meanwhile" {
  (tab, plain) = (showing_pier_3(), open_tab("/"))
  tab.click(box(7))
  add_link(tab, "overlies", "Patch, pier 13")
  tab.click("Zoom in")
  tab.click("Clear")
  plain.click(box(7))
  wait(1s)
  expect tab.count(css("[data-link='7-8']")) == 1
  expect tab.bounding_boxes(css(".box .face, #sequence .line"))
    == plain.bounding_boxes(css(".box .face, #sequence .line"))
}
