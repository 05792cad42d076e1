import json
import test_tabs { BrowserTab, css, open_blank_tab, open_tab }
import ../rules/survey { Survey, Work }
import ../views/helpers {
  add_box, add_photograph, box, box_years, listed, open_with, wall, open_with_postcard,
}

with test_tabs

test "a new photograph is chosen, and lists its dates and sightings" {
  tab = open_with_postcard()
  expect tab.texts(css("aside h2, .when p")) == ["Postcard", "1908"]
  expect listed(tab)
    == ["Postcard is dated 1908", "Patch is there in Postcard", "Tie is not yet there in Postcard"]
  expect box_years(tab) == ["1862", "1862–1908", "1862 or later", "1908 or later"]
  expect not tab.is_visible("Add a link")
  tab.click(box(2))
  expect listed(tab) == ["Patch overlies Wall", "Patch is there in Postcard"]
  expect tab.is_visible("Add a link")
}

test "the form opens again as it was saved, and a work that was added since is \"can't tell\"" {
  tab = open_with_postcard()
  add_box(tab, "Cope")
  tab.click(box(2))
  tab.click(css(".observations button", text: "Postcard"))
  tab.click("Edit this photograph")
  expect tab.value("Name") == "Postcard"
  for choice in ["Wall: can't tell", "Patch: there", "Tie: not yet there", "Cope: can't tell"] {
    expect tab.is_checked(choice)
  }
}

test "saving the form is one step for Undo, however much it changes" {
  tab = open_with_postcard()
  before = listed(tab)
  tab.click("Edit this photograph")
  tab.type("Name", " View ")
  tab.click("Set all to “there”")
  tab.click("Patch: can't tell")
  tab.click("Save")
  expect listed(tab) == [
    "View is dated 1908",
    "Tie is there in View",
    "Wall is there in View",
    "Plug is there in View",
  ]
  tab.click("Undo")
  expect listed(tab) == before
}

test "a name that's blank, a box's or a photograph's is refused" {
  tab = open_with_postcard()
  refusals = [
    ("postcard", "Another photograph has that name."),
    ("WALL", "A box has that name."),
    ("", "Give it a name."),
  ]
  for (name, refusal) in refusals {
    add_photograph(tab, name, ["Plug: there"])
    expect tab.texts(css("dialog .alert")) == [refusal] and tab.is_checked("Plug: there")
    tab.click("Cancel")
  }

  add_box(tab, "Postcard")
  expect tab.texts(css("dialog .alert")) == ["A photograph has that name."]
}

test "a sighting is corrected or removed by itself" {
  tab = open_with_postcard()
  tab.click("Correct: Tie is not yet there in Postcard")
  tab.type("What it shows", "there")
  tab.type("Source", "Under a glass")
  tab.click("Save")
  tab.click("Remove: Patch is there in Postcard")
  expect listed(tab) == ["Postcard is dated 1908", "Tie is there in Postcard"]
  expect tab.texts(css(".observations small")) == ["Under a glass"]
  expect box_years(tab) == ["1862", "1862 or later", "1862 or later", "1862–1908"]
}

test "the form shows a sighting that's set aside, and changing it puts it back in use" {
  tab = open_with_postcard()
  tab.click("Set aside: Patch is there in Postcard")
  tab.click("Edit this photograph")
  expect tab.texts(css(".answer strong")) == ["Wall", "Patch Set aside", "Plug", "Tie"]
  tab.click("Patch: not yet there")
  expect tab.count(css(".answer .badge")) == 0
  tab.click("Save")
  expect box_years(tab)[1] == "1908 or later"
}

test "a form that brings in a contradiction says so" {
  tab = open_with_postcard()
  expect tab.count(css(".toast")) == 0
  add_photograph(tab, "View", ["Wall: not yet there", "Plug: there"])
  expect tab.is_visible("Recorded, but it contradicts other evidence.")
}

test "Delete removes a chosen photograph" {
  tab = open_with_postcard()
  tab.press("delete")
  expect tab.is_visible("Removed Postcard and 3 observations. You can undo that.")
  expect box_years(tab) == ["1862", "1862 or later", "1862 or later", "1862 or later"]
}

fn many_works() -> Survey {
  var survey = Survey("Ours")
  for number in 1..=56 { survey.add_work(Work { name: "Patch {number}" }) }
  survey
}

test "56 works are answered by keyboard alone" {
  set_time_limit(2m)
  tab = open_with(many_works())
  tab.resize(1280, 800)
  tab.press_in("Add a photograph", "enter")
  for key in ["v", "tab", "tab"] { tab.press(key) }
  expect tab.is_focused("Set all to “there”")
  tab.press("enter")
  for number in 1..=56 {
    tab.press("tab")
    for _ in 0..number % 3 { tab.press("right") }
  }

  expect tab.bounding_box("Patch 56: can't tell").overlaps(tab.bounding_box(css(".answers")))
  tab.press("enter")
  expect listed(tab)
    == List.filled_by(56, at => at + 1).filter(it => it % 3 != 2).map(it => if it % 3 == 0 {
      "Patch {it} is there in v"
    } else {
      "Patch {it} is not yet there in v"
    })
}

test "they're answered on a phone too, where a refusal and Save stay in sight" {
  tab = open_blank_tab()
  tab.add_touch_screen()
  tab.resize(360, 720)
  tab.visit("/")
  tab.store(:unsent, "survey", json.encode(many_works()))
  for target in ["Add a photograph", "Patch 1: there", "Patch 56: not yet there", "Save"] {
    tab.tap(target)
  }

  expect not tab.overflows_horizontally(css(".answers"))
  for part in ["Name", css("dialog .alert"), "Save"].map(it => tab.bounding_box(it)) {
    expect 0.0 < part.y and part.y + part.height < 720.0 and part.x + part.width < 360.0
  }

  tab.type("Name", "View")
  tab.tap("Save")
  expect listed(tab) == ["Patch 1 is there in View", "Patch 56 is not yet there in View"]
}

// Returns two tabs that have Postcard chosen. The first has its form open, with Patch changed.
fn two_tabs() -> (BrowserTab, BrowserTab) {
  (one, two) = (open_with_postcard(), open_tab("/"))
  one.click("Edit this photograph")
  one.click("Patch: can't tell")
  two.click(box(2))
  two.click(css(".observations button", text: "Postcard"))
  (one, two)
}

test "a form leaves alone what another tab has said of other works" {
  (one, two) = two_tabs()
  two.click("Edit this photograph")
  for target in ["Tie: can't tell", "Plug: there", "Save"] { two.click(target) }
  one.click("Save")
  expect listed(two) == ["Postcard is dated 1908", "Plug is there in Postcard"]
}

test "a form is refused if another tab has changed what it would change" {
  (one, two) = two_tabs()
  outdated = "changed in another tab"
  (steps, field, refusal): (List<Text>, Text?, Str) = match each(0..6) {
    0 => (["Edit this photograph"], "Notes", outdated)
    1 => (["Correct: Patch is there in Postcard"], "Source", outdated)
    2 => (["Edit this photograph", "Patch: not yet there", "Save"], none, outdated)
    3 => ([box(2), "Edit this box"], "Name", outdated)
    4 => ([box(2), "Remove this box"], none, "Part of this has been removed")
    else => (["Remove this photograph"], none, "This photograph has been removed")
  }

  for step in steps { two.click(step) }
  if field is some(label) {
    two.type(label, "Theirs")
    two.click("Save")
  }

  theirs = two.stored(:unsent, "survey")
  one.click("Save")
  expect one.has_text(css("dialog .alert"), refusal) and one.is_checked("Patch: can't tell")
  expect one.stored(:unsent, "survey") == theirs
}

test "a date doesn't land on a photograph that has taken its box's number" {
  (one, two) = (open_with(wall()), open_tab("/"))
  add_box(two, "Cope")
  one.click(box(5))
  one.click("Add a date")
  one.type("Year", "1900")
  two.click("Undo")
  add_photograph(two, "View", [])
  one.click("Save")
  expect one.has_text(css("dialog .alert"), "changed in another tab")
  expect two.texts(css(".when p")) == ["Undated"]
}

test "a photograph that this tab hasn't heard of yet isn't lost to a new survey" {
  tab = open_with(wall())
  tab.click("Survey menu")
  tab.click("Open the example")
  var theirs = wall()
  theirs.add_photograph(Photograph { name: "View" })
  tab.store(:unsent, "survey", json.encode(theirs), is_heard: false)
  tab.click("Replace")
  expect tab.stored(:unsent, "survey") == json.encode(theirs)
}
