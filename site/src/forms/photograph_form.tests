import test_tabs { BrowserTab, css }
import ../views/helpers { add_box, add_photograph, box, box_years, listed, open_with, wall }

with test_tabs

fn with_postcard() -> BrowserTab {
  tab = open_with(wall())
  add_photograph(tab, "Postcard", ["Patch: there", "Tie: not yet there"], year: "1908")
  tab
}

test "a new photograph is chosen, and lists its dates and sightings" {
  tab = with_postcard()
  expect tab.texts(css("aside h2, .when p")) == ["Postcard", "1908"]
  expect listed(tab)
    == ["Postcard is dated 1908", "Patch is there in Postcard", "Tie is not yet there in Postcard"]
  expect box_years(tab) == ["1862", "1862–1908", "1862 or later", "1908 or later"]
  expect not tab.is_visible("Add a link")
  tab.click(box(2))
  expect listed(tab) == ["Patch overlies Wall", "Patch is there in Postcard"]
  expect tab.is_visible("Add a link")
}

test "the form opens again as it was saved, and a work that was added since is \"can't tell\"" {
  tab = with_postcard()
  add_box(tab, "Cope")
  tab.click(box(2))
  tab.click(css(".observations button", text: "Postcard"))
  tab.click("Edit this photograph")
  expect tab.value("Name") == "Postcard"
  for choice in ["Wall: can't tell", "Patch: there", "Tie: not yet there", "Cope: can't tell"] {
    expect tab.is_checked(choice)
  }
}

test "saving the form is one step for Undo, however much it changes" {
  tab = with_postcard()
  before = listed(tab)
  tab.click("Edit this photograph")
  tab.type("Name", " View ")
  tab.click("Set all to “there”")
  tab.click("Patch: can't tell")
  tab.click("Save")
  expect listed(tab) == [
    "View is dated 1908",
    "Tie is there in View",
    "Wall is there in View",
    "Plug is there in View",
  ]
  tab.click("Undo")
  expect listed(tab) == before
}

test "a name that's blank, a box's or a photograph's is refused" {
  tab = with_postcard()
  refusals = [
    ("postcard", "Another photograph has that name."),
    ("WALL", "A box has that name."),
    ("", "Give it a name."),
  ]
  for (name, refusal) in refusals {
    add_photograph(tab, name, ["Plug: there"])
    expect tab.texts(css("dialog .alert")) == [refusal] and tab.is_checked("Plug: there")
    tab.click("Cancel")
  }

  add_box(tab, "Postcard")
  expect tab.texts(css("dialog .alert")) == ["A photograph has that name."]
}

test "a sighting is corrected or removed by itself" {
  tab = with_postcard()
  tab.click("Correct: Tie is not yet there in Postcard")
  tab.type("What it shows", "there")
  tab.type("Source", "Under a glass")
  tab.click("Save")
  tab.click("Remove: Patch is there in Postcard")
  expect listed(tab) == ["Postcard is dated 1908", "Tie is there in Postcard"]
  expect tab.texts(css(".observations small")) == ["Under a glass"]
  expect box_years(tab) == ["1862", "1862 or later", "1862 or later", "1862–1908"]
}

test "a form that brings in a contradiction says so" {
  tab = with_postcard()
  expect tab.count(css(".toast")) == 0
  add_photograph(tab, "View", ["Wall: not yet there", "Plug: there"])
  expect tab.is_visible("Recorded, but it contradicts other evidence.")
}

test "Delete removes a chosen photograph" {
  tab = with_postcard()
  tab.press("delete")
  expect tab.is_visible("Removed Postcard and 3 observations. You can undo that.")
  expect box_years(tab) == ["1862", "1862 or later", "1862 or later", "1862 or later"]
}
