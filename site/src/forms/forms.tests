import test_tabs { BrowserTab, css, open_tab }
import ../views/helpers { box, listed, open_with, wall }

with test_tabs

fn is_asking(tab: BrowserTab) -> Bool { tab.count(css("dialog"), showing: "Discard") > 0 }

fn is_closed(tab: BrowserTab) -> Bool { tab.count(css("dialog")) == 0 }

fn begin_inspection() -> BrowserTab {
  tab = open_with(wall())
  tab.click("Add a photograph")
  tab.type("Name", "Inspection")
  tab.click("Set all to “there”")
  tab
}

test "Escape asks about a filled-in form, which is as it was once that's declined" {
  tab = begin_inspection()
  for _ in 0..each(1, 5) { tab.press("escape") }
  expect is_asking(tab)
  if each(true, false) { tab.click("Keep editing") } else { tab.press("escape") }
  expect not is_asking(tab) and tab.value("Name") == "Inspection"
  tab.click("Save")
  expect listed(tab) == ["Wall", "Patch", "Plug", "Tie"].map(it => "{it} is there in Inspection")
}

test "discarding closes it, and leaves the survey as it was" {
  tab = begin_inspection()
  saved = tab.stored(:unsent, "survey")
  tab.press("escape")
  tab.click("Discard")
  expect is_closed(tab) and tab.stored(:unsent, "survey") == saved and tab.is_disabled("Undo")
}

test "an unchanged form closes at once, and so does a changed one by Cancel" {
  tab = open_tab("/")
  tab.click("Add a box")
  tab.press("escape")
  expect is_closed(tab)

  tab.click("Add a box")
  tab.type("Name", "Cope")
  tab.press("escape")
  tab.click("Keep editing")
  expect tab.is_focused("Name")
  tab.click("Cancel")
  expect is_closed(tab) and tab.count(css(".box")) == 12
}

test "Escape in an open list of choices just closes the list" {
  tab = open_with(wall())
  tab.click(box(2))
  tab.click("Add a link")
  tab.type("That box", "P")
  expect tab.count(css("[role=option]")) == 2
  tab.press("escape")
  expect tab.count(css("[role=option]")) == 0
    and tab.value("That box") == "P"
    and not is_asking(tab)
  tab.press("escape")
  expect is_asking(tab)
}
