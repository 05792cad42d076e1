import test_tabs { BrowserTab, css }

// The box of the work that has this number. The example's are numbered in the order it lists them.
pub fn box(number: Int) -> Text { css(".box[data-work='{number}']") }

pub fn add_box(tab: BrowserTab, name: Str) {
  tab.click("Add a box")
  tab.type("Name", name)
  tab.click("Save")
}

// These two add to the box that's chosen.
pub fn add_link(tab: BrowserTab, verb: Str, object: Str) {
  tab.click("Add a link")
  tab.type("That box", object)
  tab.type("Relation", verb)
  tab.click("Save")
}

pub fn add_date(tab: BrowserTab, wording: Str, year: Str) {
  tab.click("Add a date")
  tab.type("When it was made", wording)
  tab.type("Year", year)
  tab.click("Save")
}
