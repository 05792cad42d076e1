import test_tabs { BrowserTab, css }

// The box of the work that has this number. The example's are numbered in the order it lists them.
pub fn box(number: Int) -> Text { css(".box[data-work='{number}']") }

pub fn add_box(tab: BrowserTab, name: Str) {
  tab.click("Add a box")
  tab.type("Name", name)
  tab.click("Save")
}
