import test_tabs { css, open_tab }
import ../views/helpers { add_box, add_date, box }

with test_tabs

test "each kind of record narrows its own work, and those on the proper side of it" {
  tab = open_tab("/")
  tab.click(box(7))
  add_date(tab, "no earlier than", "1870")
  expect tab.name_of(box(7)) == "Whinstone patch, 1870–1949"
  expect tab.name_of(box(4)) == "Lime repointing, 1861–1908"
  add_date(tab, "no later than", "1900")
  expect tab.name_of(box(7)) == "Whinstone patch, 1870–1900"
  expect tab.name_of(box(4)) == "Lime repointing, 1861–1900"
  add_date(tab, "in the year", " 1880 ")
  expect tab.name_of(box(7)) == "Whinstone patch, 1880"
}

test "a year that's missing, short or back to front is refused" {
  tab = open_tab("/")
  tab.click(box(7))
  for year in ["", "188", "c. 1880", "18800"] {
    add_date(tab, "in the year", year)
    expect tab.is_visible("Write each year in four figures, such as 1887.")
    tab.click("Cancel")
  }

  tab.click("Add a date")
  tab.type("When it was made", "between two years")
  tab.type("First year", "1900")
  tab.type("Last year", "1890")
  tab.click("Save")
  expect tab.is_visible("The first year can't be after the last.") and tab.is_disabled("Undo")

  // The last year is out of sight now, so it mustn't count.
  tab.type("When it was made", "no earlier than")
  tab.click("Save")
  expect tab.texts(css(".span")) == ["1900–1949"]
}

test "a correction starts from the record, and replaces it" {
  tab = open_tab("/")
  tab.click(box(9))
  tab.click("Correct: Rebuilt parapet is dated 1908 or earlier")
  expect tab.value("Year") == "1908" and tab.value("Source") == "Shown on a postcard sent in 1908"
  tab.type("Year", "1918")
  tab.click("Save")
  expect tab.texts(css(".span")) == ["1861–1918"] and tab.count(css(".observations li")) == 2
}

test "a box that another tab has removed can't be dated" {
  (one, two) = (open_tab("/"), open_tab("/"))
  one.click(box(9))
  one.click("Add a date")
  one.type("Year", "1900")
  two.click(box(9))
  two.click("Remove this box")
  one.click("Save")
  expect one.is_visible("Part of this has been removed in another tab.")
}

test "a range of years is recorded with its source" {
  tab = open_tab("/")
  tab.click(box(7))
  tab.click("Add a date")
  tab.type("When it was made", "between two years")
  tab.type("First year", "1880")
  tab.type("Last year", "1885")
  tab.type("Source", "Mason's invoice")
  tab.click("Save")
  expect tab.texts(css(".span, .observations small")) == ["1880–1885", "Mason's invoice"]
}

test "a date doesn't land on a box that has taken its own box's number" {
  (one, two) = (open_tab("/"), open_tab("/"))
  add_box(two, "Cope")
  one.click(box(13))
  one.click("Add a date")
  one.type("Year", "1900")
  two.click("Undo")
  add_box(two, "Drip")
  one.click("Save")
  expect two.name_of(box(13)) == "Drip, Undated"
}
