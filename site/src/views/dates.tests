import test_tabs { css, open_tab, role }
import ../rules/survey { Photograph }
import ./helpers { add_photograph, open_with, wall }

with test_tabs

test "the works are listed from oldest to newest, with their phases and years" {
  tab = open_tab("/")
  tab.click(role(:tab, "Dates"))
  cells = tab.texts(css("tbody :is(td, th):not(.bar-cell)"))
  expect cells.chunks(4).map(row => row.join(" ")) == [
    "Pier ashlar 1 1861 1863",
    "Arch masonry 1 1861 1863",
    "Settlement crack 2 1861 1891",
    "Lime repointing 2 1861 1908",
    "Rebuilt parapet 3 1861 1908",
    "Whinstone patch 3 1861 1949",
    "Iron tie 3 1891 1891",
    "Pattress plate 3 1891 1891",
    "Blue brick patch 4 1891 1936",
    "Drain hole 5 1891 –",
    "Scour collar 5 1948 1949",
    "Cement pointing 6 1948 –",
  ]
  expect tab.texts(css("tr:has(.recorded) .work"))
    == ["Pier ashlar", "Rebuilt parapet", "Iron tie", "Blue brick patch", "Scour collar"]
  expect tab.texts(css("tr:has(.open-end) .work")) == ["Drain hole", "Cement pointing"]
}

test "a bar lines up with the years on the axis" {
  tab = open_tab("/")
  tab.resize(1440, 900)
  tab.click(role(:tab, "Dates"))
  marks = ["1900", "1925"]
    .map(year => tab.bounding_box(css(".year", text: year)))
    .map(it => it.x + it.width / 2.0)
  pixels_a_year = (marks[1] - marks[0]) / 25.0
  bar = tab.bounding_box(css("[aria-label='1891–1936'] .bar"))
  expect ((bar.x - marks[0]) / pixels_a_year).round() == -9.0
  expect (bar.width / pixels_a_year).round() == 46.0
}

test "photographs are listed apart from the works, and one that's chosen sorts the works" {
  tab = open_with(wall())
  add_photograph(tab, "Inspection", [], year: "2026")
  add_photograph(tab, "Postcard", ["Patch: there", "Tie: not yet there"])
  tab.click(role(:tab, "Dates"))
  cells = tab.texts(css("tbody :is(td, th):not(.bar-cell)"))
  expect cells[..6].chunks(3).map(row => row.join(" "))
    == ["Postcard 1862 –", "Inspection 2026 2026"]
  expect cells[6..].chunks(4).map(row => row.join(" "))
    == ["Wall 1 1862 1862", "Patch 2 1862 –", "Plug 2 1862 –", "Tie 3 1862 –"]
  expect tab.texts(css("tr:has(.recorded) .work")) == ["Inspection", "Wall"]

  tab.click(css(".photographs button", text: "Inspection"))
  expect tab.texts(css(".chosen, .group h4, .group button"))
    == ["Inspection", "there", "Wall", "can't tell", "Patch", "Plug", "Tie"]
  tab.click(css(".photographs button", text: "Postcard"))
  expect tab.texts(css(".group h4, .group button"))
    == ["there", "Wall", "Patch", "not yet there", "Tie", "can't tell", "Plug"]
  tab.click("Why not before 1862?")
  expect tab.texts(css("details[open] .sentence"))
    == ["Wall is dated 1862", "Patch overlies Wall", "Patch is there in Postcard"]
  tab.click(role(:tab, "Sequence"))
  expect tab.texts(css(".mark text")) == ["there", "there", "can't tell", "not yet there"]
}

test "the photographs have page controls only if there are more than a page of them" {
  count = each(4, 25, 26)
  var survey = wall()
  for number in 1..=count { survey.add_photograph(Photograph { name: "View {number}" }) }
  tab = open_with(survey)
  tab.click(role(:tab, "Dates"))
  expect tab.count(css(".photographs .work")) == min(count, 25)
  expect tab.has_text(css(".photographs"), "Rows per page") == (count > 25)
  expect (tab.count(css(".photographs nav")) > 0) == (count > 25)
  expect tab.count(css(".listing nav")) == tab.count(css(".photographs nav")) + 1
  if count <= 25 { return }

  page_size = css(".photographs select:has(option[value='50'])")
  tab.type(page_size, "50")
  expect tab.count(css(".photographs .work")) == 26
  tab.type(page_size, "25")
  tab.click(css(".photographs [aria-label='Next page']"))
  expect tab.texts(css(".photographs .work")) == ["View 26"]
}
