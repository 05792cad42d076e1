import test_tabs { css, open_tab }
import ../rules/survey { dating, link }
import ./helpers { add_date, add_link, box, box_years, exactly, open_with, with_boxes }

with test_tabs

test "the example's contradiction lists its observations, and marks their boxes" {
  tab = open_tab("/")
  expect tab.is_visible("These dates don't fit what was seen in the stonework.")
  expect tab.texts(css(".doubts .sentence")) == [
    "Cement pointing is dated 1962",
    "Cement pointing overlies Drain hole",
    "Drain hole is dated 1974",
  ]
  expect tab.texts(css(".box:has(.doubt) .name")) == ["Drain hole", "Cement pointing"]
}

test "setting one observation aside puts the others to use" {
  tab = open_tab("/")
  tab.click("Set aside: Drain hole is dated 1974")
  expect tab.count(css(".doubts, .doubt, #sequence .disputed")) == 0
  expect tab.name_of(box(11)) == "Drain hole, 1891–1962"
}

test "so does turning round a link that was misread" {
  tab = open_tab("/")
  tab.click("Correct: Cement pointing overlies Drain hole")
  tab.click("Swap them")
  tab.click("Save")
  expect tab.count(css(".doubts")) == 0
  expect tab.texts(css(".course-years"))[4..] == ["1948–1949", "1962", "1974"]
}

test "a loop and a clash of records are reported beside it" {
  tab = open_tab("/")
  tab.click(box(4))
  add_link(tab, "overlies", "Whinstone patch")
  expect tab.is_visible("Recorded, but it contradicts other evidence.")
  tab.click(box(5))
  add_date(tab, "in the year", "1892")
  tab.click("3 contradictions need another look")
  expect tab.texts(css(".doubts article > p"))[1..] == [
    "These links form a loop, which would make a work older than itself.",
    "These records have no year in common.",
  ]
  expect tab.texts(css(".doubts .sentence"))[3..] == [
    "Whinstone patch cuts through Lime repointing",
    "Lime repointing overlies Whinstone patch",
    "Iron tie is dated 1891",
    "Iron tie is dated 1892",
  ]
  expect tab.name_of(box(5)) == "Iron tie, 1861–1936"
}

test "a second record of a disputed date needs another look too, and dates nothing" {
  tab = open_tab("/")
  tab.click(box(12))
  add_date(tab, "in the year", "1962")
  expect tab.name_of(box(12)) == "Cement pointing, 1948 or later"
  expect tab.is_visible("Recorded, but it contradicts other evidence.")
  tab.click("2 contradictions need another look")
  expect tab.count(css(".doubts .sentence", text: "Cement pointing is dated 1962")) == 2
}

test "an observation that would settle several contradictions is named above them" {
  tab = open_tab("/")
  expect tab.count(css(".suspects")) == 0
  tab.click(box(12))
  add_date(tab, "in the year", "1962")
  tab.click("2 contradictions need another look")
  expect tab.texts(css(".suspects .sentence"))
    == ["Cement pointing overlies Drain hole", "Drain hole is dated 1974"]
  tab.click(css(".suspects [aria-label='Set aside: Drain hole is dated 1974']"))
  expect tab.count(css(".doubts")) == 0
}

test "a link that clashes only with pieces of two contradictions is in use until one is settled" {
  var survey = with_boxes(["Wall", "Patch"])
  survey.observe(dating(1, exactly(1940)))
  survey.observe(dating(1, exactly(1950)))
  survey.observe(dating(2, exactly(1900)))
  survey.observe(dating(2, exactly(1910)))
  survey.observe(link(2, :overlies, 1))
  tab = open_with(survey)
  expect tab.texts(css(".doubts article > p"))
    == List.filled(2, "These records have no year in common.")
  expect tab.count(css(".doubts article .sentence")) == 4
  expect tab.has_text(css(".suspects"), "more than one must be wrong")
  expect box_years(tab) == ["Undated", "Undated"]
  tab.click(box(1))
  expect tab.texts(css(".mark text")) == ["later"]

  tab.click("Set aside: Wall is dated 1950")
  expect tab.texts(css(".mark text")) == ["unordered"]
  tab.click("2 contradictions need another look")
  expect tab.count(css(".doubts article .sentence", text: "Patch overlies Wall")) == 1
}
