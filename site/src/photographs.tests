// The worked cases for photographs, each entered in the page and read back from it.
import test_tabs { BrowserTab, css, open_tab, role }
import ./rules/survey { dating, link }
import ./views/helpers {
  add_box, add_date, add_photograph, box, box_years, exactly, listed, open_text, open_with, wall,
  with_boxes, open_with_postcard,
}

with test_tabs

// What each of the other boxes is marked, once this one is chosen.
fn marks_by(tab: BrowserTab, number: Int) -> List<Text> {
  tab.click(box(number))
  tab.texts(css(".mark text"))
}

fn phases(tab: BrowserTab) -> List<Text> {
  List.filled_by(tab.count(css(".box")), at => {
    tab.click(box(at + 1))
    tab.texts(css(".when .phase"))[0].cut(',').0
  })
}

fn choose_photograph(tab: BrowserTab, name: Str) {
  tab.click(role(:tab, "Dates"))
  tab.click(css(".photographs button", text: name))
  tab.click(role(:tab, "Sequence"))
}

fn expect_postcard_answers(tab: BrowserTab) {
  expect box_years(tab) == ["1862", "1862–1908", "1862 or later", "1908 or later"]
  expect marks_by(tab, 4) == ["earlier", "earlier", "unordered"]
  expect marks_by(tab, 3) == ["earlier", "unordered", "unordered"]
  expect phases(tab) == ["Phase 1", "Phase 2", "Phase 2", "Phase 3"]
  expect tab.count(css("#sequence .wire")) == 3
  choose_photograph(tab, "Postcard")
  expect tab.texts(css(".mark text")) == ["there", "there", "can't tell", "not yet there"]
}

test "a dated postcard narrows and orders the works, and hides no link" {
  tab = open_with_postcard()
  expect_postcard_answers(tab)
  tab.click(role(:tab, "Viaduct"))
  tab.type("Year shown", "1908")
  expect tab.texts(css(".roll-certainly li")) == ["Wall", "Patch"]
  expect tab.texts(css(".roll-perhaps li")) == ["Plug", "Tie"]
}

test "an undated postcard is dated by some works, and passes that on to others" {
  var survey = wall()
  survey.observe(dating(2, exactly(1891)))
  survey.observe(dating(4, exactly(1920)))
  tab = open_with(survey)
  add_photograph(tab, "Postcard", ["Patch: there", "Plug: there", "Tie: not yet there"])
  expect tab.texts(css(".span")) == ["1891–1920"]
  expect marks_by(tab, 3) == ["earlier", "unordered", "later"]
  expect tab.texts(css(".span")) == ["1862–1920"]
  tab.click("Why not after 1920?")
  expect tab.texts(css("details[open] .sentence")).sorted()
    == ["Plug is there in Postcard", "Tie is dated 1920", "Tie is not yet there in Postcard"]
}

test "two photographs of one year order nothing, until one is dated later" {
  tab = open_with(with_boxes(["A", "B"]))
  add_photograph(tab, "North", ["A: there"], year: "1908")
  add_photograph(tab, "South", ["B: not yet there"], year: "1908")
  expect box_years(tab) == ["1908 or earlier", "1908 or later"]
  expect phases(tab) == ["Phase 1", "Phase 1"] and marks_by(tab, 1) == ["unordered"]
  tab.click(css(".group button", text: "B"))
  expect tab.texts(css(".verdict p")) == ["Nothing recorded puts either first."]

  choose_photograph(tab, "South")
  tab.click("Correct: South is dated 1908")
  tab.type("Year", "1909")
  tab.click("Save")
  expect box_years(tab) == ["1908 or earlier", "1909 or later"]
  expect phases(tab) == ["Phase 1", "Phase 2"] and marks_by(tab, 1) == ["later"]
}

test "an undated photograph orders two works, and a second can contradict it" {
  tab = open_with(with_boxes(["A", "B"]))
  add_photograph(tab, "North", ["A: there", "B: not yet there"])
  expect box_years(tab) == ["Undated", "Undated"] and marks_by(tab, 2) == ["earlier"]
  expect tab.count(css("#sequence .wire")) == 0

  add_photograph(tab, "South", ["B: there", "A: not yet there"])
  expect marks_by(tab, 2) == ["unordered"]
  tab.click("1 contradiction needs another look")
  expect tab.texts(css(".doubts article > p"))
    == ["These observations form a loop, which would make a work older than itself."]
  expect tab.texts(css(".doubts .sentence")).sorted() == [
    "A is not yet there in South",
    "A is there in North",
    "B is not yet there in North",
    "B is there in South",
  ]
  expect tab.count(css(".suspects")) == 0
}

test "a mistyped year is named above the contradictions that it makes" {
  var survey = with_boxes(["Wall", "Patch", "Tie"])
  survey.observe(dating(1, exactly(1862)))
  survey.observe(link(2, :overlies, 1))
  survey.observe(link(3, :cuts, 1))
  tab = open_with(survey)
  add_photograph(tab, "Inspection", ["Set all to “there”"], year: "1826")
  tab.click("3 contradictions need another look")
  expect tab.texts(css(".suspects .sentence")) == ["Wall is dated 1862", "Inspection is dated 1826"]

  add_box(tab, "Plug")
  for year in ["1900", "1910"] { add_date(tab, "in the year", year) }
  tab.click("4 contradictions need another look")
  expect tab.count(css(".suspects .sentence")) == 0
  expect tab.has_text(css(".suspects"), "more than one must be wrong")

  tab.click(box(5))
  tab.click("Remove this box")
  tab.click(css(".suspects [aria-label='Correct: Inspection is dated 1826']"))
  tab.type("Year", "2026")
  tab.click("Save")
  expect tab.count(css(".doubts")) == 0 and box_years(tab) == ["1862", "1862–2026", "1862–2026"]
  expect marks_by(tab, 2) == ["earlier", "unordered"]
}

test "a contradiction holds back its own sighting, and the photograph's others still count" {
  tab = open_with(wall())
  add_photograph(
    tab,
    "Postcard",
    ["Patch: there", "Plug: there", "Tie: not yet there"],
    year: "1908",
  )
  tab.click(box(2))
  add_date(tab, "in the year", "1950")
  expect box_years(tab)[1..].all(it => it == "1862 or later")
  expect marks_by(tab, 4) == ["earlier", "unordered", "earlier"]
  tab.click("1 contradiction needs another look")
  expect listed(tab).sorted()
    == ["Patch is dated 1950", "Patch is there in Postcard", "Postcard is dated 1908"]

  tab.click("Set aside: Patch is there in Postcard")
  expect box_years(tab) == ["1862", "1950", "1862–1908", "1908 or later"]
  expect marks_by(tab, 4) == ["earlier", "unordered", "earlier"]
  choose_photograph(tab, "Postcard")
  expect tab.texts(css(".mark text")) == ["there", "not yet there", "there", "not yet there"]

  tab.click("Edit this photograph")
  tab.type("Notes", "Sent from Perth.")
  tab.click("Save")
  expect tab.texts(css(".about, .aside .sentence"))
    == ["Photograph. Sent from Perth.", "Patch is there in Postcard"]
}

test "a removed photograph comes back by one Undo, and outlasts a reload and a download" {
  tab = open_with_postcard()
  tab.click("Remove this photograph")
  expect box_years(tab)[1..].all(it => it == "1862 or later")
  for work in [2, 3] {
    expect marks_by(tab, work) == ["earlier", "unordered", "unordered"]
  }

  tab.click(role(:tab, "Evidence"))
  expect tab.count(css("tbody .sentence")) == 4
  tab.click("Undo")
  expect tab.texts(css("tbody .sentence"))[4..]
    == ["Patch is there in Postcard", "Tie is not yet there in Postcard", "Postcard is dated 1908"]
  tab.click(role(:tab, "Sequence"))
  expect_postcard_answers(tab)
  tab.reload()
  expect_postcard_answers(tab)

  tab.click("Survey menu")
  tab.click("Download a copy")
  other = open_tab("/", browser: "laptop")
  open_text(other, tab.downloads()[0].text())
  expect_postcard_answers(other)
}
