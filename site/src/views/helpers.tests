import json
import test_tabs { BrowserTab, css, open_tab }
import ../rules/survey { Survey, Work, dating, link }
import ../rules/years { Span, Year }

// The box of the work that has this number. The example's are numbered in the order it lists them.
pub fn box(number: Int) -> Text { css(".box[data-work='{number}']") }

pub fn add_box(tab: BrowserTab, name: Str) {
  tab.click("Add a box")
  tab.type("Name", name)
  tab.click("Save")
}

// The pointer is left down.
pub fn drag_over(tab: BrowserTab, from: Int, to: Str) {
  tab.point_at(box(from), 40.0, 20.0)
  tab.pointer_down()
  tab.point_at(to, 20.0, 12.0)
}

// These two add to the box that's chosen.
pub fn add_link(tab: BrowserTab, verb: Str, object: Str) {
  tab.click("Add a link")
  tab.type("That box", object)
  tab.type("Relation", verb)
  tab.click("Save")
}

pub fn add_date(tab: BrowserTab, wording: Str, year: Str) {
  tab.click("Add a date")
  tab.type("When it was made", wording)
  tab.type("Year", year)
  tab.click("Save")
}

pub fn open_with(survey: Survey) -> BrowserTab {
  tab = open_tab("/")
  tab.store(:unsent, "survey", json.encode(survey))
  tab
}

// Opens a file that has this text, from the Survey menu.
pub fn open_text(tab: BrowserTab, text: Str) {
  tab.add_file("survey.json", "application/json", text.bytes)
  tab.click("Survey menu")
  tab.type(css("input[type=file]"), "survey.json")
}

pub fn with_boxes(names: [Str]) -> Survey {
  var survey = Survey("Ours")
  for name in names { survey.add_work(Work { name }) }
  survey
}

pub fn exactly(year: Year) -> Span { Span { from: year, to: year } }

// Wall is dated 1862, Patch and Plug overlie it, and Tie cuts through it. They're numbered 1 to 4.
pub fn wall() -> Survey {
  var survey = with_boxes(["Wall", "Patch", "Plug", "Tie"])
  survey.observe(dating(1, exactly(1862)))
  survey.observe(link(2, :overlies, 1))
  survey.observe(link(3, :overlies, 1))
  survey.observe(link(4, :cuts, 1))
  survey
}

// Eight boxes on three piers, numbered in the order that they're listed.
pub fn piers() -> Survey {
  var survey = with_boxes([
    "Ashlar, pier 1", "Patch, pier 1", "Tie, pier 1", "Ashlar, pier 3", "Patch, pier 3",
    "Tie, pier 3", "Plug, pier 3", "Patch, pier 13",
  ])
  for finding in [
    dating(1, exactly(1862)),
    link(2, :overlies, 1),
    link(3, :cuts, 2),
    dating(3, exactly(1891)),
    link(4, :built_with, 1),
    link(5, :overlies, 4),
    link(6, :cuts, 5),
    link(6, :cuts, 4),
    dating(6, exactly(1920)),
    link(7, :overlies, 4),
    dating(7, exactly(1950)),
  ] {
    survey.observe(finding)
  }

  survey
}

// Each answer is a choice in the form, such as "Patch: there". The photograph is left chosen.
pub fn add_photograph(tab: BrowserTab, name: Str, answers: [Str], year: Str? = none) {
  tab.click("Add a photograph")
  tab.type("Name", name)
  for answer in answers { tab.click(answer) }
  tab.click("Save")
  if year is some(taken) {
    tab.click("Add a date")
    tab.type("Year", taken)
    tab.click("Save")
  }
}

// The wall, with a postcard of 1908 in which Patch is there and Tie isn't yet.
pub fn open_with_postcard() -> BrowserTab {
  tab = open_with(wall())
  add_photograph(tab, "Postcard", ["Patch: there", "Tie: not yet there"], year: "1908")
  tab
}

pub fn box_years(tab: BrowserTab) -> List<Text> { tab.texts(css(".box .years")) }

// The observations that are listed for whatever is chosen.
pub fn listed(tab: BrowserTab) -> List<Text> { tab.texts(css(".observations .sentence")) }
