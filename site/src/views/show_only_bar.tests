import json
import test_tabs { BrowserTab, css, open_blank_tab, role, wait }
import ../rules/survey { Finding, Survey, Work, dating, link }
import ./helpers { add_link, box, box_years, exactly, open_with, piers, with_boxes }

with test_tabs

fn count(tab: BrowserTab) -> Text { tab.texts(css(".show-only .count")).join("") }

fn links(tab: BrowserTab) -> Int { tab.count(css("#sequence .wire")) }

fn names(tab: BrowserTab) -> List<Text> { tab.texts(css(".box .name")) }

test "one pier's boxes keep their years and phases, and the empty rows go" {
  typed = each("pier 3", " PIER 3 ", "3")
  tab = open_with(piers())
  tab.type("Show only", typed)
  expect count(tab) == "4 of 8 boxes" and tab.value("Show only") == typed
  expect names(tab) == ["Ashlar, pier 3", "Patch, pier 3", "Tie, pier 3", "Plug, pier 3"]
  expect box_years(tab) == ["1862", "1862–1920", "1920", "1950"]
  expect tab.texts(css(".course-name")) == ["Phase 1", "Phase 2", "Phase 4", "Phase 5"]
  expect tab.texts(css(".shaded .course-name")) == ["Phase 2", "Phase 5"]
  expect links(tab) == 3
  tab.click("Show 1 implied link")
  expect links(tab) == 4
}

test "each box is drawn in the course of its phase, with no gap between them" {
  tab = open_with(piers())
  tab.type("Show only", "pier 3")
  wait(1s)
  for (number, phase) in [(4, 1), (5, 2), (6, 4), (7, 5)] {
    face = tab.bounding_box(box(number))
    name = tab.bounding_box(css(".course-name", text: "Phase {phase}"))
    expect face.y < name.y < face.y + face.height
  }

  tops = [4, 5, 6].map(number => tab.bounding_box(box(number)).y)
  expect ((tops[0] - tops[1]) - (tops[1] - tops[2])).abs() < 1.0
}

test "a number matches whole, and a phase is headed by the years of all its works" {
  tab = open_with(piers())
  tab.type("Show only", "pier 1")
  expect box_years(tab) == ["1862", "1862–1891", "1891"] and links(tab) == 2
  expect tab.texts(css(".course-years")) == ["1862", "1862–1920", "1891"]
  expect tab.is_visible("Show 0 implied links")

  tab.type("Show only", "pier 13")
  expect names(tab) == ["Patch, pier 13"] and tab.texts(css(".course-name")) == ["Not placed"]
  expect count(tab) == "1 of 8 boxes"
  tab.type("Show only", "pier")
  expect count(tab) == "8 of 8 boxes"
}

test "if nothing matches the page says so, and the button brings everything back" {
  tab = open_with(piers())
  tab.type("Show only", "pier 2")
  expect tab.is_visible("No box matches") and tab.count(css("#sequence")) == 0
  expect count(tab) == "0 of 8 boxes"
  tab.click("Clear")
  expect tab.count(css(".box")) == 8 and links(tab) == 6 and tab.value("Show only") == ""
  expect not tab.is_visible("No box matches") and tab.is_focused(css(".show-only"))

  for blank in ["", "  "] {
    tab.type("Show only", blank)
    expect tab.count(css(".box")) == 8 and count(tab) == "" and not tab.is_visible("Clear")
  }
}

fn open_linked(names: [Str], links: [Finding]) -> BrowserTab {
  var survey = with_boxes(names)
  for finding in links { survey.observe(finding) }
  open_with(survey)
}

// Each is written as its subject's number and its object's.
fn draws_just(tab: BrowserTab, drawn: [Str], offered: Int) -> Bool {
  links(tab) == drawn.size
    and drawn.all(it => tab.count(css(".wire.in_use[data-link='{it}']")) == 1)
    and tab.is_visible("Show {offered.with_noun("implied link", "implied links")}")
}

fn patched_wall() -> BrowserTab {
  open_linked(
    ["North wall", "Patch", "North tie"],
    [link(2, :overlies, 1), link(3, :cuts, 2), link(3, :cuts, 1)],
  )
}

test "a link that's implied only through a box that's left out is drawn" {
  tab = patched_wall()
  expect draws_just(tab, ["2-1", "3-2"], 1)
  tab.type("Show only", "north")
  expect tab.count(css(".box")) == 2 and draws_just(tab, ["3-1"], 0)

  // The side panel and Evidence still go by the whole survey.
  tab.click(box(1))
  expect tab.texts(css("aside .badge")) == ["Implied by others"]
  tab.click(role(:tab, "Evidence"))
  expect tab.texts(css("td .badge")) == ["In use", "In use", "Implied by others"]
  tab.click(role(:tab, "Sequence"))
  tab.click("Clear")
  expect draws_just(tab, ["2-1", "3-2"], 1)
}

test "the notice about a new link that's implied doesn't deny the line that this view gives it" {
  tab = open_linked(
    ["North wall", "Patch", "North tie"],
    [link(2, :overlies, 1), link(3, :cuts, 2)],
  )
  tab.type("Show only", "north")
  tab.click(box(3))
  add_link(tab, "cuts through", "North wall")
  expect draws_just(tab, ["3-1"], 0)
  expect tab.has_text(css(".toast"), "needs no line of its own in the whole diagram.")
}

test "none is made up for an order that only the missing box gives" {
  tab = patched_wall()
  tab.click(box(1))
  tab.click("{each("Remove", "Set aside")}: North tie cuts through North wall")
  tab.type("Show only", "north")
  expect draws_just(tab, [], 0) and tab.texts(css(".mark text")) == ["later"]
}

test "a link is drawn if it's implied only through a missing box that was built with its own" {
  tab = open_linked(
    ["North wall", "Buttress", "North tie"],
    [link(2, :built_with, 1), link(3, :cuts, 2), link(3, :cuts, 1)],
  )
  tab.type("Show only", "north")
  expect draws_just(tab, ["3-1"], 0)
}

test "a link that's drawn only in this view hides those that it implies" {
  tab = open_linked(
    ["North wall", "Patch", "North plug", "North tie"],
    [
      link(2, :overlies, 1),
      link(3, :overlies, 2),
      link(3, :overlies, 1),
      link(4, :cuts, 3),
      link(4, :cuts, 1),
    ],
  )
  expect draws_just(tab, ["2-1", "3-2", "4-3"], 2)
  tab.type("Show only", "north")
  expect draws_just(tab, ["3-1", "4-3"], 1)
  tab.click("Show 1 implied link")
  expect links(tab) == 3 and tab.attribute(css("#sequence .implied"), "data-link") == "4-1"
}

test "a disputed link is drawn, and hides no other until it's settled" {
  tab = open_linked(
    ["North wall", "North plug", "Patch", "North tie"],
    [
      link(2, :overlies, 1),
      link(3, :overlies, 1),
      link(4, :cuts, 2),
      link(4, :cuts, 1),
      dating(2, exactly(1950)),
      dating(4, exactly(1900)),
    ],
  )
  tab.type("Show only", "north")
  expect box_years(tab) == ["Undated", "Undated", "Undated"] and links(tab) == 3
  expect tab.attribute(css("#sequence .disputed"), "data-link") == "4-2"
  expect tab.is_visible("Show 0 implied links")

  tab.click("Set aside: North tie is dated 1900")
  expect draws_just(tab, ["2-1", "4-2"], 1)
  expect box_years(tab) == ["1950 or earlier", "1950", "1950 or later"]
}

test "a survey with no boxes still asks for the first" {
  tab = open_with(with_boxes([]))
  tab.type("Show only", "pier")
  expect tab.is_visible("Nothing surveyed yet") and count(tab) == "0 of 0 boxes"
}

test "typing resets the zoom, even if as many boxes are left" {
  tab = open_with(piers())
  tab.type("Show only", "pier 1")
  whole = tab.bounding_box(css("#sequence")).width
  tab.click("Zoom in")
  wait(1s)
  expect tab.bounding_box(css("#sequence")).width > whole
  tab.type("Show only", "patch")
  wait(1s)
  expect tab.bounding_box(css("#sequence")).width == whole
}

test "a chosen box stays chosen when it's left out, and the field keeps its own keys" {
  tab = open_with(piers())
  tab.click(box(5))
  panel = tab.texts(css("aside"))
  tab.type("Show only", "pier 1")
  expect tab.texts(css(".mark text")) == ["earlier", "unordered", "unordered"]
  for key in ["delete", "n"] { tab.press_in("Show only", key) }
  expect tab.value("Show only") == "pier 1n" and tab.count(css("dialog")) == 0
  expect tab.texts(css("aside")) == panel and tab.is_disabled("Undo")
  tab.click("Clear")
  expect tab.attribute(box(5), "aria-pressed") == "true"
}

test "typing drops a link that's half drawn" {
  tab = open_blank_tab()
  tab.add_touch_screen()
  tab.visit("/")
  tab.tap(box(7))
  tab.finger_down(box(7), 40.0, 20.0)
  tab.finger_move(box(5), 40.0, 20.0)
  expect tab.count(css(".thread")) == 1
  tab.focus("Show only")
  tab.press("n")
  expect tab.is_visible(box(7)) and tab.count(css(".thread, .target")) == 0
}

// Eight piers of seven works each. `over` says which of a pier's works each of the last six
// overlies, counting from 0.
fn eight_piers(over: [Int]) -> Survey {
  var survey = Survey("Eight piers")
  for pier in 1..=8 {
    first = survey.add_work(Work { name: "Ashlar, pier {pier}" })
    for at, kind in ["Lime mortar", "Brick patch", "Iron tie", "Crack", "Plug", "Cope"] {
      number = survey.add_work(Work { name: "{kind}, pier {pier}" })
      survey.observe(link(number, :overlies, first + over[at]))
    }
  }

  survey
}

test "one pier of 56 works can be read without zooming, whether it's tall or wide" {
  set_time_limit(2m)
  over = each([0, 1, 2, 3, 4, 5], [0, 0, 1, 1, 2, 2], [0, 0, 0, 0, 0, 0], [0, 0, 0, 0, 0, 5])
  tab = open_with(eight_piers(over))
  tab.resize(1280, 800)
  tab.type("Show only", "pier 3")
  wait(1s)
  expect count(tab) == "7 of 56 boxes"
  frame = tab.bounding_box(css(".frame"))
  for face in tab.bounding_boxes(css(".box .face")) {
    // A name's letters are 13.5 high, in a box that's 184 wide. At full size, the smallest
    // words in the diagram are 10 high.
    expect 13.5 * face.width / 184.0 >= 10.0
    expect frame.x < face.x and face.x + face.width < frame.x + frame.width
    expect frame.y < face.y and face.y + face.height < frame.y + frame.height
  }
}

test "the field can be used on a phone" {
  tab = open_blank_tab()
  tab.add_touch_screen()
  tab.resize(360, 720)
  tab.visit("/")
  tab.store(:unsent, "survey", json.encode(eight_piers([0, 0, 1, 1, 2, 2])))
  tab.tap("Show only")
  for key in "pier".chars { tab.press("{key}") }
  expect count(tab) == "56 of 56 boxes" and not tab.overflows_horizontally(css(".show-only"))
  expect tab.bounding_box("Show only").width >= 80.0
  tab.press("space")
  tab.press("3")
  wait(1s)
  tab.tap(box(15))
  expect tab.texts(css("aside h2")) == ["Ashlar, pier 3"] and count(tab) == "7 of 56 boxes"
  tab.tap("Clear")
  expect tab.count(css(".box")) == 56
}

test "once a box is clicked the keys are the page's again, and the browser doesn't undo the typing" {
  tab = open_with(piers())
  tab.click("Show only")
  tab.press("3")
  wait(1s)
  tab.point_at(box(7), 40.0, 20.0)
  tab.pointer_down()
  tab.pointer_up()
  tab.press("delete")
  expect count(tab) == "3 of 7 boxes"
  for _ in 0..2 { tab.press("ctrl+z") }
  expect count(tab) == "4 of 8 boxes" and tab.value("Show only") == "3"
}
