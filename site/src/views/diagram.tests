import test_tabs { css, open_tab, role, wait }
import ../rules/survey { Work, link }
import ./helpers { add_box, box, open_with, with_boxes }

with test_tabs

test "each box and each phase shows its years" {
  tab = open_tab("/")
  expect tab.texts(css(".box .name"))[2..5] == ["Settlement crack", "Lime repointing", "Iron tie"]
  expect tab.texts(css(".box .years")) == [
    "1861–1863", "1861–1863", "1861–1891", "1861–1908", "1891", "1891", "1861–1949", "1891–1936",
    "1861–1908", "1948–1949", "1891 or later", "1948 or later",
  ]
  expect tab.texts(css(".course-years"))
    == ["1861–1863", "1861–1908", "1861–1949", "1891–1936", "1891 or later", "1948 or later"]
}

test "each box is drawn in the course of its phase" {
  tab = open_tab("/")
  for at, phase in [1, 1, 2, 2, 3, 3, 3, 4, 3, 5, 5, 6] {
    face = tab.bounding_box(box(at + 1))
    name = tab.bounding_box(css(".course-name", text: "Phase {phase}"))
    expect face.y < name.y < face.y + face.height
  }
}

test "showing the implied links adds just those, and changes no date" {
  tab = open_tab("/")
  years = tab.texts(css(".box .years"))
  expect tab.count(css("#sequence .wire")) == 13 and tab.count(css("#sequence .implied")) == 0
  expect tab.count(css("#sequence .cuts")) == 4 and tab.count(css("#sequence .built_with")) == 2
  expect tab.attribute(css("#sequence .wire.disputed"), "data-link") == "12-11"

  tab.click("Show 2 implied links")
  expect tab.count(css("#sequence .wire")) == 15
  expect tab.count(css(".implied[data-link='5-2'], .implied[data-link='7-1']")) == 2
  expect tab.texts(css(".box .years")) == years
}

test "a link from two sources has one line, which is the second's once the first is set aside" {
  var survey = with_boxes(["Wall", "Patch"])
  for source in ["First visit", "Second visit"] {
    survey.observe(link(2, :overlies, 1), source: source)
  }

  tab = open_with(survey)
  expect tab.count(css("#sequence .wire")) == 1 and tab.is_visible("Show 1 implied link")
  tab.click(role(:tab, "Evidence"))
  expect tab.texts(css("tbody .badge")) == ["In use", "Implied by others"]

  tab.click(css("tbody tr:first-child [aria-label^='Set aside']"))
  expect tab.texts(css("tbody .badge")) == ["Set aside", "In use"]
  tab.click(role(:tab, "Sequence"))
  expect tab.count(css("#sequence .wire")) == 1 and tab.is_visible("Show 0 implied links")
}

test "a new box is brought into sight, but other changes leave the zoom alone" {
  tab = open_tab("/")
  whole = tab.bounding_box(css("#sequence")).width
  tab.click("Zoom in")
  tab.click("Set aside: Drain hole is dated 1974")
  wait(1s)
  expect tab.bounding_box(css("#sequence")).width > whole
  add_box(tab, "Cope")
  wait(1s)
  expect tab.bounding_box(css("#sequence")).width == whole
}

test "a link's tip touches the work that's cut, and not the one that cuts" {
  tab = open_tab("/")
  tip = tab.bounding_box(css("[data-link='5-3'] .tip"))
  expect tip.overlaps(tab.bounding_box(box(3))) and not tip.overlaps(tab.bounding_box(box(5)))
}

const long_names = [
  "Lime repointing, north face, pier 13",
  "Lime repointing, north face, pier 14",
  "Lime repointing, south face, pier 14",
]

fn name_part(number: Int) -> Text { css(".box[data-work='{number}'] .name") }

test "long names keep their ends, and stay inside their boxes" {
  tab = open_with(with_boxes(long_names + ["Patch, pier 3"]))
  expect List.filled_by(4, at => tab.texts(name_part(at + 1))) == [
    ["Lime repointing,", "north fa… pier 13"],
    ["Lime repointing,", "north fa… pier 14"],
    ["Lime repointing,", "south fa… pier 14"],
    ["Patch, pier 3"],
  ]
  for number in 1..=4 {
    face = tab.bounding_box(css(".box[data-work='{number}'] .face"))
    for line in tab.bounding_boxes(name_part(number)) {
      expect face.x < line.x and line.x + line.width < face.x + face.width
    }
  }
}

test "fewer capitals fit on a line, and an ending that's too long loses its start" {
  tab = open_with(with_boxes([
    "WROUGHT IRON TIE BAR, SOUTH SPANDREL, PIER 12",
    "Blue engineering brick patch on the downstream cutwater",
  ]))
  expect tab.texts(name_part(1)) == ["WROUGHT IRON", "TIE… PIER 12"]
  expect tab.texts(name_part(2)) == ["Blue engineering", "…nstream cutwater"]
}

test "pointing at a box shows its whole name" {
  tab = open_with(with_boxes(long_names))
  for at, name in long_names {
    tab.hover(box(at + 1))
    wait(1s)
    expect tab.texts(role(:tooltip)) == [name]
  }
}

test "Escape first hides a name that's showing, and only then lets go of the chosen box" {
  tab = open_with(with_boxes(long_names))
  tab.click(box(1))

  // A box that had the focus would show its own name once a key was pressed.
  tab.focus(css("aside"))
  tab.hover(box(2))
  wait(1s)
  expect tab.count(role(:tooltip)) == 1
  tab.press("escape")
  expect tab.count(role(:tooltip)) == 0 and tab.attribute(box(1), "aria-pressed") == "true"
  tab.press("escape")
  expect tab.attribute(box(1), "aria-pressed") == "false"
}

test "the name doesn't get in the way of the box that it covers" {
  var survey = with_boxes([])
  for nth in 1..=20 { survey.add_work(Work { name: "Course {nth}" }) }
  for work in 2..=20 { survey.observe(link(work, :overlies, work - 1)) }
  tab = open_with(survey)
  wait(1s)
  tab.hover(box(10))
  wait(1s)
  expect tab.bounding_box(role(:tooltip)).overlaps(tab.bounding_box(box(9)))
  tab.point_at(box(9), 10.0, 2.0)
  tab.pointer_down()
  tab.pointer_up()
  expect tab.attribute(box(9), "aria-pressed") == "true"
}
