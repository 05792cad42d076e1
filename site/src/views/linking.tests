import test_tabs { BrowserTab, css, open_blank_tab, open_tab, role, wait }
import ./helpers { box, drag_over }

with test_tabs

test "dragging one box onto another asks how they meet, and records the answer" {
  tab = open_tab("/")
  drag_over(tab, 7, box(5))
  expect tab.count(css(".thread")) == 1 and tab.attribute(css(".target"), "data-work") == "5"
  tab.pointer_up()
  expect tab.texts(role(:menuitem)) == [
    "Whinstone patch overlies Iron tie",
    "Whinstone patch cuts through Iron tie",
    "Whinstone patch was built with Iron tie",
    "Iron tie overlies Whinstone patch",
    "Iron tie cuts through Whinstone patch",
  ]

  tab.click(role(:menuitem, "Iron tie cuts through Whinstone patch"))
  expect tab.name_of(box(7)) == "Whinstone patch, 1861–1891"
  expect tab.count(css(".cuts[data-link='5-7']")) == 1
}

test "a link that's refused says why" {
  tab = open_tab("/")
  drag_over(tab, 7, box(4))
  tab.pointer_up()
  tab.click(role(:menuitem, "Whinstone patch cuts through Lime repointing"))
  expect tab.has_text(css(".toast"), "That has already been recorded.") and tab.is_disabled("Undo")
}

test "a drag that's dropped elsewhere, escaped or left unanswered records nothing" {
  tab = open_tab("/")
  drag_over(tab, 7, css(".course-name", text: "Phase 2"))
  tab.pointer_up()
  drag_over(tab, 7, box(7))
  tab.pointer_up()
  drag_over(tab, 7, box(5))
  tab.press("escape")
  tab.pointer_up()
  expect tab.count(role(:menuitem)) == 0

  drag_over(tab, 7, box(5))
  tab.pointer_up()
  expect tab.count(role(:menuitem)) == 5
  tab.press("escape")
  expect tab.count(css(".thread, .target, [role=menuitem]")) == 0 and tab.is_disabled("Undo")
}

test "a finger draws from the chosen box alone, and an interrupted touch draws nothing" {
  tab = open_blank_tab()
  tab.add_touch_screen()
  tab.visit("/")
  tab.finger_down(box(7), 40.0, 20.0)
  tab.finger_move(box(5), 40.0, 20.0)
  expect tab.count(css(".thread")) == 0
  tab.finger_up()

  tab.tap(box(7))
  tab.finger_down(box(7), 40.0, 20.0)
  tab.finger_move(box(5), 40.0, 20.0)
  expect tab.count(css(".thread")) == 1
  tab.cancel_touch()
  expect tab.count(css(".thread, .target, [role=menuitem]")) == 0
}

test "a link lands on the right box when the diagram is zoomed in" {
  tab = open_tab("/")
  tab.click("Zoom in")
  wait(1s)
  drag_over(tab, 7, box(5))
  expect tab.attribute(css(".target"), "data-work") == "5"
}
