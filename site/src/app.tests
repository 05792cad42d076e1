import test_tabs { css, open_tab, role, wait }
import ./rules/survey { Survey }
import ./views/helpers {
  add_box, add_date, box, box_years, drag_over, open_with, open_with_postcard,
}

with test_tabs

test "the page opens with the example" {
  tab = open_tab("/")
  expect tab.texts(css("h1")) == ["Glen Darroch Viaduct"]
  expect tab.count(css(".box")) == 12
}

test "the first survey in README.md goes as it says" {
  tab = open_tab("/")
  tab.click("Survey menu")
  tab.click("Start a new survey")
  tab.type("Name", "Ours")
  tab.click("Save")
  for name in ["Wall", "Patch", "Plug", "Tie"] { add_box(tab, name) }
  for (from, to, sentence) in [
    (2, 1, "Patch overlies Wall"),
    (3, 1, "Plug overlies Wall"),
    (4, 2, "Tie cuts through Patch"),
  ] {
    wait(1s)
    drag_over(tab, from, box(to))
    tab.pointer_up()
    tab.click(role(:menuitem, sentence))
  }

  for (number, year) in [(1, "1862"), (4, "1891")] {
    tab.click(box(number))
    add_date(tab, "in the year", year)
  }

  expect box_years(tab) == ["1862", "1862–1891", "1862 or later", "1891"]
  expect tab.texts(css(".course-name")) == ["Phase 1", "Phase 2", "Phase 3"]
  for at, phase in [1, 2, 2, 3] {
    tab.click(box(at + 1))
    expect tab.has_text(css(".when .phase"), "Phase {phase}")
  }

  tab.click(box(2))
  expect tab.texts(css(".mark text")) == ["earlier", "unordered", "later"]
}

test "every view fits a phone" {
  tab = open_tab("/")
  tab.resize(360, 720)
  for name in ["Sequence", "Dates", "Viaduct", "Evidence"] {
    tab.click(role(:tab, name))
    expect not tab.overflows_horizontally(css("html"))
    expect not tab.overflows_horizontally(role(:tabpanel))
  }
}

test "the toolbar stays beside the tabs at any width above a phone's, however long the name is" {
  title = each("Glen Darroch Viaduct", "Glen Darroch Viaduct, ".repeat(8))
  tab = open_with(Survey(title))
  for width in [760, 800, 900, 1023, 1024, 1280] {
    tab.resize(width, 700)
    (tabs, toolbar) = (tab.bounding_box(css("[role=tablist]")), tab.bounding_box(css(".toolbar")))
    expect toolbar.y < tabs.y + tabs.height / 2.0 < toolbar.y + toolbar.height
    expect tabs.x + tabs.width < toolbar.x and toolbar.x + toolbar.width < F64(width)
    expect not tab.overflows_horizontally(css("[role=tablist]"))
    if width >= 900 and title.size < 30 { expect not tab.overflows_horizontally(css("h1")) }
  }
}

test "nothing that someone does at random breaks the page" {
  set_time_limit(5m)
  open_tab("/").run_random_steps(150)
}

test "nor does it with a photograph chosen" {
  set_time_limit(5m)
  open_with_postcard().run_random_steps(100)
}
