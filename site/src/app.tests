import test_tabs { css, open_tab, role }
import ./rules/survey { Survey }
import ./views/helpers { open_with, open_with_postcard }

with test_tabs

test "the page opens with the example" {
  tab = open_tab("/")
  expect tab.texts(css("h1")) == ["Glen Darroch Viaduct"]
  expect tab.count(css(".box")) == 12
}

test "every view fits a phone" {
  tab = open_tab("/")
  tab.resize(360, 720)
  for name in ["Sequence", "Dates", "Viaduct", "Evidence"] {
    tab.click(role(:tab, name))
    expect not tab.overflows_horizontally(css("html"))
    expect not tab.overflows_horizontally(role(:tabpanel))
  }
}

test "the toolbar stays beside the tabs at any width above a phone's, however long the name is" {
  title = each("Glen Darroch Viaduct", "Glen Darroch Viaduct, ".repeat(8))
  tab = open_with(Survey(title))
  for width in [760, 800, 900, 1023, 1024, 1280] {
    tab.resize(width, 700)
    (tabs, toolbar) = (tab.bounding_box(css("[role=tablist]")), tab.bounding_box(css(".toolbar")))
    expect toolbar.y < tabs.y + tabs.height / 2.0 < toolbar.y + toolbar.height
    expect tabs.x + tabs.width < toolbar.x and toolbar.x + toolbar.width < F64(width)
    expect not tab.overflows_horizontally(css("[role=tablist]"))
    if width >= 900 and title.size < 30 { expect not tab.overflows_horizontally(css("h1")) }
  }
}

test "nothing that someone does at random breaks the page" {
  set_time_limit(5m)
  open_tab("/").run_random_steps(150)
}

test "nor does it with a photograph chosen" {
  set_time_limit(5m)
  open_with_postcard().run_random_steps(100)
}
