import test_tabs { css, open_tab, role }
import ./views/helpers { with_postcard }

with test_tabs

test "the page opens with the example" {
  tab = open_tab("/")
  expect tab.texts(css("h1")) == ["Glen Darroch Viaduct"]
  expect tab.count(css(".box")) == 12
}

test "every view fits a phone" {
  tab = open_tab("/")
  tab.resize(360, 720)
  for name in ["Sequence", "Dates", "Viaduct", "Evidence"] {
    tab.click(role(:tab, name))
    expect not tab.overflows_horizontally(css("html"))
    expect not tab.overflows_horizontally(role(:tabpanel))
  }
}

test "nothing that someone does at random breaks the page" {
  set_time_limit(5m)
  open_tab("/").run_random_steps(150)
}

test "nor does it with a photograph chosen" {
  set_time_limit(5m)
  with_postcard().run_random_steps(100)
}
