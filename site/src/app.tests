import test_tabs { css, open_tab }

with test_tabs

test "the page opens with the example" {
  tab = open_tab("/")
  expect tab.texts(css("h1")) == ["Glen Darroch Viaduct"]
  expect tab.count(css(".box")) == 12
}
