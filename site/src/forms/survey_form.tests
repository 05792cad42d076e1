import json
import test_tabs { BrowserTab, css, open_tab }
import ../rules/survey { Survey }

with test_tabs

fn save_with(field: Str, typed: Str) -> BrowserTab {
  tab = open_tab("/")
  tab.click("Survey menu")
  tab.click("About this viaduct")
  tab.type(field, typed)
  tab.click("Save")
  tab
}

test "a count of arches that isn't from 1 to 200 leaves the form open, and saves nothing" {
  tab = save_with("Arches", each("0", "201", "five", ""))
  expect tab.count(css("dialog")) == 1 and tab.stored(:unsent, "survey") is none
}

test "200 arches are saved" {
  tab = save_with("Arches", "200")
  expect tab.count(css("dialog")) == 0
  expect json.decode<Survey>(tab.stored(:unsent, "survey") else "").arches == 200
}

test "a name of only spaces is refused" {
  tab = save_with("Name", "   ")
  expect tab.texts(css("dialog .alert")) == ["Give it a name."]
}
