import test_tabs { BrowserTab, css, open_tab, role }
import ./rules/survey { Photograph }
import ./views/helpers { add_box, add_date, add_link, box, open_text }

with test_tabs

test "a survey is begun from nothing, downloaded, and opened in another browser" {
  tab = open_tab("/")
  tab.click("Start your own survey")
  tab.type("Name", "Leaderfoot")
  tab.click("Save")
  expect tab.is_visible("Nothing surveyed yet")
  add_box(tab, "Wall")
  expect tab.is_disabled("Add a link")
  add_date(tab, "in the year", "1863")
  add_box(tab, "Tie")
  add_link(tab, "cuts through", "Wall")
  tab.click("Survey menu")
  expect not tab.is_visible("Download the unreadable survey")
  tab.click("Download a copy")
  expect tab.downloads().map(file => file.name) == ["Leaderfoot.json"]

  other = open_tab("/", browser: "laptop")
  open_text(other, tab.downloads()[0].text())
  expect other.texts(css("h1, .box .years")) == ["Leaderfoot", "1863", "1863 or later"]
}

test "someone's own work is replaced only if they agree, and Undo brings it back" {
  tab = open_tab("/")
  add_box(tab, "Mine")
  for (answer, boxes) in [("Cancel", 13), ("Replace", 12)] {
    tab.click("Survey menu")
    tab.click("Open the example")
    tab.click(answer)
    expect tab.count(css(".box")) == boxes
  }

  tab.click("Undo")
  expect tab.count(css(".box")) == 13
}

test "a survey that has only a photograph isn't replaced unasked" {
  var ours = Survey("Ours")
  ours.add_photograph(Photograph { name: "Postcard" })
  tab = open_tab("/")
  tab.store(:unsent, "survey", json.encode(ours))
  tab.click("Survey menu")
  tab.click("Open the example")
  expect tab.is_visible("Replace Ours?")
}

test "work that this tab hasn't heard of yet isn't replaced unasked" {
  tab = open_tab("/")
  theirs = json.encode(example_survey()).replace("Iron tie", "Cope")
  tab.store(:unsent, "survey", theirs, is_heard: false)
  tab.click("Start your own survey")
  expect tab.stored(:unsent, "survey") == theirs
}

test "a file that isn't a sound survey changes nothing" {
  sound = json.encode(example_survey())
  tab = open_tab("/")
  open_text(
    tab,
    each(
      "",
      "[]",
      sound.replace(`"object":1`, `"object":99`),
      sound.replace("Drain hole", "Iron tie"),
      sound.replace("Drain hole", ""),
      sound.replace("Glen Darroch Viaduct", ""),
    ),
  )
  expect tab.has_text(css(".toast"), "isn't a survey") and tab.is_disabled("Undo")
}

test "a file with the largest numbers can still be added to" {
  largest = each("9223372036854775806", "9223372036854775807")
  text = json.encode(example_survey())
    .replace(`"last_work":12`, `"last_work":` + largest)
    .replace(`"last_observation":22`, `"last_observation":` + largest)
  tab = open_tab("/")
  open_text(tab, text)
  add_box(tab, "Cope")
  add_link(tab, "overlies", "Iron tie")
  add_date(tab, "no later than", "1950")
  tab.reload()
  expect tab.texts(css(".box .name, .box .years"))[24..] == ["Cope", "1891–1950"]
}

test "a file's works may have any numbers, in any order, and marks that are off the drawing" {
  tab = open_tab("/")
  open_text(
    tab,
    [
      `{"title":"By hand","last_work":9,"last_observation":7,"works":[`,
      `[9,{"name":"Tie","spot":{"x":9223372036854775807,"y":-9223372036854775807}}],`,
      `[0,{"name":"Wall"}],[-4,{"name":"Patch"}],[1,{"name":"Cope"}]],"observations":[`,
      `[7,{"finding":{"link":{"subject":9,"contact":"cuts","object":-4}}}],`,
      `[-1,{"finding":{"link":{"subject":-4,"contact":"overlies","object":0}}}],`,
      `[0,{"finding":{"dating":{"work":-4,"years":{"from":1880,"to":1890}}}}]]}`,
    ].join(""),
  )
  expect tab.texts(css(".box .years"))
    == ["1880 or later", "1890 or earlier", "1880–1890", "Undated"]
  tab.click(box(0))
  expect tab.texts(css(".mark text")) == ["later", "later", "unordered"]
  tab.click(role(:tab, "Viaduct"))
  tab.press_in("Mark of Tie", "arrowright")
  expect tab.attribute(css(".pin"), "transform") == "translate(960 20)"
}

fn open_with_damaged_save(text: Str) -> BrowserTab {
  tab = open_tab("/")
  tab.store(:unsent, "survey", text)
  tab.reload()
  tab
}

fn rescued(tab: BrowserTab) -> List<Text> {
  tab.click("Survey menu")
  tab.click("Download the unreadable survey")
  tab.downloads().map(file => file.text())
}

test "a save that can't be read can still be downloaded" {
  damaged = json.encode(example_survey()).replace("1974", "974")
  expect rescued(open_with_damaged_save(damaged)) == [damaged]
}

test "it's still there to download, exactly as it was, whatever is done next" {
  set_time_limit(5m)
  sound = json.encode(example_survey())
  damaged = each("\{}", sound.first_bytes(900), sound.replace("concrete", "shotcrète"))
  tab = open_with_damaged_save(damaged)
  match each(0..3) {
    0 => add_box(tab, "Cope")
    1 => open_text(tab, sound.replace("Iron tie", "Cope"))
    else => {
      tab.click("Start your own survey")
      tab.click("Save")
    }
  }

  if each(false, true) { tab.click("Undo") }
  if each(false, true) { tab.reload() }
  expect rescued(tab) == [damaged]
}
