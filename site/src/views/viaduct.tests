import test_tabs { BrowserTab, css, open_tab, role }
import ./helpers { add_box, add_photograph, open_with, with_boxes }

with test_tabs

fn open_viaduct() -> BrowserTab {
  tab = open_tab("/")
  tab.click(role(:tab, "Viaduct"))
  tab
}

test "a year sorts the works into those that were there, may have been, and were still to come" {
  tab = open_viaduct()
  tab.type("Year shown", "1890")
  expect tab.texts(css(".roll-certainly li")) == ["Pier ashlar", "Arch masonry"]
  expect tab.texts(css(".pin.perhaps"))
    == ["Settlement crack?", "Lime repointing?", "Whinstone patch?", "Rebuilt parapet?"]
  expect not tab.is_visible("Mark of Iron tie")

  tab.type("Year shown", "1891")
  expect tab.texts(css(".roll h3"))
    == ["Certainly there (5)", "Perhaps there (5)", "Not yet there (2)"]
  expect tab.is_visible("Mark of Iron tie") and tab.count(css(".unbuilt")) == 0

  tab.type("Year shown", "1860")
  expect tab.count(css(".unbuilt")) == 1
}

test "a dated photograph alone doesn't make the viaduct unbuilt" {
  tab = open_with(with_boxes([]))
  add_photograph(tab, "Postcard", [], year: "1908")
  tab.click(role(:tab, "Viaduct"))
  expect tab.is_visible("Year shown") and tab.count(css(".unbuilt")) == 0
}

test "a new work is marked, moved by the keys, and unmarked" {
  tab = open_viaduct()
  add_box(tab, "Cope")
  tab.click("Add its mark")
  tab.press("left")
  tab.press("down")
  expect tab.attribute("Mark of Cope", "transform") == "translate(480 250)"
  tab.click("Remove its mark")
  expect not tab.is_visible("Mark of Cope")
}

test "a mark follows a drag, unless that's escaped" {
  tab = open_viaduct()
  for (is_escaped, place) in [(true, "translate(250 330)"), (false, "translate(410 168)")] {
    tab.point_at(css("#mark-1 .sign"), 10.0, 10.0)
    tab.pointer_down()
    tab.point_at(css("#mark-5 .sign"), 10.0, 10.0)
    if is_escaped { tab.press("escape") }
    tab.pointer_up()
    expect tab.attribute("Mark of Pier ashlar", "transform") == place
  }
}

test "if two tabs move one mark, the later move stands, with no message" {
  (one, two) = (open_viaduct(), open_viaduct())
  one.point_at(css("#mark-1 .sign"), 10.0, 10.0)
  one.pointer_down()
  one.point_at(css("#mark-5 .sign"), 10.0, 10.0)
  two.press_in("Mark of Pier ashlar", "down")
  expect two.attribute("Mark of Pier ashlar", "transform") == "translate(250 340)"
  one.pointer_up()
  expect one.attribute("Mark of Pier ashlar", "transform") == "translate(410 168)"
  expect two.attribute("Mark of Pier ashlar", "transform") == "translate(410 168)"
  expect one.count(css(".toast")) == 0
}

test "marks stay in sight on a shorter viaduct, and go back when it's lengthened" {
  tab = open_viaduct()
  for (arches, place) in [("2", "translate(480 120)"), ("21", "translate(770 120)")] {
    tab.click("Survey menu")
    tab.click("About this viaduct")
    tab.type("Arches", arches)
    tab.click("Save")
    expect tab.attribute("Mark of Rebuilt parapet", "transform") == place
  }
}

test "holding an arrow key doesn't use up Undo" {
  tab = open_viaduct()
  tab.click(css(".roll button", text: "Iron tie"))
  tab.click("Remove this box")
  for key in ["right", "left", "right"] { hold(tab, key, 80) }
  for _ in 0..4 { tab.click("Undo") }
  expect tab.is_visible("Mark of Iron tie")
}

test "one press of a key is one step to undo and redo, however long it's held" {
  (key, right, down) = each(("left", -1, 0), ("right", 1, 0), ("up", 0, -1), ("down", 0, 1))
  presses = each(1, 2, 7)
  tab = open_viaduct()
  for _ in 0..2 { hold(tab, key, presses - 1) }
  for (button, moves) in [("Undo", 1), ("Undo", 0), ("Redo", 1), ("Redo", 2)] {
    tab.click(button)
    far = 10 * presses * moves
    expect tab.attribute("Mark of Pier ashlar", "transform")
      == "translate({250 + right * far} {330 + down * far})"
  }
}

test "Undo goes back 200 changes, and no further" {
  set_time_limit(2m)
  tab = open_viaduct()
  tab.press_in("Mark of Pier ashlar", "down")
  for _ in 0..100 {
    for key in ["right", "left"] { tab.press(key) }
  }

  for _ in 0..200 {
    expect not tab.is_disabled("Undo")
    tab.click("Undo")
  }

  expect tab.is_disabled("Undo")
  expect tab.attribute("Mark of Pier ashlar", "transform") == "translate(250 340)"
}

fn hold(tab: BrowserTab, key: Str, repeats: Int) {
  tab.focus("Mark of Pier ashlar")
  tab.key_down(key)
  for _ in 0..repeats { tab.key_repeat(key) }
  tab.key_up(key)
}
