import json
import test_tabs { BrowserTab, css, open_tab, role, wait }
import ./rules/survey { Spot, Work, dating, link }
import ./rules/years { Span }
import ./views/helpers { add_box, box, open_with }

with test_tabs

test "changes are undone and redone, and outlast a reload" {
  tab = open_tab("/")
  add_box(tab, "First")
  add_box(tab, "Second")
  tab.press("ctrl+z")
  tab.click("Undo")
  expect tab.count(css(".box")) == 12 and tab.is_disabled("Undo")
  tab.click("Redo")
  tab.reload()
  expect tab.texts(css(".box .name"))[12..] == ["First"]
}

test "two tabs add to one survey, and neither can undo the other's work" {
  (one, two) = (open_tab("/"), open_tab("/"))
  one.click("Add a box")
  one.type("Name", "From one")
  add_box(two, "From two")
  one.click("Save")
  expect two.texts(css(".box .name"))[12..] == ["From two", "From one"]
  expect two.is_disabled("Undo")
}

test "Undo leaves alone a save that this tab hasn't heard of yet, and says so" {
  tab = open_tab("/")
  add_box(tab, "Mine")
  tab.store(:unsent, "survey", json.encode(Survey("Theirs")), is_heard: false)
  tab.click("Undo")
  expect tab.texts(css("h1")) == ["Theirs"] and tab.has_text(css(".toast"), outdated)
}

test "a save that has a blank name is still read, so that it can be mended" {
  tab = open_tab("/")
  tab.store(:unsent, "survey", json.encode(example_survey()).replace("Iron tie", ""))
  tab.reload()
  tab.click(box(5))
  expect tab.name_of(box(5)) == ", 1891"
  tab.click("Edit this box")
  tab.type("Name", "Wrought tie")
  tab.click("Save")
  expect tab.name_of(box(5)) == "Wrought tie, 1891"
}

test "a damaged save is reported" {
  tab = open_tab("/")
  tab.store(:unsent, "survey", "not a survey")
  tab.reload()
  expect tab.has_text(css("aside"), "couldn't be read")
}

// Each of these begins on a survey whose box 13 is "Cope", and whose observation 23 dates it.
type Mine =
  | rename
  | date
  | link
  | correct
  | retitle
  | replace
  | remove_box
  | remove_date
  | set_aside
  | unmark

type Theirs = note | source | arches | more_evidence | other_box | other_viaduct | moved_mark

table is_in_the_way(theirs: Theirs, mine: Mine) -> Bool {
  :moved_mark    | _                                      => false
  :other_viaduct | _                                      => true
  _              | :replace                               => true
  :arches        | :retitle                               => true
  _              | :retitle                               => false
  :other_box     | _                                      => true
  :arches        | _                                      => false
  _              | :remove_box                            => true
  :note          | :rename or :unmark                     => true
  :source        | :correct or :remove_date or :set_aside => true
  _              | _                                      => false
}

const cope = Work { name: "Cope", spot: Spot { x: 50, y: 50 } }

fn with_box(work: Work) -> Survey {
  var made = example_survey()
  made.observe(dating(made.add_work(work), Span { from: 1900 }))
  made
}

fn after_theirs(theirs: Theirs) -> Survey {
  var made = with_box(cope)
  match theirs {
    :note => made.change_work(13, Work { ..cope, note: "Granite" })
    :source => made.correct(23, dating(13, Span { from: 1900 }), "Ledger")
    :arches => made.describe(copy made.title, 9)
    :more_evidence => made.observe(link(13, :cuts, 1))
    :other_box => made = with_box(Work { ..cope, name: "Drip" })
    :other_viaduct => made.describe("Leaderfoot", 5)
    :moved_mark => made.move_mark(13, Spot { x: 60, y: 60 })
  }

  made
}

fn after_mine(take made: Survey, mine: Mine) -> Survey {
  match mine {
    :rename => made.change_work(13, Work { ..made.works[13], name: "Coping" })
    :date => made.observe(dating(13, Span { from: 1950, to: 1950 }))
    :link => made.observe(link(13, :overlies, 5))
    :correct => made.correct(23, dating(13, Span { from: 1950 }), "")
    :retitle => made.describe("Glenfinnan", 5)
    :replace => made = example_survey()
    :remove_box => made.remove(13)
    :remove_date => made.remove_observation(23)
    :set_aside => made.set_aside(23, true)
    :unmark => made.move_mark(13, none)
  }

  made
}

// Takes all the steps but the last, and returns the button for that.
fn begin(tab: BrowserTab, mine: Mine) -> Str {
  (buttons, field, text): (List<Str>, Str, Str) = match mine {
    :rename => (["Edit this box"], "Name", "Coping")
    :date => (["Add a date"], "Year", "1950")
    :link => (["Add a link"], "That box", "Iron tie")
    :correct => (["Correct: Cope is dated 1900 or later"], "Year", "1950")
    :retitle => (["Survey menu", "About this viaduct"], "Name", "Glenfinnan")
    :replace => {
      tab.click("Survey menu")
      tab.click("Open the example")
      return "Replace"
    }
    :remove_box => return "Remove this box"
    :remove_date => return "Remove: Cope is dated 1900 or later"
    :set_aside => return "Set aside: Cope is dated 1900 or later"
    :unmark => {
      tab.click(role(:tab, "Viaduct"))
      return "Remove its mark"
    }
  }

  for button in buttons { tab.click(button) }
  tab.type(field, text)
  if mine == :link { tab.press("tab") }
  "Save"
}

test "a change is made beside another tab's, or else refused, and never spoils it" {
  set_time_limit(5m)
  (mine, theirs) = (each(Mine.all), each(Theirs.all))
  tab = open_tab("/")
  tab.store(:unsent, "survey", json.encode(with_box(cope)))
  tab.click(box(13))
  last_button = begin(tab, mine)

  // A plain button is redrawn once the tab hears of a save, so only a dialog can outlast that.
  is_heard = tab.count(css("dialog")) > 0 and each(false, true)
  tab.store(:unsent, "survey", json.encode(after_theirs(theirs)), is_heard: is_heard)
  tab.click(last_button)

  saved = json.decode<Survey>(tab.stored(:unsent, "survey") else "")
  if is_in_the_way(theirs, mine) {
    expect saved == after_theirs(theirs)
    expect tab.count(css("dialog .alert, .toast")) == 1
  } else {
    expect saved == after_mine(after_theirs(theirs), mine)
  }
}

// Until the count arrives, the tab can't tell that it has heard of the other's save.
fn behind_another_tab() -> BrowserTab {
  (tab, other) = (open_tab("/"), open_tab("/"))
  add_box(other, "Cope")
  tab.store(:local, "turns", "0")
  tab
}

test "a change waits for the news of another tab's save, and is made on top of it" {
  tab = behind_another_tab()
  add_box(tab, "Drip")
  wait(2s)
  expect tab.count(css("dialog")) == 1 and tab.count(css(".box")) == 13

  tab.store(:unsent, "survey", json.encode(with_box(Work { name: "Quoin" })))
  tab.store(:local, "turns", "1")
  wait(50ms)
  expect tab.count(css("dialog")) == 0 and tab.texts(css(".box .name"))[12..] == ["Quoin", "Drip"]
}

test "it doesn't wait for ever, and the next doesn't wait at all" {
  tab = behind_another_tab()
  add_box(tab, "Drip")
  wait(6s)
  add_box(tab, "Quoin")
  expect tab.texts(css(".box .name"))[12..] == ["Cope", "Drip", "Quoin"]
}

test "the browser asks before a waiting change is left, and at no other time" {
  tab = behind_another_tab()
  add_box(tab, "Drip")
  is_waiting = each(true, false)
  if not is_waiting { wait(6s) }
  tab.reload()
  expect tab.browser_messages() == if is_waiting { ["Leave site?"] } else { [] }
}

test "a form stays while its Save waits, so that it can show a refusal" {
  tab = behind_another_tab()
  add_box(tab, "Cope")
  tab.press("escape")
  tab.click("Cancel")
  tab.store(:local, "turns", "1")
  wait(50ms)
  expect tab.has_text(css("dialog .alert"), "Another box has that name.")
  tab.click("Cancel")
  expect tab.count(css("dialog")) == 0
}

test "presses that wait are all carried out, in order" {
  tab = open_with(with_box(cope))
  add_box(open_tab("/"), "Drip")
  tab.store(:local, "turns", "0")
  tab.click(role(:tab, "Viaduct"))
  for key in ["right", "right", "down", "right", "ctrl+z"] { tab.press_in("Mark of Cope", key) }
  tab.store(:local, "turns", "1")
  wait(50ms)
  expect tab.attribute("Mark of Cope", "transform") == "translate(70 60)"
}

test "a button for something that another tab has just removed says so" {
  mine = each(Mine.set_aside, :unmark)
  tab = open_with(with_box(cope))
  tab.click(box(13))
  last_button = begin(tab, mine)
  tab.store(:unsent, "survey", json.encode(example_survey()), is_heard: false)
  tab.click(last_button)
  expect tab.has_text(css(".toast"), outdated)
}

test "a change that the browser has no room for is reported" {
  tab = open_tab("/")
  tab.set_storage_full(true)
  add_box(tab, "Cope")
  expect tab.has_text(role(:alert), "save")
}
