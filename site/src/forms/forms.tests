import test_tabs { BrowserTab, css, open_tab }
import ../rules/survey { Photograph, dating, link, sighting }
import ../views/helpers { box, listed, open_with, wall }

with test_tabs

fn is_asking(tab: BrowserTab) -> Bool { tab.count(css("dialog"), showing: "Discard") > 0 }

fn is_closed(tab: BrowserTab) -> Bool { tab.count(css("dialog")) == 0 }

fn begin_inspection() -> BrowserTab {
  tab = open_with(wall())
  tab.click("Add a photograph")
  tab.type("Name", "Inspection")
  tab.click("Set all to “there”")
  tab
}

test "Escape asks about a filled-in form, which is as it was once that's declined" {
  tab = begin_inspection()
  for _ in 0..each(1, 5) { tab.press("escape") }
  expect is_asking(tab)
  if each(true, false) { tab.click("Keep editing") } else { tab.press("escape") }
  expect not is_asking(tab) and tab.value("Name") == "Inspection"
  tab.click("Save")
  expect listed(tab) == ["Wall", "Patch", "Plug", "Tie"].map(it => "{it} is there in Inspection")
}

test "discarding closes it, and leaves the survey as it was" {
  tab = begin_inspection()
  saved = tab.stored(:unsent, "survey")
  tab.press("escape")
  tab.click("Discard")
  expect is_closed(tab) and tab.stored(:unsent, "survey") == saved and tab.is_disabled("Undo")
}

test "an unchanged form closes at once, and so does a changed one by Cancel" {
  tab = open_tab("/")
  tab.click("Add a box")
  tab.press("escape")
  expect is_closed(tab)

  tab.click("Add a box")
  tab.type("Name", "Cope")
  tab.press("escape")
  tab.click("Keep editing")
  expect tab.is_focused("Name")
  tab.click("Cancel")
  expect is_closed(tab) and tab.count(css(".box")) == 12
}

test "Escape in an open list of choices just closes the list" {
  tab = open_with(wall())
  tab.click(box(2))
  tab.click("Add a link")
  tab.type("That box", "P")
  expect tab.count(css("[role=option]")) == 2
  tab.press("escape")
  expect tab.count(css("[role=option]")) == 0
    and tab.value("That box") == "P"
    and not is_asking(tab)
  tab.press("escape")
  expect is_asking(tab)
}

// The steps that open each form, once Patch is chosen.
table steps_to(form: Form) -> List<Str> {
  :survey                      => ["Survey menu", "About this viaduct"]
  :new_work                    => ["Add a box"]
  :work(_)                     => ["Edit this box"]
  :photograph(none)            => ["Add a photograph"]
  :photograph(some(_))         => ["Postcard", "Edit this photograph"]
  :new_link(_)                 => ["Add a link"]
  :new_dating(_)               => ["Add a date"]
  :correction(_, :link(_))     => ["Correct: Patch overlies Wall"]
  :correction(_, :dating(_))   => ["Correct: Patch is dated 1870–1880"]
  :correction(_, :sighting(_)) => ["Correct: Patch is there in Postcard"]
}

const every_form: List<Form> = [
  :survey,
  :new_work,
  :work(2),
  :photograph(none),
  :photograph(5),
  :new_link(2),
  :new_dating(2),
  :correction(2, link(2, :overlies, 1)),
  :correction(5, dating(2, Span { from: 1870, to: 1880 })),
  :correction(6, sighting(2, true, 5)),
]

fn opened(form: Form) -> BrowserTab {
  var survey = wall()
  survey.observe(dating(2, Span { from: 1870, to: 1880 }))
  survey.give_answer(2, :there, survey.add_photograph(Photograph { name: "Postcard" }))
  tab = open_with(survey)
  reopen(tab, form)
  tab
}

fn reopen(tab: BrowserTab, form: Form) {
  tab.click(box(2))
  for step in steps_to(form) {
    tab.click(if step == "Postcard" { css(".observations button", text: step) } else { step })
  }
}

fn close_any_list(tab: BrowserTab) {
  if tab.count(css("dialog .floating-panel")) > 0 { tab.press("escape") }
}

// It finds the controls by tabbing through the form, so it covers any that's added later.
test "in every form, Escape asks if any one control has been changed, and only then" {
  set_time_limit(3m)
  form = each(every_form)
  tab = opened(form)
  focused = css("dialog :focus")
  count =
    tab.count(css("dialog :is(input:not([type=radio]), textarea, select, .answer, .row button)"))
  for nth in 0..count {
    tab.focus(css("dialog footer .primary"))
    for _ in nth..=count { tab.press("shift+tab") }
    before = tab.screen()
    if tab.count(css("dialog :is(select, [type=radio]):focus")) == 1 {
      tab.press("down")
      if tab.screen() == before { tab.press("up") }
    } else if tab.count(css("dialog button:focus")) == 1 {
      tab.press("enter")
    } else {
      tab.type(focused, "x")
    }

    close_any_list(tab)
    changed = tab.screen()
    tab.press("escape")
    expect is_asking(tab)
    tab.press("escape")
    expect tab.screen() == changed
    tab.click("Cancel")
    reopen(tab, form)
  }

  close_any_list(tab)
  tab.press("escape")
  expect is_closed(tab) and count >= 2
}

test "a form that has been put back as it was is unchanged" {
  tab = opened(:work(2))
  for name in ["Plinth", "Patch"] { tab.type("Name", name) }
  tab.press("escape")
  expect is_closed(tab)
}
