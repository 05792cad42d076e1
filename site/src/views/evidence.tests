import test_tabs { css, open_tab, role }

with test_tabs

test "each observation is listed with its standing, which follows a change" {
  tab = open_tab("/")
  tab.click(role(:tab, "Evidence"))
  standings = tab.texts(css("tbody .badge"))
  expect standings.size == 22 and standings.count(it => it == "In use") == 17
  expect standings[5] == "Implied by others" and standings[9] == "Implied by others"
  expect standings[19..].all(it => it == "Needs another look")
  expect tab.texts(css("tbody .sentence"))[5] == "Iron tie cuts through Arch masonry"

  // With the drain's date gone, the pointing reaches the brick patch by way of the drain.
  tab.click(css("tbody [aria-label='Set aside: Drain hole is dated 1974']"))
  expect tab.texts(css("tbody .badge"))[17..]
    == ["Implied by others", "In use", "In use", "In use", "Set aside"]
}

test "a double click removes only one observation" {
  tab = open_tab("/")
  tab.click(role(:tab, "Evidence"))
  target = "Remove: Lime repointing overlies Pier ashlar"
  clicked = tab.bounding_box(target)
  tab.double_click(target)
  expect tab.bounding_box("Remove: Iron tie cuts through Settlement crack").overlaps(clicked)
  expect tab.count(css("tbody .sentence")) == 21
}
