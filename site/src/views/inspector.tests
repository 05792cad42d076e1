import test_tabs { css, open_tab }
import ./helpers { add_box, add_date, add_link, box }

with test_tabs

test "a chosen work shows its years, and the reasons for each end" {
  tab = open_tab("/")
  tab.click(box(7))
  expect tab.texts(css(".when p")) == ["1861–1949", "Phase 3, but it fits as well up to phase 4"]
  tab.click("Why not after 1949?")
  expect tab.texts(css("details[open] .sentence"))
    == ["Scour collar overlies Whinstone patch", "Scour collar is dated 1948–1949"]

  tab.press_in(box(4), "enter")
  tab.click("Why not before 1861?")
  expect tab.texts(css("details[open] .sentence"))
    == ["Pier ashlar is dated 1861–1863", "Lime repointing overlies Pier ashlar"]
  tab.click("Close")
  expect tab.is_visible("Reading the stonework") and tab.count(css(".mark")) == 0
}

test "every other work is listed and marked as later, together, earlier or unordered" {
  tab = open_tab("/")
  tab.click(box(5))
  expect tab.texts(css(".group.order-later button"))
    == ["Blue brick patch", "Scour collar", "Drain hole", "Cement pointing"]
  expect tab.texts(css(".group.order-together button")) == ["Pattress plate"]
  expect tab.texts(css(".group.order-earlier button"))
    == ["Pier ashlar", "Arch masonry", "Settlement crack"]
  expect tab.texts(css(".group.order-unordered button"))
    == ["Lime repointing", "Whinstone patch", "Rebuilt parapet"]
  expect tab.texts(css(".mark text")).join(" ")
    == "earlier earlier earlier unordered together unordered later unordered later later later"
}

test "a comparison gives its evidence, and lights up its links" {
  tab = open_tab("/")
  tab.click(box(8))
  tab.click(css(".group button", text: "Settlement crack"))
  expect tab.texts(css(".verdict strong")) == ["Settlement crack is earlier than Blue brick patch."]
  expect tab.count(css(".verdict li")) == 3 and tab.count(css(".wire.reason")) == 3
  expect tab.count(css(".reason:is([data-link='5-3'], [data-link='6-5'], [data-link='8-6'])")) == 3

  tab.click(css(".group button", text: "Scour collar"))
  expect tab.texts(css(".verdict strong")) == ["Scour collar is later than Blue brick patch."]
  expect tab.texts(css(".verdict .sentence"))
    == ["Scour collar is dated 1948–1949", "Blue brick patch is dated 1936 or earlier"]
}

test "works in different phases are still reported as unordered" {
  tab = open_tab("/")
  tab.click(box(8))
  tab.key_down("shift")
  tab.click(box(4))
  expect tab.texts(css(".verdict strong"))
    == ["Lime repointing and Blue brick patch are unordered."]
  expect tab.texts(css(".verdict p"))
    == ["Nothing recorded puts either first. Observations that need another look aren't counted."]
  expect tab.count(css(".wire.reason")) == 0
}

test "the first and last years that can be written have reasons too" {
  tab = open_tab("/")
  add_box(tab, "Footing")
  add_date(tab, "no earlier than", "1000")
  add_date(tab, "no later than", "9999")
  add_box(tab, "Mortar")
  add_link(tab, "was built with", "Footing")
  expect tab.texts(css(".when summary")) == ["Why not before 1000?", "Why not after 9999?"]
  tab.click("Why not after 9999?")
  expect tab.texts(css("details[open] .sentence")).sorted()
    == ["Footing is dated 9999 or earlier", "Mortar was built with Footing"]
}
