// What a shuffle changes, and what the page says of it.
import test_tabs { css, open_tab }
import ../book/samples { all_alike, triangle }
import ../sound/band { Band }
import ../visits { Silence, differences, marked_bars, open_with, place, press_all, waltz_in }

with test_tabs, Band = Silence {}

test "a shuffle changes as many pages as the dial says, and marks them" {
  tab = open_tab("/")
  for nervousness in [0, 2, 7, 16] {
    tab.type("Nervousness", "{nervousness}")
    expect tab.is_visible("{nervousness} pages change between waltzes")
    before = waltz_in(tab)
    tab.click("Shuffle now")
    changed = differences(before, waltz_in(tab))
    expect changed.size == nervousness
    expect marked_bars(tab) == changed
    expect tab.is_visible("The last shuffle changed {nervousness} pages.")
  }
}

test "a shuffle says so if it can't change as many pages as were wanted" {
  tab = open_with(triangle())
  tab.type("Nervousness", "16")
  tab.click("Shuffle now")
  expect tab.is_visible("The last shuffle changed 14 pages, as no waltz differed by just 16.")
}

test "a shuffle says so if there's no other waltz, and isn't remembered" {
  tab = open_with(all_alike(["X", "Y"]))
  press_all(tab, [place(1), "Shuffle now"])
  expect tab.is_visible("The last shuffle changed nothing, as there was no other waltz.")
  expect marked_bars(tab) == [] and tab.is_disabled("Previous waltz")
}

test "the report and the marks outlast this tab's edits that move no bar, but not another's" {
  tab = open_tab("/")
  waltzes = visits.shuffle(tab, 1)
  tab.click(place(1))
  tab.type("Widest leap", "5")
  expect tab.is_visible("The last shuffle changed 5 pages.")
  expect marked_bars(tab) == differences(waltzes[0], waltzes[1]) and marked_bars(tab).size == 5
  open_tab("/").type("Widest leap", "12")
  expect waltz_in(tab) == waltzes[1]
  expect not tab.has_text(css("#waltz"), "The last shuffle") and marked_bars(tab) == []
}
