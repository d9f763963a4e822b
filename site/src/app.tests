import json
import test_tabs { BrowserTab, css, open_blank_tab, open_tab, wait }
import ./book/book { Book }
import ./book/samples { all_alike, mended_names, misnamed, triangle, with_stray }
import ./visits { Silence, open_with, pages_in, press_all, replace_by_link, tear_out, waltz_in }

with test_tabs, Band = Silence {}

test "a newcomer finds a waltz of sixteen bars, from an opening to an ending" {
  tab = open_tab("/")
  names = waltz_in(tab)
  expect names.size == 16
  expect names[0] is "Candle" | "Moth" | "Key"
  expect names[15] is "Ember" | "Hush"
}

test "the waltz and the dial outlast a reload" {
  tab = open_tab("/")
  tab.type("Nervousness", "9")
  tab.click("Shuffle now")
  before = waltz_in(tab)
  tab.reload()
  expect waltz_in(tab) == before and tab.value("Nervousness") == "9"
}

test "each of two tabs reloads at its own waltz, and a new tab opens at the one saved last" {
  (first, second) = (open_tab("/"), open_tab("/"))
  mine = waltz_in(first)
  press_all(first, ["Shuffle now", "Previous waltz"])
  if each(true, false) {
    second.click("Shuffle now")
  } else {
    second.click("Perform")
    second.hide()
    wait(20s)
    second.show()
  }

  theirs = waltz_in(second)
  expect theirs != mine
  for tab in each([first, second], [second, first]) { tab.reload() }
  expect waltz_in(first) == mine and waltz_in(second) == theirs
  expect first.is_disabled("Previous waltz") and second.is_disabled("Previous waltz")
  expect waltz_in(open_tab("/")) == theirs
}

test "a newcomer's first waltz outlasts a reload" {
  tab = open_tab("/")
  first = waltz_in(tab)
  tab.reload()
  expect waltz_in(tab) == first and waltz_in(open_tab("/")) == first
  tab.click("Shuffle now")
  expect waltz_in(tab) != first and waltz_in(open_tab("/")) == waltz_in(tab)
}

type Turn = nothing | shuffle | go_back | tear_out | undo | link

// These are all the ways in which a tab comes by a waltz.
fn take_turn(tab: BrowserTab, turn: Turn) {
  if turn is :shuffle | :go_back { tab.click("Shuffle now") }
  if turn is :go_back { tab.click("Previous waltz") }
  if turn is :tear_out | :undo { tear_out(tab, waltz_in(tab)[0]) }
  if turn is :undo { tab.click("Undo") }
  if turn is :link {
    replace_by_link(tab, Book.fresh(all_alike(pages_in(tab).reversed()), 1))
  }
}

test "a reload keeps the waltz that's shown, however it came and whatever another tab did" {
  tabs = [open_with(all_alike(["V", "W", "X", "Y", "Z"])), open_tab("/")]
  for tab in tabs { take_turn(tab, each(Turn.all)) }
  shown = tabs.map(waltz_in)
  for tab in tabs { tab.reload() }
  expect tabs.map(waltz_in) == shown
}

test "a new tab opens at the waltz that was saved last, however it came" {
  tab = open_with(all_alike(["V", "W", "X", "Y", "Z"]))
  take_turn(tab, each(Turn.all))
  expect waltz_in(open_tab("/")) == waltz_in(tab)
}

test "a reload keeps the waltz even if the pages were renumbered without this tab hearing" {
  tab = open_with(with_stray())
  tab.click("Shuffle now")
  shown = waltz_in(tab)
  tab.store(:local, "manuscript", json.encode(triangle()), is_heard: false)
  tab.reload()
  expect waltz_in(tab) == shown and not pages_in(tab).has("Stray")
}

test "damaged storage leaves a book that works" {
  tab = open_tab("/")
  tab.store(:local, "manuscript", `{"pages":[],"bookmarks":[7]}`)
  tab.store(:local, "order", each("[1,2]", "[-1,99,0,0,0,0,0,0,0,0,0,0,0,0,0,0]"))
  tab.store(:session, "open book", "e30")
  tab.reload()
  expect waltz_in(tab).size == 16
}

test "a tab opens without a complaint while storage is full" {
  tab = open_blank_tab()
  tab.set_storage_full(true)
  tab.visit("/")
  expect waltz_in(tab).size == 16 and not tab.has_text(css("body"), "saved")
  tab.click("Shuffle now")
  expect tab.has_text(css("body"), "saved")
}

test "a tab that was open before tabs kept their own waltzes reloads at the saved one" {
  tab = open_tab("/")
  tab.click("Shuffle now")
  shown = waltz_in(tab)
  tab.store(:session, "open book", none)
  tab.reload()
  expect waltz_in(tab) == shown
}

test "a book that was saved with bad names opens with all of its pages" {
  expect pages_in(open_with(misnamed())) == mended_names
}

test "bad names that another tab saves are mended too" {
  tab = open_tab("/")
  tab.store(:local, "manuscript", json.encode(misnamed()))
  expect pages_in(tab) == mended_names
}

test "the page and its editor fit a phone, even with a very long count" {
  tab = open_tab("/")
  tab.resize(360, 740)
  tab.click("Wild")
  tab.type("Widest leap", "21")
  expect not tab.overflows_horizontally(css("html"))
  for box in tab.bounding_boxes(css("#count, #rules, .page, .dial")) {
    expect box.x >= 0.0 and box.x + box.width <= 360.0
  }

  tab.click("Write a page")
  expect not tab.overflows_horizontally(css(".editor"))
}

test "clicking about at random breaks nothing" {
  set_time_limit(120s)
  open_with(triangle()).run_random_steps(150)
}
