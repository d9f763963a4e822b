// Two tabs, which share one book and each have a waltz of their own.
import json
import test_tabs { BrowserTab, open_tab, wait }
import ../book/book { Book }
import ../book/samples { all_alike, mended_names, misnamed, plain, triangle }
import ../sound/band { Band }
import ../visits {
  Edit, Silence, count_in, make, open_with, pages_in, place, press_all, replace_by_link, tear_out,
  waltz_in, work_in,
}

with test_tabs, Band = Silence {}

test "two tabs share their rules, and neither undoes the other's" {
  (first, second) = (open_tab("/"), open_tab("/"))
  first.click("Perform")
  second.type("Widest leap", "2")
  first.click("Kindred")
  wait(25s)
  expect count_in(first) == "30,852,628,471" and count_in(second) == count_in(first)
}

test "two tabs share the tempo and the dial, and setting those is no step to undo" {
  (first, second) = (open_tab("/"), open_tab("/"))
  first.type("Tempo", "90")
  first.type("Nervousness", "12")
  expect second.value("Tempo") == "90" and second.value("Nervousness") == "12"
  expect second.is_visible("Frantic")
  expect first.is_disabled("Undo") and second.is_disabled("Undo")
}

test "Undo can't erase another tab's work" {
  (first, second) = (open_with(triangle()), open_tab("/"))
  first.click("Wild")
  expect first.is_enabled("Undo")
  second.click(place(2))
  expect first.is_disabled("Undo")
}

test "no edit erases a book that this tab hasn't heard of, and it can then be made again" {
  tab = open_with(triangle())
  theirs = json.encode(triangle().with_page(3, plain("Owl", "A.....")))
  tab.store(:local, "manuscript", theirs, is_heard: false)
  change = each(Edit.all)
  make(tab, change)
  expect tab.stored(:local, "manuscript") == theirs and pages_in(tab).has("Owl")
  expect tab.is_visible("Another tab had changed the book, so nothing was done. Try again.")

  // The editor is still open, with what was written in it.
  work = work_in(tab)
  match change {
    :add_page | :tag_page => tab.click("Keep this page")
    :tear_out => tab.click("Tear out")
    else => make(tab, change)
  }

  tab.reload()
  expect work_in(tab) != work and pages_in(tab).has("Owl")
}

test "nor does Undo or Redo erase one" {
  tab = open_with(triangle())
  make(tab, :set_rule)
  make(tab, :bookmark)
  tab.click("Undo")
  theirs = json.encode(triangle().with_page(3, plain("Owl", "A.....")))
  tab.store(:local, "manuscript", theirs, is_heard: false)
  tab.click(each("Undo", "Redo"))
  expect tab.stored(:local, "manuscript") == theirs and pages_in(tab).has("Owl")
  expect tab.is_disabled("Undo") and tab.is_disabled("Redo")
}

test "an edit that finds the same book saved anew by another tab is made, but can't be undone" {
  tab = open_with(triangle())
  older = json.encode(triangle()).replace(`,"edition":0`, "")
  tab.store(:local, "manuscript", older, is_heard: false)
  work = work_in(tab)
  make(tab, each(Edit.set_leap, Edit.set_rule))
  expect work_in(tab) != work and tab.is_disabled("Undo")
}

test "a tab whose save failed doesn't then save over a page that another tab wrote" {
  (first, second) = (open_with(triangle()), open_tab("/"))
  first.set_storage_full(true)
  first.click(place(1))
  first.set_storage_full(false)
  make(second, :add_page)
  first.click(place(2))
  expect pages_in(second) == ["Dawn", "Noon", "Dusk", "Bramble"]
}

test "bad names that another tab saves are mended too" {
  tab = open_tab("/")
  tab.store(:local, "manuscript", json.encode(misnamed()))
  expect pages_in(tab) == mended_names
}

test "each of two tabs reloads at its own waltz, and a new tab opens at the one saved last" {
  (first, second) = (open_tab("/"), open_tab("/"))
  mine = waltz_in(first)
  press_all(first, ["Shuffle now", "Previous waltz"])
  if each(true, false) {
    second.click("Shuffle now")
  } else {
    second.click("Perform")
    second.hide()
    wait(20s)
    second.show()
  }

  theirs = waltz_in(second)
  expect theirs != mine
  for tab in each([first, second], [second, first]) { tab.reload() }
  expect waltz_in(first) == mine and waltz_in(second) == theirs
  expect first.is_disabled("Previous waltz") and second.is_disabled("Previous waltz")
  expect waltz_in(open_tab("/")) == theirs
}

type Turn = nothing | shuffle | go_back | tear_out | undo | link

// These are all the ways in which a tab comes by a waltz.
fn take_turn(tab: BrowserTab, turn: Turn) {
  if turn is :shuffle | :go_back { tab.click("Shuffle now") }
  if turn is :go_back { tab.click("Previous waltz") }
  if turn is :tear_out | :undo { tear_out(tab, waltz_in(tab)[0]) }
  if turn is :undo { tab.click("Undo") }
  if turn is :link {
    replace_by_link(tab, Book.fresh(all_alike(pages_in(tab).reversed()), 1))
  }
}

test "a reload keeps the waltz that's shown, however it came and whatever another tab did" {
  tabs = [open_with(all_alike(["V", "W", "X", "Y", "Z"])), open_tab("/")]
  for tab in tabs { take_turn(tab, each(Turn.all)) }
  shown = tabs.map(waltz_in)
  for tab in tabs { tab.reload() }
  expect tabs.map(waltz_in) == shown
}

test "a new tab opens at the waltz that was saved last, however it came" {
  tab = open_with(all_alike(["V", "W", "X", "Y", "Z"]))
  take_turn(tab, each(Turn.all))
  expect waltz_in(open_tab("/")) == waltz_in(tab)
}
