import test_tabs { css, open_tab }
import ../book/samples { triangle }
import ../sound/band { Band }
import ../visits { Silence, count_in, open_with, place, press_all, shuffle, waltz_in }

with test_tabs, Band = Silence {}

test "Undo can't erase another tab's work" {
  (first, second) = (open_with(triangle()), open_tab("/"))
  first.click("Wild")
  expect first.is_enabled("Undo")
  second.click(place(2))
  expect first.is_disabled("Undo")
}

test "starting again asks before it replaces the composer's own pages" {
  tab = open_with(triangle())
  for (answer, count) in [("Cancel", "10,923"), ("Replace my book", "0")] {
    press_all(tab, ["Book", "Start a blank book", answer])
    expect count_in(tab) == count
  }

  press_all(tab, ["Book", "Bring back the first book"])
  expect count_in(tab) == "14,619,984,946,324"
}

test "keys perform and shuffle, but not while a page is being written" {
  tab = open_with(triangle())
  tab.press("s")
  tab.press("p")
  expect tab.is_visible("Stop")
  tab.click("Rewrite Noon")
  tab.press("s")
  expect Band.rustle.calls.size == 1
}

test "B is listed under Keys, and goes back just once while it's held" {
  tab = open_tab("/")
  waltzes = shuffle(tab, 3)
  tab.key_down("b")
  tab.key_repeat("b")
  tab.key_up("b")
  expect waltz_in(tab) == waltzes[2]
  tab.click("Keys")
  expect tab.texts(css("dt")).has("Previous waltz") and tab.texts(css("dd"))[2] == "B"
}
