import test_tabs { css, open_tab }
import ../book/samples { triangle }
import ../sound/band { Band }
import ../visits { Silence, open_with, shuffle, waltz_in }

with test_tabs, Band = Silence {}

test "keys perform and shuffle, but not while a page is being written" {
  tab = open_with(triangle())
  tab.press("s")
  tab.press("p")
  expect tab.is_visible("Stop")
  tab.click("Rewrite Noon")
  tab.press("s")
  expect Band.rustle.calls.size == 1
}

test "B is listed under Keys, and goes back just once while it's held" {
  tab = open_tab("/")
  waltzes = shuffle(tab, 3)
  tab.key_down("b")
  tab.key_repeat("b")
  tab.key_up("b")
  expect waltz_in(tab) == waltzes[2]
  tab.click("Keys")
  expect tab.texts(css("dt")).has("Previous waltz") and tab.texts(css("dd"))[2] == "B"
}
