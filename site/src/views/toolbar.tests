import test_tabs { BrowserTab, css, open_tab }
import ../book/samples { triangle }
import ../sound/band { Band }
import ../visits { Silence, go_back, open_with, shuffle, waltz_in }

with test_tabs, Band = Silence {}

test "keys perform and shuffle, but not while a page is being written" {
  tab = open_with(triangle())
  tab.press("s")
  tab.press("p")
  expect tab.is_visible("Stop")
  tab.click("Rewrite Noon")
  tab.press("s")
  expect Band.rustle.calls.size == 1
}

fn hold(tab: BrowserTab, key: Str, repeats: Int) {
  tab.key_down(key)
  for _ in 0..repeats { tab.key_repeat(key) }
  tab.key_up(key)
}

test "B is listed under Keys, and goes back just once while it's held" {
  tab = open_tab("/")
  waltzes = shuffle(tab, 3)
  hold(tab, "b", 1)
  expect waltz_in(tab) == waltzes[2]
  tab.click("Keys")
  expect tab.texts(css("dt")).has("Previous waltz") and tab.texts(css("dd"))[2] == "B"
}

test "each repeat of a held S is a shuffle, but a held P counts once" {
  tab = open_tab("/")
  first = waltz_in(tab)
  hold(tab, "s", 2)
  for _ in 0..2 { expect go_back(tab) != first }
  expect go_back(tab) == first and tab.is_disabled("Previous waltz")
  hold(tab, "p", 1)
  expect tab.is_visible("Stop")
}
