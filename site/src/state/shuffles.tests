// What a shuffle changes, and what the page says of it.
import test_tabs { css, open_tab }
import ../book/samples { triangle }
import ../sound/band { Band }
import ../visits { Silence, differences, open_with, waltz_in }

with test_tabs, Band = Silence {}

test "a shuffle changes as many pages as the dial says, and marks them" {
  tab = open_tab("/")
  for nervousness in [0, 2, 7, 16] {
    tab.type("Nervousness", "{nervousness}")
    expect tab.is_visible("{nervousness} pages change between waltzes")
    before = waltz_in(tab)
    tab.click("Shuffle now")
    changed = differences(before, waltz_in(tab))
    expect changed.size == nervousness
    expect tab.texts(css(".changed .position")) == changed
    expect tab.is_visible("The last shuffle changed {nervousness} pages.")
  }
}

test "a shuffle says so if it can't change as many pages as were wanted" {
  tab = open_with(triangle())
  tab.type("Nervousness", "16")
  tab.click("Shuffle now")
  expect tab.is_visible("The last shuffle changed 14 pages, as no waltz differed by just 16.")
}
