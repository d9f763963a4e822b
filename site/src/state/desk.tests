// Nothing that the composer has made may be lost without a word.
import test_tabs
import ../book/samples { triangle }
import ../sound/band { Band }
import ../visits { Silence, open_with }

with test_tabs, Band = Silence {}

test "the browser asks before a half-written page is left" {
  tab = open_with(triangle())
  tab.click("Write a page")
  tab.click("E5 on beat 3")
  tab.reload()
  expect tab.browser_messages() == ["Leave site?"]
}

test "the browser asks before a book that couldn't be saved is left" {
  tab = open_with(triangle())
  tab.set_storage_full(true)
  tab.click("Write a page")
  tab.click("Keep this page")
  tab.reload()
  expect tab.browser_messages() == ["Leave site?"]
}
