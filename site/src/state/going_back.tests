// Going back to the previous waltz. What that does to a performance is in player.tests.
import test_tabs { css, open_tab }
import ../book/book { Book }
import ../book/samples { two_waltzes }
import ../sound/band { Band }
import ../visits {
  Silence, count_in, differences, go_back, link_from, open_link, open_with, press_all, shuffle,
  waltz_in,
}

with test_tabs, Band = Silence {}

test "there's no going back until a shuffle has changed something" {
  tab = open_tab("/")
  first = waltz_in(tab)
  expect tab.is_disabled("Previous waltz")
  tab.press("b")
  tab.type("Nervousness", "0")
  tab.click("Shuffle now")
  expect tab.is_disabled("Previous waltz")
  tab.press("b")
  expect waltz_in(tab) == first and tab.is_visible("The last shuffle changed 0 pages.")
}

test "each press goes further back, and the next shuffle starts from there" {
  tab = open_tab("/")
  always(
    () => tab.is_disabled("Undo") and count_in(tab) == "14,619,984,946,324",
    () => {
      waltzes = shuffle(tab, 3)
      expect tab.has_text(css("#waltz"), "The last shuffle") and tab.count(css(".changed")) == 5
      expect go_back(tab) == waltzes[2]
      expect not tab.has_text(css("#waltz"), "The last shuffle") and tab.count(css(".changed")) == 0
      tab.press("b")
      expect waltz_in(tab) == waltzes[1]
      expect differences(waltzes[1], shuffle(tab, 1)[1]).size == 5
      expect go_back(tab) == waltzes[1]
      expect go_back(tab) == waltzes[0] and tab.is_disabled("Previous waltz")
    },
  )
}

test "the book remembers the latest twenty" {
  set_time_limit(120s)
  tab = open_tab("/")
  waltzes = shuffle(tab, 25)
  for waltz in reverse waltzes[5..25] { expect go_back(tab) == waltz }
  expect tab.is_disabled("Previous waltz")
}

test "a book with two waltzes goes back through each time that it had them" {
  tab = open_with(two_waltzes())
  expect count_in(tab) == "2"
  opened = shuffle(tab, 3)[0]
  for _ in 0..3 {
    before = waltz_in(tab)
    after = go_back(tab)
    expect differences(before, after) == ["1", "9"] and after[8] == after[0]
    expect [before[0], after[0]].sorted() == ["X", "Z"]
  }

  expect waltz_in(tab) == opened and tab.is_disabled("Previous waltz")
}

test "a MIDI file, a link and a reload all have the waltz that came back" {
  tab = open_tab("/")
  press_all(tab, ["Classic", "Book", "Save this waltz as MIDI"])
  noted = shuffle(tab, 1)[0]
  expect go_back(tab) == noted and count_in(tab) == "104,802,422"
  press_all(tab, ["Book", "Save this waltz as MIDI"])
  files = tab.downloads().map(file => file.body)
  expect files.size == 2 and files[1] == files[0]
  theirs = open_link(link_from(tab), browser: "friend")
  expect waltz_in(theirs) == noted
  tab.reload()
  expect waltz_in(tab) == noted and tab.is_disabled("Previous waltz")
}

test "a reload forgets the earlier waltzes" {
  tab = open_tab("/")
  waltzes = shuffle(tab, 2)
  tab.reload()
  expect waltz_in(tab) == waltzes[2] and tab.is_disabled("Previous waltz")
}

test "each tab remembers its own waltzes" {
  (first, second) = (open_tab("/"), open_tab("/"))
  other = waltz_in(second)
  waltzes = shuffle(first, 1)
  expect second.is_disabled("Previous waltz")
  expect go_back(first) == waltzes[0] and waltz_in(second) == other

  // Nor does one tab's going back use up the other's waltzes, or its Undo.
  second.type("Widest leap", "5")
  (mine, theirs) = (shuffle(first, 2), shuffle(second, 2))
  for back in [1, 0] {
    expect go_back(first) == mine[back] and go_back(second) == theirs[back]
  }

  expect second.is_enabled("Undo")
}
