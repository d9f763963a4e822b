// Replacing the book. Each other edit is tested with its controls, in views/.
import test_tabs { open_tab }
import ../book/book { Book }
import ../book/samples { triangle }
import ../book/starter { starter }
import ../sound/band { Band }
import ../visits {
  Edit, Silence, count_in, follow_link, form_in, link_from, link_to, make, open_with, press_all,
  press_times, shuffle, waltz_in, work_in,
}

with test_tabs, Band = Silence {}

test "starting again asks before it replaces the composer's own pages" {
  tab = open_with(triangle())
  for (answer, count) in [("Cancel", "10,923"), ("Replace my book", "0")] {
    press_all(tab, ["Book", "Start a blank book", answer])
    expect count_in(tab) == count
  }

  press_all(tab, ["Book", "Bring back the first book"])
  expect count_in(tab) == "14,619,984,946,324"
}

test "a link doesn't take a composer's bookmarks without asking" {
  tab = open_with(starter.with_bookmark(0, 1).with_bookmark(1, 5))
  follow_link(tab, link_to(Book.fresh(triangle(), 1)))
  expect tab.is_visible("waltzes with your 2 bookmarks")
}

test "after an edit of any kind, another book only comes in if the composer agrees" {
  tab = open_with(starter)
  make(tab, each(Edit.all))
  work = work_in(tab)
  if each(true, false) {
    follow_link(tab, link_to(Book.fresh(triangle(), 1)))
  } else {
    press_all(tab, ["Book", each("Start a blank book", "Bring back the first book")])
  }

  tab.click("Cancel")
  expect work_in(tab) == work
}

test "a book that came in and hasn't been edited is as spare as ever, and its link is no edit" {
  tab = open_tab("/")
  link = link_from(tab)
  press_all(tab, ["Book", "Start a blank book", "Book", "Bring back the first book"])
  for _ in 0..2 { follow_link(tab, link) }
  press_times(tab, "Undo", 3)
  expect tab.is_disabled("Undo")
}

test "a link to this very book opens at its waltz without asking, as one step to undo" {
  tab = open_tab("/")
  tab.type("Widest leap", "5")
  link = link_from(tab)
  waltzes = shuffle(tab, 1)
  follow_link(tab, link)
  expect not tab.is_visible("Replace my book")
  expect waltz_in(tab) == waltzes[0] and tab.is_disabled("Previous waltz")
  tab.click("Undo")
  expect waltz_in(tab) == waltzes[1] and tab.value("Widest leap") == "5"
  expect tab.is_enabled("Previous waltz")
}

test "the first book and a blank one come back with no form" {
  tab = open_tab("/")
  press_all(tab, ["Classic", "Book", each("Start a blank book", "Bring back the first book")])
  tab.click("Replace my book")
  expect form_in(tab) == ["No reprise"]
}
