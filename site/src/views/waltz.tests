import test_tabs { css, open_tab, role }
import ../book/manuscript { Manuscript }
import ../book/samples { triangle }
import ../sound/band { Band }
import ../visits { Silence, count_in, differences, open_with, place, waltz_in }

with test_tabs, Band = Silence {}

test "bookmarked pages stay put through the wildest shuffles, and a reload" {
  tab = open_tab("/")
  first = waltz_in(tab)
  for bar in [1, 6, 11] { tab.click(place(bar)) }
  expect waltz_in(tab) == first
  tab.reload()
  tab.type("Nervousness", "16")
  for _ in 0..4 {
    before = waltz_in(tab)
    tab.click("Shuffle now")
    changed = differences(before, waltz_in(tab))
    expect changed.size >= 10 and not changed.any(bar => bar is "1" | "6" | "11")
  }
}

test "only a bookmarked page wears a ribbon" {
  tab = open_tab("/")
  expect tab.count(css(".ribbon")) == 0
  tab.click(place(6))
  expect tab.count(css(".ribbon")) == 1 and tab.count(css("li:nth-child(6) .ribbon")) == 1
  tab.click(place(6))
  expect tab.count(css(".ribbon")) == 0
}

test "a bookmark narrows the count, until it's lifted" {
  tab = open_with(triangle())
  tab.click("Choose the page for bar 2")
  expect tab.texts(role(:menuitem)) == ["Noon (Am)", "Dusk (Am)"]
  tab.click("Dusk (Am)")
  expect waltz_in(tab)[1] == "Dusk" and tab.attribute(place(2), "aria-pressed") == "true"
  expect count_in(tab) == "5,462" and tab.is_visible("and 10,923 without")

  tab.click("Choose the page for bar 2")
  tab.click("Noon (Am)")
  expect waltz_in(tab)[1] == "Noon" and count_in(tab) == "5,461"

  tab.click(each(place(2), "Lift all bookmarks"))
  expect count_in(tab) == "10,923" and tab.attribute(place(2), "aria-pressed") == "false"
}

test "a bookmark that no waltz fits is kept, and can be lifted" {
  tab = open_with(triangle().with_bookmark(0, 1))
  expect count_in(tab) == "0" and tab.is_disabled("Shuffle now")
  expect tab.has_text(role(:alert), "No waltz fits these bookmarks.")
  tab.click("Lift Noon from bar 1")
  expect waltz_in(tab).size == 16
}

test "a book with no waltz says why" {
  (manuscript, reason) = each(
    (Manuscript {}, "The book is blank."),
    (triangle().without_page(0), "The book can't begin."),
    (triangle().without_page(2), "The book can't finish."),
    (triangle().without_page(2).without_page(0), "The book can't begin."),
  )
  expect open_with(manuscript).has_text(role(:alert), reason)
}
