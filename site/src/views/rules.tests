import test_tabs { css, open_tab, role, wait }
import ../book/samples { triangle }
import ../music/joins { Rules }
import ../sound/band { Band }
import ../visits { Silence, bars_heard, count_in, open_with }

with test_tabs, Band = Silence {}

// These counts were worked out apart from this program, by powers of the matrix of joins.
test "the count follows each rule" {
  tab = open_tab("/")
  expect count_in(tab) == "14,619,984,946,324"
  tab.type("Widest leap", "2")
  expect count_in(tab) == "13,076,929,666"
  tab.click("Kindred")
  expect count_in(tab) == "30,852,628,471"
  tab.click("A page may follow itself")
  tab.reload()
  expect count_in(tab) == "63,253,536,213"
  expect tab.texts(css(".outcome b")) == [count_in(tab)]
}

test "unusable pages are shown with the neighbor that they lack, until the rules let them in" {
  tab = open_tab("/")
  expect tab.texts(css(".wallflowers .name")) == ["Banshee", "Mole"]
  expect tab.texts(css(".wallflowers p")) == [
    "No page can follow it. It needs a page after it in E7 or B7, starting on a note from F5 to A5.",
    "No page can come before it. It needs a page before it in Am, G or C, ending on a note from C4 to E4.",
  ]
  tab.type("Widest leap", "10")
  expect tab.count(css(".wallflowers")) == 0 and tab.count(css(".usable .name")) == 22
}

test "the wallflowers' advice says once which tag the book is missing" {
  (manuscript, missing) = each(
    (triangle().without_page(0), "an opening"),
    (triangle().without_page(2), "an ending"),
    (triangle().without_page(2).without_page(0), "an opening, and none as an ending"),
  )
  expect open_with(manuscript).texts(css("#pages p")).filter(line => line.contains("tag"))
    == ["No page is tagged as {missing}. Press one to tag it."]
}

test "it says nothing of tags while the book has both" {
  expect not open_tab("/").has_text(css("#pages"), "tagged")
}

test "the list of chord moves is the chosen rule's" {
  tab = open_tab("/")
  tab.click("Spiral")
  tab.click("Which chord may follow which?")
  expect tab.texts(css("#rules li"))[..3] == ["Am → Am or Dm", "Dm → Dm or G", "E7 → Am, E7 or A7"]
}

test "a rule that's tightened during a waltz holds from the very next join" {
  tab = open_tab("/")
  tab.click("Perform")
  wait(500ms)
  tab.type("Widest leap", "1")
  wait(17s)

  // Perform hushes the band once, and a second time means that the first bar was given up.
  heard = bars_heard()[Band.hush.calls.size - 1..]
  expect heard.size >= 14
  for at in 1..heard.size { expect Rules { leap: 1 }.can_join(heard[at - 1], heard[at]) }
}

test "rules that allow no waltz stop the performance" {
  tab = open_with(triangle())
  tab.click("Perform")
  wait(500ms)
  tab.type("Widest leap", "2")
  wait(10s)
  expect bars_heard().size == 1 and tab.is_disabled("Perform")
  expect tab.has_text(role(:alert), "No sixteen bars lead from an opening to an ending.")
}

test "pointing at a page leaves only those lit that may follow it" {
  tab = open_tab("/")
  tab.hover("Rewrite Nettle")
  expect tab.texts(css(".page:not(.faded) .name")) == ["Cobweb", "Owl", "Toad", "Nettle"]
  tab.hover("Perform")
  expect tab.count(css(".faded")) == 0
}
