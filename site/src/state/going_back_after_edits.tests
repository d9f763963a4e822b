// Which remembered waltzes still come back once the book has been edited, and with which pages.
import json
import test_tabs { BrowserTab, css, open_tab }
import ../book/book { Book }
import ../book/manuscript { Page }
import ../book/samples { all_alike, plain, triangle, with_stray }
import ../music/bars { written }
import ../sound/band { Band }
import ../visits {
  Silence, choose_chord, choose_reprise, differences, go_back, link_to, open_link, open_with, place,
  press_all, press_times, rename, replace_by_link, shuffle, tear_out, waltz_in,
}

with test_tabs, Band = Silence {}

const loved: List<Text> = [
  "Dawn", "Noon", "Dusk", "Dawn", "Noon", "Dusk", "Dawn", "Noon", "Dusk", "Dawn", "Noon", "Dusk",
  "Dawn", "Dusk", "Noon", "Dusk",
]

// The book with Stray, just shuffled from the loved waltz.
fn just_shuffled() -> BrowserTab {
  manuscript = with_stray()
  pages = loved.filter_map(name => manuscript.pages.first_where(page => page.name == name))
  book = Book.fresh(manuscript, 1).turned_to(pages) else panic("that isn't a waltz")
  tab = open_link(link_to(book))
  expect shuffle(tab, 1)[0] == loved
  tab
}

fn first_change(tab: BrowserTab) -> Int {
  differences(loved, waltz_in(tab))[0].to_int() else panic("that isn't a bar")
}

type Obstacle = bookmark | leap | form | tear_out | blank_book

test "a waltz that an edit rules out doesn't come back until that edit is undone" {
  tab = just_shuffled()
  match each(Obstacle.all) {
    :bookmark => tab.click(place(first_change(tab)))
    :leap => tab.type("Widest leap", "2")
    :form => choose_reprise(tab, 2, 9)
    :tear_out => tear_out(tab, "Noon")
    :blank_book => press_all(tab, ["Book", "Start a blank book", "Replace my book"])
  }

  edited = waltz_in(tab)
  tab.press("b")
  expect tab.is_disabled("Previous waltz") and waltz_in(tab) == edited
  tab.click("Undo")
  expect go_back(tab) == loved
}

test "a waltz comes back after edits that it still fits, in this tab or another" {
  tab = just_shuffled()
  editor = if each(true, false) { tab } else { open_tab("/") }
  tear_out(editor, "Stray")
  editor.click("Rewrite Noon")
  editor.type("Name", "Midday")
  press_all(editor, ["Ending", "Keep this page", "Write a page", "Keep this page"])
  editor.click(place(1))
  choose_chord(editor, 3, "Am")
  expect go_back(tab) == loved.map(name => name.replace("Noon", "Midday"))
  expect tab.texts(css("#waltz [aria-pressed=true] .name")) == ["Dawn"]
}

test "a waltz that Undo has already brought back is passed over" {
  tab = open_tab("/")
  earlier = shuffle(tab, 1)
  tab.type("Widest leap", "5")
  _ = shuffle(tab, 1)
  tab.click("Undo")
  expect waltz_in(tab) == earlier[1] and go_back(tab) == earlier[0]
}

fn renamed(text: Str) -> Text { text.replace("Dawn", "Morning").replace("Dusk", "Evening") }

// A tab that's frozen, or that Back returns to, finds all that was saved meanwhile at once.
test "a waltz follows two pages that another tab renamed while this one slept" {
  tab = open_with(triangle())
  first = shuffle(tab, 1)[0]
  tab.store(:local, "manuscript", renamed(json.encode(triangle())))
  expect go_back(tab) == first.map(name => renamed(name))
}

test "a new page doesn't stand in for a torn one, even with its name and its index" {
  tab = just_shuffled()
  tear_out(tab, "Dusk")
  press_all(tab, ["Write a page", "Ending"])
  tab.type("Name", "Dusk")
  tab.click("Keep this page")
  expect waltz_in(tab).size == 16 and tab.is_disabled("Previous waltz")
}

test "nor do the pages of another book that has as many" {
  tab = just_shuffled()
  replace_by_link(tab, Book.fresh(all_alike(["W", "X", "Y", "Z"]), 1))
  expect waltz_in(tab).size == 16 and tab.is_disabled("Previous waltz")
}

// Shuffles until the waltz has this page, and then once more. Returns the waltzes it replaced.
fn shuffle_past(tab: BrowserTab, name: Text) -> List<List<Text>> {
  var replaced = List<List<Text>>()
  while not (replaced.last()?.has(name) else false) { replaced.push(shuffle(tab, 1)[0]) }
  replaced
}

fn loosen_rules(tab: BrowserTab) {
  tab.click("Wild")
  tab.type("Widest leap", "21")
}

test "the first book's Mole doesn't stand in for the page that had replaced it" {
  tab = open_tab("/")
  loosen_rules(tab)
  tear_out(tab, "Mole")
  press_all(tab, ["Write a page", "Keep this page"])
  replaced = shuffle_past(tab, "Bramble")
  press_all(tab, ["Book", "Bring back the first book", "Replace my book"])
  loosen_rules(tab)
  if each(true, false) {
    expect go_back(tab) == replaced[replaced.size - 2]
  } else {
    press_times(tab, "Undo", 3)
    expect go_back(tab) == replaced[replaced.size - 1]
  }
}

// Opens another book like that one, but with this page for Noon.
fn open_variant(tab: BrowserTab, noon: Page, stray: Text = "Stray") {
  variant = with_stray().with_page(0, plain(stray, "a.....")).with_page(2, noon)
  replace_by_link(tab, Book.fresh(variant, 2))
}

test "no page of another book stands for one that it differs from, in this tab or another" {
  tab = just_shuffled()
  opener = if each(true, false) { tab } else { open_tab("/") }
  noon = triangle().pages[1]
  open_variant(
    opener,
    each(
      Page { ..noon, name: "Midday" },
      Page { ..noon, bar: written(:a_minor, "B..A..") },
      Page { ..noon, bar: written(:d_minor, "B.....") },
      Page { ..noon, is_opening: true },
      Page { ..noon, is_ending: true },
    ),
  )
  expect tab.is_disabled("Previous waltz")
  press_all(opener, ["Undo", "Redo"])
  expect tab.is_disabled("Previous waltz")

  // Nor does Undo take a waltz of that book for one of this.
  _ = shuffle(tab, 1)
  opener.click("Undo")
  expect go_back(tab) == loved
}

test "a page of another book that's just like a remembered one stands for it from then on" {
  tab = just_shuffled()
  editor = if each(true, false) { tab } else { open_tab("/") }
  open_variant(editor, triangle().pages[1], stray: "Waif")
  press_all(editor, [place(1), "Lift all bookmarks"])
  rename(editor, "Noon", "Midday")
  expect go_back(tab) == loved.map(name => name.replace("Noon", "Midday"))
}

// Tears out one page, and gives its name to another.
fn usurp(tab: BrowserTab, torn: Str, twin: Str) {
  tear_out(tab, torn)
  rename(tab, twin, torn)
}

test "a waltz keeps Hush when its twin takes its name and that's undone, in this tab or another" {
  tab = open_tab("/")
  press_all(tab, ["Write a page", "Ending", "Keep this page"])
  replaced = shuffle_past(tab, "Hush")
  editor = if each(true, false) { tab } else { open_tab("/") }
  usurp(editor, "Hush", "Bramble")
  for label in each(["Undo"], ["Undo", "Redo", "Undo"]) { press_times(editor, label, 2) }
  expect go_back(tab) == replaced.last()
}

test "nor does a book of two twins lose its other waltz that way" {
  tab = open_with(all_alike(["X", "Y"]))
  opened = shuffle(tab, 1)[0]
  usurp(tab, "X", "Y")
  press_times(tab, "Undo", 2)
  expect tab.is_enabled("Previous waltz") and go_back(tab) == opened
}
