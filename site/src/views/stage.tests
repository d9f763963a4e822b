// Going back to the previous waltz.
import json
import test_tabs { BrowserTab, css, open_blank_tab, open_tab }
import ../book/book { Book }
import ../book/manuscript { Page }
import ../book/samples { all_alike, plain, triangle, two_waltzes, with_stray }
import ../music/bars { written }
import ../sound/band { Band }
import ../visits {
  Silence, choose_chord, choose_reprise, count_in, differences, link_from, link_to, open_link,
  open_with, place, press_all, press_times, rename, replace_by_link, tear_out, waltz_in,
}

with test_tabs, Band = Silence {}

// Returns the waltz that it began with, and then each that a shuffle gave.
fn shuffle(tab: BrowserTab, times: Int) -> List<List<Text>> {
  var waltzes: List<List<Text>> = [waltz_in(tab)]
  for _ in 0..times {
    tab.click("Shuffle now")
    waltzes.push(waltz_in(tab))
  }

  waltzes
}

fn go_back(tab: BrowserTab) -> List<Text> {
  tab.click("Previous waltz")
  waltz_in(tab)
}

test "there's no going back until a shuffle has changed something" {
  tab = open_tab("/")
  first = waltz_in(tab)
  expect tab.is_disabled("Previous waltz")
  tab.press("b")
  tab.type("Nervousness", "0")
  tab.click("Shuffle now")
  expect tab.is_disabled("Previous waltz")
  tab.press("b")
  expect waltz_in(tab) == first and tab.is_visible("The last shuffle changed 0 pages.")
}

test "each press goes further back, and the next shuffle starts from there" {
  tab = open_tab("/")
  always(
    () => tab.is_disabled("Undo") and count_in(tab) == "14,619,984,946,324",
    () => {
      waltzes = shuffle(tab, 3)
      expect tab.has_text(css("#waltz"), "The last shuffle") and tab.count(css(".changed")) == 5
      expect go_back(tab) == waltzes[2]
      expect not tab.has_text(css("#waltz"), "The last shuffle") and tab.count(css(".changed")) == 0
      tab.press("b")
      expect waltz_in(tab) == waltzes[1]
      expect differences(waltzes[1], shuffle(tab, 1)[1]).size == 5
      expect go_back(tab) == waltzes[1]
      expect go_back(tab) == waltzes[0] and tab.is_disabled("Previous waltz")
    },
  )
}

test "the book remembers the latest twenty" {
  set_time_limit(120s)
  tab = open_tab("/")
  waltzes = shuffle(tab, 25)
  for waltz in reverse waltzes[5..25] { expect go_back(tab) == waltz }
  expect tab.is_disabled("Previous waltz")
}

test "a MIDI file, a link and a reload all have the waltz that came back" {
  tab = open_tab("/")
  press_all(tab, ["Classic", "Book", "Save this waltz as MIDI"])
  noted = shuffle(tab, 1)[0]
  expect go_back(tab) == noted and count_in(tab) == "104,802,422"
  press_all(tab, ["Book", "Save this waltz as MIDI"])
  files = tab.downloads().map(file => file.body)
  expect files.size == 2 and files[1] == files[0]
  theirs = open_link(link_from(tab), browser: "friend")
  expect waltz_in(theirs) == noted
  tab.reload()
  expect waltz_in(tab) == noted and tab.is_disabled("Previous waltz")
}

test "a reload forgets the earlier waltzes" {
  tab = open_tab("/")
  waltzes = shuffle(tab, 2)
  tab.reload()
  expect waltz_in(tab) == waltzes[2] and tab.is_disabled("Previous waltz")
}

test "going back leaves a later edit in place, for Undo to take back" {
  tab = open_tab("/")
  waltzes = shuffle(tab, 1)
  tab.type("Widest leap", "5")
  expect go_back(tab) == waltzes[0]
  expect tab.value("Widest leap") == "5" and count_in(tab) == "330,546,098,858,073"
  tab.click("Undo")
  expect tab.value("Widest leap") == "4" and tab.is_disabled("Undo")
}

test "going back ends a run of slider moves" {
  tab = open_tab("/")
  waltzes = shuffle(tab, 1)
  tab.type("Widest leap", "5")
  expect go_back(tab) == waltzes[0]
  tab.type("Widest leap", "2")
  tab.click("Undo")
  expect tab.value("Widest leap") == "5" and waltz_in(tab) == waltzes[0]
  tab.click("Undo")
  expect tab.value("Widest leap") == "4" and waltz_in(tab) == waltzes[1] and tab.is_disabled("Undo")
}

test "going back doesn't drop a step of Redo" {
  tab = open_tab("/")
  _ = shuffle(tab, 3)
  tab.type("Widest leap", "6")
  tab.click("Undo")
  expect tab.value("Widest leap") == "4" and tab.is_disabled("Undo")
  _ = go_back(tab)
  tab.click("Redo")
  expect tab.value("Widest leap") == "6" and tab.is_disabled("Redo")
}

test "each tab remembers its own waltzes" {
  (first, second) = (open_tab("/"), open_tab("/"))
  other = waltz_in(second)
  waltzes = shuffle(first, 1)
  expect second.is_disabled("Previous waltz")
  expect go_back(first) == waltzes[0] and waltz_in(second) == other

  // Nor does one tab's going back use up the other's waltzes, or its Undo.
  second.type("Widest leap", "5")
  (mine, theirs) = (shuffle(first, 2), shuffle(second, 2))
  for back in [1, 0] {
    expect go_back(first) == mine[back] and go_back(second) == theirs[back]
  }

  expect second.is_enabled("Undo")
}

test "a book with two waltzes goes back through each time that it had them" {
  tab = open_with(two_waltzes())
  expect count_in(tab) == "2"
  opened = shuffle(tab, 3)[0]
  for _ in 0..3 {
    before = waltz_in(tab)
    after = go_back(tab)
    expect differences(before, after) == ["1", "9"] and after[8] == after[0]
    expect [before[0], after[0]].sorted() == ["X", "Z"]
  }

  expect waltz_in(tab) == opened and tab.is_disabled("Previous waltz")
}

test "B is listed under Keys, and goes back just once while it's held" {
  tab = open_tab("/")
  waltzes = shuffle(tab, 3)
  tab.key_down("b")
  tab.key_repeat("b")
  tab.key_up("b")
  expect waltz_in(tab) == waltzes[2]
  tab.click("Keys")
  expect tab.texts(css("dt")).has("Previous waltz") and tab.texts(css("dd"))[2] == "B"
}

test "Previous waltz is beside Shuffle now on any screen, and can be tapped" {
  tab = open_blank_tab()
  tab.add_touch_screen()
  tab.visit("/")
  first = waltz_in(tab)
  for width in [320, 360, 861, 1280] {
    tab.resize(width, 740)
    (left, right) = (tab.bounding_box("Previous waltz"), tab.bounding_box("Shuffle now"))
    expect left.y == right.y and 0.0 < right.x - left.x - left.width < 10.0
    expect right.x + right.width <= F64(width) and min(left.width, left.height) >= 44.0
    expect not tab.overflows_horizontally("Previous waltz")
    tab.tap("Shuffle now")
    tab.tap("Previous waltz")
    expect waltz_in(tab) == first
  }

  // The button has just been disabled under the focus, and the keys are still heard.
  tab.press("s")
  expect waltz_in(tab) != first
}

const loved: List<Text> = [
  "Dawn", "Noon", "Dusk", "Dawn", "Noon", "Dusk", "Dawn", "Noon", "Dusk", "Dawn", "Noon", "Dusk",
  "Dawn", "Dusk", "Noon", "Dusk",
]

// The book with Stray, just shuffled from the loved waltz.
fn just_shuffled() -> BrowserTab {
  manuscript = with_stray()
  pages = loved.filter_map(name => manuscript.pages.first_where(page => page.name == name))
  book = Book.fresh(manuscript, 1).turned_to(pages) else panic("that isn't a waltz")
  tab = open_link(link_to(book))
  expect shuffle(tab, 1)[0] == loved
  tab
}

fn first_change(tab: BrowserTab) -> Int {
  differences(loved, waltz_in(tab))[0].to_int() else panic("that isn't a bar")
}

type Obstacle = bookmark | leap | form | tear_out | blank_book

test "a waltz that an edit rules out doesn't come back until that edit is undone" {
  tab = just_shuffled()
  match each(Obstacle.all) {
    :bookmark => tab.click(place(first_change(tab)))
    :leap => tab.type("Widest leap", "2")
    :form => choose_reprise(tab, 2, 9)
    :tear_out => tear_out(tab, "Noon")
    :blank_book => press_all(tab, ["Book", "Start a blank book", "Replace my book"])
  }

  edited = waltz_in(tab)
  tab.press("b")
  expect tab.is_disabled("Previous waltz") and waltz_in(tab) == edited
  tab.click("Undo")
  expect go_back(tab) == loved
}

test "a waltz comes back after edits that it still fits, in this tab or another" {
  tab = just_shuffled()
  editor = if each(true, false) { tab } else { open_tab("/") }
  tear_out(editor, "Stray")
  editor.click("Rewrite Noon")
  editor.type("Name", "Midday")
  press_all(editor, ["Ending", "Keep this page", "Write a page", "Keep this page"])
  editor.click(place(1))
  choose_chord(editor, 3, "Am")
  expect go_back(tab) == loved.map(name => name.replace("Noon", "Midday"))
  expect tab.texts(css("#waltz [aria-pressed=true] .name")) == ["Dawn"]
}

fn renamed(text: Str) -> Text { text.replace("Dawn", "Morning").replace("Dusk", "Evening") }

// A tab that's frozen, or that Back returns to, finds all that was saved meanwhile at once.
test "a waltz follows two pages that another tab renamed while this one slept" {
  tab = open_with(triangle())
  first = shuffle(tab, 1)[0]
  tab.store(:local, "manuscript", renamed(json.encode(triangle())))
  expect go_back(tab) == first.map(name => renamed(name))
}

test "a new page doesn't stand in for a torn one, even with its name and its index" {
  tab = just_shuffled()
  tear_out(tab, "Dusk")
  press_all(tab, ["Write a page", "Ending"])
  tab.type("Name", "Dusk")
  tab.click("Keep this page")
  expect waltz_in(tab).size == 16 and tab.is_disabled("Previous waltz")
}

test "nor do the pages of another book that has as many" {
  tab = just_shuffled()
  replace_by_link(tab, Book.fresh(all_alike(["W", "X", "Y", "Z"]), 1))
  expect waltz_in(tab).size == 16 and tab.is_disabled("Previous waltz")
}

// Shuffles until the waltz has this page, and then once more. Returns the waltzes it replaced.
fn shuffle_past(tab: BrowserTab, name: Text) -> List<List<Text>> {
  var replaced = List<List<Text>>()
  while not (replaced.last()?.has(name) else false) { replaced.push(shuffle(tab, 1)[0]) }
  replaced
}

fn loosen_rules(tab: BrowserTab) {
  tab.click("Wild")
  tab.type("Widest leap", "21")
}

test "the first book's Mole doesn't stand in for the page that had replaced it" {
  tab = open_tab("/")
  loosen_rules(tab)
  tear_out(tab, "Mole")
  press_all(tab, ["Write a page", "Keep this page"])
  replaced = shuffle_past(tab, "Bramble")
  press_all(tab, ["Book", "Bring back the first book", "Replace my book"])
  loosen_rules(tab)
  if each(true, false) {
    expect go_back(tab) == replaced[replaced.size - 2]
  } else {
    press_times(tab, "Undo", 3)
    expect go_back(tab) == replaced[replaced.size - 1]
  }
}

// Opens another book like that one, but with this page for Noon.
fn open_variant(tab: BrowserTab, noon: Page, stray: Text = "Stray") {
  variant = with_stray().with_page(0, plain(stray, "a.....")).with_page(2, noon)
  replace_by_link(tab, Book.fresh(variant, 2))
}

test "no page of another book stands for one that it differs from, in this tab or another" {
  tab = just_shuffled()
  opener = if each(true, false) { tab } else { open_tab("/") }
  noon = triangle().pages[1]
  open_variant(
    opener,
    each(
      Page { ..noon, name: "Midday" },
      Page { ..noon, bar: written(:a_minor, "B..A..") },
      Page { ..noon, bar: written(:d_minor, "B.....") },
      Page { ..noon, is_opening: true },
      Page { ..noon, is_ending: true },
    ),
  )
  expect tab.is_disabled("Previous waltz")
  press_all(opener, ["Undo", "Redo"])
  expect tab.is_disabled("Previous waltz")

  // Nor does Undo take a waltz of that book for one of this.
  _ = shuffle(tab, 1)
  opener.click("Undo")
  expect go_back(tab) == loved
}

test "a page of another book that's just like a remembered one stands for it from then on" {
  tab = just_shuffled()
  editor = if each(true, false) { tab } else { open_tab("/") }
  open_variant(editor, triangle().pages[1], stray: "Waif")
  press_all(editor, [place(1), "Lift all bookmarks"])
  rename(editor, "Noon", "Midday")
  expect go_back(tab) == loved.map(name => name.replace("Noon", "Midday"))
}

// Tears out one page, and gives its name to another.
fn usurp(tab: BrowserTab, torn: Str, twin: Str) {
  tear_out(tab, torn)
  rename(tab, twin, torn)
}

test "a waltz keeps Hush when its twin takes its name and that's undone, in this tab or another" {
  tab = open_tab("/")
  press_all(tab, ["Write a page", "Ending", "Keep this page"])
  replaced = shuffle_past(tab, "Hush")
  editor = if each(true, false) { tab } else { open_tab("/") }
  usurp(editor, "Hush", "Bramble")
  for label in each(["Undo"], ["Undo", "Redo", "Undo"]) { press_times(editor, label, 2) }
  expect go_back(tab) == replaced.last()
}

test "nor does a book of two twins lose its other waltz that way" {
  tab = open_with(all_alike(["X", "Y"]))
  opened = shuffle(tab, 1)[0]
  usurp(tab, "X", "Y")
  press_times(tab, "Undo", 2)
  expect tab.is_enabled("Previous waltz") and go_back(tab) == opened
}

test "a waltz that Undo has already brought back is passed over" {
  tab = open_tab("/")
  earlier = shuffle(tab, 1)
  tab.type("Widest leap", "5")
  _ = shuffle(tab, 1)
  tab.click("Undo")
  expect waltz_in(tab) == earlier[1] and go_back(tab) == earlier[0]
}
