// What the page tests share.
import json
import test_tabs { BrowserTab, css, open_blank_tab, open_tab, role, wait }
import ./book/book { Book }
import ./book/links { pack }
import ./book/manuscript { Manuscript, all_positions }
import ./music/bars { Bar }
import ./sound/band { Band, Manner }

pub fn open_with(manuscript: Manuscript) -> BrowserTab {
  tab = open_blank_tab()
  tab.store(:local, "manuscript", json.encode(manuscript))
  tab.visit("/")
  tab
}

pub fn waltz_in(tab: BrowserTab) -> List<Text> { tab.texts(css("#waltz .name")) }
pub fn pages_in(tab: BrowserTab) -> List<Text> { tab.texts(css("#pages .name")) }
pub fn count_in(tab: BrowserTab) -> Text { tab.texts(css("#count")).join("") }

// The bars, counting from 1, that are marked as the last shuffle's changes.
pub fn marked_bars(tab: BrowserTab) -> List<Text> { tab.texts(css(".changed .position")) }

// The bars, counting from 1, at which two waltzes differ.
pub fn differences(before: [Text], after: [Text]) -> List<Text> {
  all_positions.filter(at => before[at] != after[at]).map(at => "{at + 1}")
}

// The button that bookmarks a bar, counting from 1.
pub fn place(bar: Int) -> Text { css("#waltz li:nth-child({bar}) .place") }

pub fn press_all(tab: BrowserTab, labels: [Text]) {
  for label in labels { tab.click(label) }
}

pub fn press_times(tab: BrowserTab, label: Str, times: Int) {
  for _ in 0..times { tab.click(label) }
}

pub fn rename(tab: BrowserTab, name: Str, new_name: Str) {
  tab.click("Rewrite {name}")
  tab.type("Name", new_name)
  tab.click("Keep this page")
}

pub fn tear_out(tab: BrowserTab, name: Str) { press_all(tab, ["Rewrite {name}", "Tear out"]) }

// Returns the waltz that it began with, and then each that a shuffle gave.
pub fn shuffle(tab: BrowserTab, times: Int) -> List<List<Text>> {
  var waltzes: List<List<Text>> = [waltz_in(tab)]
  for _ in 0..times {
    tab.click("Shuffle now")
    waltzes.push(waltz_in(tab))
  }

  waltzes
}

pub fn go_back(tab: BrowserTab) -> List<Text> {
  tab.click("Previous waltz")
  waltz_in(tab)
}

pub fn choose_reprise(tab: BrowserTab, bars: Int, bar: Int) {
  tab.click(css("#reprise"))
  tab.click(if bars == 1 { "Bar 1" } else { "Bars 1 to {bars}" })
  tab.click("back at bar {bar}")
}

// The option is a chord's symbol, with its mark if it has one, or else "Any chord".
pub fn choose_chord(tab: BrowserTab, bar: Int, option: Str) {
  tab.click("Chord for bar {bar}")
  tab.click(role(:option, option))
}

pub type Edit =
  | add_page
  | tag_page
  | tear_out
  | bookmark
  | set_leap
  | set_rule
  | set_reprise
  | set_chord

// Each of these can be made in any book whose second page isn't an ending.
pub fn make(tab: BrowserTab, change: Edit) {
  second = tab.texts(css(".usable .name"))[1]
  match change {
    :add_page => press_all(tab, ["Write a page", "Keep this page"])
    :tag_page => press_all(tab, ["Rewrite {second}", "Ending", "Keep this page"])
    :tear_out => tear_out(tab, second)
    :bookmark => tab.click(place(2))
    :set_leap => tab.type("Widest leap", "9")
    :set_rule => tab.click("A page may follow itself")
    :set_reprise => choose_reprise(tab, 2, 9)
    :set_chord => choose_chord(tab, 3, "Am")
  }
}

// What a bar's menu offers.
pub fn choices_at(tab: BrowserTab, bar: Int) -> List<Text> {
  tab.click("Choose the page for bar {bar}")
  choices = tab.texts(role(:menuitem))
  tab.press("escape")
  choices
}

// The reprise, and then each bar that has a chord asked of it.
pub fn form_in(tab: BrowserTab) -> List<Text> { tab.texts(css("#reprise, #form .asked")) }

// The pages, bookmarks, form and rules that a tab shows.
pub fn work_in(tab: BrowserTab) -> (List<Text>, List<Text>, List<Text>, Text, Bool) {
  (
    tab.texts(css("#pages .leaf")),
    tab.texts(css("#waltz [aria-pressed=true] .name")),
    form_in(tab),
    tab.value("Widest leap"),
    tab.is_checked("A page may follow itself"),
  )
}

pub fn link_from(tab: BrowserTab) -> Text {
  tab.click("Book")
  tab.click("Copy a link to this book")
  link = tab.copied() else panic("nothing was copied")
  "/#{link.cut('#').1 else ""}"
}

pub fn link_to(book: Book) -> Text { "/#book={pack(book)}" }

// The page lets a moment pass before it reads a link.
const link_time = 1s

pub fn open_link(link: Str, browser: Str = "tab") -> BrowserTab {
  tab = open_tab(link, browser: browser)
  wait(link_time)
  tab
}

// Opens a link in a tab that's already open.
pub fn follow_link(tab: BrowserTab, link: Str) {
  tab.visit(link)
  wait(link_time)
}

pub fn replace_by_link(tab: BrowserTab, book: Book) {
  follow_link(tab, link_to(book))
  tab.click("Replace my book")
}

pub data Silence {}

pub Silence is Band {
  fn wake(self) {}
  fn play(self, _bar: Bar, _manner: Manner) {}
  fn chime(self, _pitch: Int) {}
  fn rustle(self, _pages: Int) {}
  fn hush(self) {}
}

pub fn bars_heard() -> List<Bar> { Band.play.calls.map(call => call.args.bar) }
