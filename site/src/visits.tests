// What the page tests share.
import json
import test_tabs { BrowserTab, css, open_blank_tab }
import ./book/manuscript { Manuscript, all_positions }
import ./music/bars { Bar }
import ./sound/band { Band, Manner }

pub fn open_with(manuscript: Manuscript) -> BrowserTab {
  tab = open_blank_tab()
  tab.store(:local, "manuscript", json.encode(manuscript))
  tab.visit("/")
  tab
}

pub fn waltz_in(tab: BrowserTab) -> List<Text> { tab.texts(css("#waltz .name")) }
pub fn pages_in(tab: BrowserTab) -> List<Text> { tab.texts(css("#pages .name")) }
pub fn count_in(tab: BrowserTab) -> Text { tab.texts(css("#count")).join("") }

// The bars, counting from 1, at which two waltzes differ.
pub fn differences(before: [Text], after: [Text]) -> List<Text> {
  all_positions.filter(at => before[at] != after[at]).map(at => "{at + 1}")
}

// The button that bookmarks a bar, counting from 1.
pub fn place(bar: Int) -> Text { css("#waltz li:nth-child({bar}) .place") }

pub data Silence {}

pub Silence is Band {
  fn wake(self) {}
  fn play(self, _bar: Bar, _manner: Manner) {}
  fn chime(self, _pitch: Int) {}
  fn rustle(self, _pages: Int) {}
  fn hush(self) {}
}

pub fn bars_heard() -> List<Bar> { Band.play.calls.map(call => call.args.bar) }
