import test_tabs { BrowserTab, css, open_tab, wait }
import ../book/manuscript { Manuscript }
import ../book/samples { triangle, with_stray }
import ../book/starter { starter }
import ../music/bars { Bar }
import ../music/joins { Rules }
import ../visits {
  Silence, bars_heard, choose_reprise, differences, open_with, press_all, tear_out, waltz_in,
}

with test_tabs, Band = Silence {}

// At this tempo a bar lasts a second.
fn start_playing(tab: BrowserTab) {
  tab.type("Tempo", "180")
  tab.click("Perform")
}

fn bars_named(names: [Text]) -> List<Bar> {
  pages = starter.pages + triangle().pages
  names.filter_map(name => pages.first_where(page => page.name == name)?.bar)
}

fn lit_bars(tab: BrowserTab) -> List<Text> { tab.texts(css("[aria-current=true] .position")) }

// For each time that the band was hushed, how many bars it had been given by then.
fn hushes() -> List<Int> {
  Band.hush.calls.map(hush => Band.play.calls.count(bar => bar.start_index < hush.start_index))
}

test "the book plays the waltz that it shows, shuffles, and plays the next" {
  tab = open_tab("/")
  first = waltz_in(tab)
  start_playing(tab)
  wait(2.5s)
  expect lit_bars(tab) == ["3"]
  wait(15s)
  expect bars_heard() == bars_named(first)
  expect Band.play.calls.find_where(call => call.args.manner.is_last) == 15
  second = waltz_in(tab)
  expect differences(first, second).size == 5
  wait(16s)
  expect bars_heard() == bars_named(first + second)
}

test "Stop silences the book, and Perform begins again from the opening" {
  tab = open_tab("/")
  start_playing(tab)
  wait(1.5s)
  tab.click("Stop")
  wait(30s)
  expect bars_heard().size == 2 and lit_bars(tab).is_empty()
  expect hushes() == [0, 2]  // These are Perform's and Stop's.
  tab.click("Perform")
  expect lit_bars(tab) == ["1"]
}

test "a shuffle in the middle of a waltz begins the new one, once" {
  tab = open_tab("/")
  start_playing(tab)
  wait(2.5s)
  tab.click("Shuffle now")
  tab.click("Shuffle now")
  wait(16.5s)
  expect bars_heard()[3..] == bars_named(waltz_in(tab))
}

test "a change to bars that are still to come is played without a break" {
  tab = open_with(triangle().with_bookmark(12, 1))
  start_playing(tab)
  wait(2.5s)
  tab.click("Choose the page for bar 13")
  tab.click("Dusk (Am)")
  wait(13s)
  expect bars_heard() == bars_named(waltz_in(tab))
}

test "a change to bars that have been heard starts the waltz over" {
  tab = open_with(triangle().with_bookmark(2, 1))
  start_playing(tab)
  wait(2.5s)
  tab.click("Choose the page for bar 3")
  tab.click("Dusk (Am)")
  wait(17s)
  expect bars_heard()[3..] == bars_named(waltz_in(tab))
}

test "a page follows itself only for as long as that's allowed" {
  manuscript = Manuscript { ..triangle(), rules: Rules { may_repeat: true } }
  tab = open_with(manuscript.with_bookmark(1, 0))
  tab.click("Lift all bookmarks")
  start_playing(tab)
  is_allowed = each(true, false)
  if not is_allowed { tab.click("A page may follow itself") }
  wait(15.5s)
  heard = bars_heard()
  expect heard == bars_named(waltz_in(tab)) and (heard[1] == heard[0]) == is_allowed
}

test "the tempo and the dial are heard from the next bar" {
  tab = open_with(triangle())
  tab.type("Nervousness", "0")
  start_playing(tab)
  tab.type("Tempo", "90")
  tab.type("Nervousness", "8")
  wait(2.5s)
  manners = Band.play.calls.map(call => (call.args.manner.length, call.args.manner.tremble))
  expect manners == [(1s, 0.0), (2s, 0.5)]
}

test "a waltz plays on when another tab tears out a page that isn't in it" {
  first = open_with(with_stray())
  waltz = waltz_in(first)
  start_playing(first)
  wait(2.5s)
  second = open_tab("/")
  tear_out(second, "Stray")
  wait(13s)
  expect waltz_in(first) == waltz and bars_heard() == bars_named(waltz)
}

test "a reprise that's still to come is played without a break, and in the next waltz too" {
  tab = open_with(Manuscript { ..triangle(), rules: Rules { may_repeat: true } })
  start_playing(tab)
  wait(2.5s)
  choose_reprise(tab, 4, 9)
  wait(31s)
  heard = bars_heard()
  expect heard.size == 32 and heard[8..12] == heard[..4] and heard[24..28] == heard[16..20]
  expect hushes() == [0]  // This is Perform's, so the edit made none.
}

test "a reprise that would change bars already heard starts the waltz over" {
  tab = open_with(triangle().with_bookmark(2, 1))
  tab.click("Lift all bookmarks")
  start_playing(tab)
  wait(3.5s)
  choose_reprise(tab, 1, 3)
  wait(17s)
  expect waltz_in(tab)[2] == "Dawn" and bars_heard()[4..] == bars_named(waltz_in(tab))
}

test "going back breaks off, pauses, plays the whole of the previous waltz, and shuffles on" {
  tab = open_tab("/")
  first = waltz_in(tab)
  start_playing(tab)
  wait(20.5s)
  expect lit_bars(tab) == ["3"] and bars_heard().size == 19
  tab.click("Previous waltz")
  wait(1.1s)
  expect bars_heard().size == 19 and lit_bars(tab).is_empty()
  expect hushes() == [0, 19]  // These are Perform's and Previous waltz's.
  wait(16s)
  expect bars_heard()[19..] == bars_named(first)
  wait(18s)
  next = waltz_in(tab)
  expect differences(first, next).size == 5 and bars_heard()[35..] == bars_named(next)
}

test "going back as the last chord dies away, or in the pause, isn't shuffled over" {
  tab = open_tab("/")
  first = waltz_in(tab)
  tab.click("Shuffle now")
  second = waltz_in(tab)
  start_playing(tab)
  (time, previous) = each((16.5s, first), (17.5s, second))
  wait(time)
  tab.press("b")
  wait(17s)
  expect bars_heard() == bars_named(second + previous)
}

test "going back leaves a resting book at rest, and B with nowhere to go doesn't break off" {
  tab = open_tab("/")
  first = waltz_in(tab)
  tab.click("Shuffle now")
  tab.press("b")
  wait(5s)
  expect bars_heard().is_empty() and Band.rustle.calls.size == 1
  start_playing(tab)
  wait(2.5s)
  tab.press("b")
  wait(13s)
  expect bars_heard() == bars_named(first)
  expect hushes() == [0, 0]  // These are Shuffle now's and Perform's, so neither B made one.
}

test "a performance cuts off a tried bar, however the editor was closed, and opens at once" {
  tab = open_tab("/")
  tab.type("Tempo", "90")
  press_all(tab, ["Rewrite Banshee", "Hear it"])
  way_out = each("escape", "Cancel", "Keep this page")
  if way_out == "escape" { tab.press(way_out) } else { tab.click(way_out) }
  wait(500ms)
  if each(true, false) { tab.click("Perform") } else { tab.press("p") }
  expect bars_heard() == bars_named(["Banshee", waltz_in(tab)[0]]) and lit_bars(tab) == ["1"]
  expect hushes().has(1)  // One came between the tried bar and the opening.
}
