import test_tabs { css, open_tab, wait }
import ./book/samples { triangle }
import ./music/bars { written }
import ./visits { Silence, bars_heard, count_in, open_with, pages_in, press_all, waltz_in }

with test_tabs, Band = Silence {}

test "a newcomer finds a waltz of sixteen bars, from an opening to an ending" {
  tab = open_tab("/")
  names = waltz_in(tab)
  expect names.size == 16
  expect names[0] is "Candle" | "Moth" | "Key"
  expect names[15] is "Ember" | "Hush"
}

test "the example in README.md runs as shown" {
  tab = open_tab("/")
  expect pages_in(tab).size == 22 and count_in(tab) == "14,619,984,946,324"
  press_all(tab, ["Write a page", "C5 on beat 2", "E5 on beat 3", "Opening"])
  expect tab.is_visible("Waltzes if you keep it: 53,650,695,558,407")
  press_all(tab, ["Keep this page", "Choose the page for bar 1", "Bramble (Am)"])
  expect count_in(tab) == "11,403,950,660,029"
  tab.click("Perform")
  wait(21s)
  bramble = written(:a_minor, "A.c.e.")
  expect bars_heard()[0] == bramble and bars_heard()[16] == bramble
  expect tab.is_visible("The last shuffle changed 5 pages.")
}

test "the page and its editor fit a phone, even with a very long count" {
  tab = open_tab("/")
  tab.resize(360, 740)
  tab.click("Wild")
  tab.type("Widest leap", "21")
  expect not tab.overflows_horizontally(css("html"))
  for box in tab.bounding_boxes(css("#count, #rules, .page, .dial")) {
    expect box.x >= 0.0 and box.x + box.width <= 360.0
  }

  tab.click("Write a page")
  expect not tab.overflows_horizontally(css(".editor"))
}

test "clicking about at random breaks nothing" {
  set_time_limit(120s)
  open_with(triangle()).run_random_steps(150)
}
