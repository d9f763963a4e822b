import test_tabs { css, open_tab }
import ./book/samples { triangle }
import ./visits { Silence, open_with, waltz_in }

with test_tabs, Band = Silence {}

test "a newcomer finds a waltz of sixteen bars, from an opening to an ending" {
  tab = open_tab("/")
  names = waltz_in(tab)
  expect names.size == 16
  expect names[0] is "Candle" | "Moth" | "Key"
  expect names[15] is "Ember" | "Hush"
}

test "the page and its editor fit a phone, even with a very long count" {
  tab = open_tab("/")
  tab.resize(360, 740)
  tab.click("Wild")
  tab.type("Widest leap", "21")
  expect not tab.overflows_horizontally(css("html"))
  for box in tab.bounding_boxes(css("#count, #rules, .page, .dial")) {
    expect box.x >= 0.0 and box.x + box.width <= 360.0
  }

  tab.click("Write a page")
  expect not tab.overflows_horizontally(css(".editor"))
}

test "clicking about at random breaks nothing" {
  set_time_limit(120s)
  open_with(triangle()).run_random_steps(150)
}
