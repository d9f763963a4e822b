import test_tabs { css, open_blank_tab, open_tab }
import ../book/samples { triangle }
import ../sound/band { Band }
import ../visits { Silence, count_in, open_with, waltz_in }

with test_tabs, Band = Silence {}

test "the count is shown in full" { expect count_in(open_with(triangle())) == "10,923" }

test "the dial follows a pointer only while it's held" {
  tab = open_tab("/")
  knob = css(".dial svg")
  tab.point_at(knob, 0.0, -50.0)
  tab.pointer_down()
  expect tab.value("Nervousness") == "8"
  tab.point_at(knob, 60.0, 0.0)
  tab.pointer_up()
  tab.point_at(knob, -60.0, 0.0)
  expect tab.value("Nervousness") == "14"
}

test "Previous waltz is beside Shuffle now on any screen, and can be tapped" {
  tab = open_blank_tab()
  tab.add_touch_screen()
  tab.visit("/")
  first = waltz_in(tab)
  for width in [320, 360, 861, 1280] {
    tab.resize(width, 740)
    (left, right) = (tab.bounding_box("Previous waltz"), tab.bounding_box("Shuffle now"))
    expect left.y == right.y and 0.0 < right.x - left.x - left.width < 10.0
    expect right.x + right.width <= F64(width) and min(left.width, left.height) >= 44.0
    expect not tab.overflows_horizontally("Previous waltz")
    tab.tap("Shuffle now")
    tab.tap("Previous waltz")
    expect waltz_in(tab) == first
  }

  // The button has just been disabled under the focus, and the keys are still heard.
  tab.press("s")
  expect waltz_in(tab) != first
}
