import test_tabs { css, open_tab }

with test_tabs

test "a newcomer finds a waltz of sixteen bars, from an opening to an ending" {
  tab = open_tab("/")
  names = tab.texts(css("#waltz .name"))
  expect names.size == 16
  expect names[0] is "Candle" | "Moth" | "Key"
  expect names[15] is "Ember" | "Hush"
}
