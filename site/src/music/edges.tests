test "some neighbor fits any bar under any rules" (rules: Rules, bar: Bar, side: Side) {
  expect not fitting_edges(rules, bar, side).is_empty()
}
