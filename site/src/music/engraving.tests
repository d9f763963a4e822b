import ./bars { written }

test "the heads fill the bar, and each has a length that can be written" (bar: Bar) {
  heads = engrave(bar)
  expect heads[0].start + heads.sum(head => head.length) == 6
  expect heads.all(head => head.length != 5)
  expect heads.filter(head => not head.is_tied).map(head => head.start)
    == bar.notes().map(note => note.start)
}

test "two eighths are beamed only if they share a beat" {
  expect engrave(written(:a_minor, "e..dcB")).map(head => head.tail)
    == [:plain, :flag, :beam(149, 67), :plain]
}

test "a sharp is written once for each line or space" {
  expect engrave(written(:e_seventh, "GBGg..")).map(head => head.accidental) == [1, 0, 0, 1]
}
