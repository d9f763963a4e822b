import codec
import ./bars { written }

test "a closing bar is written byte for byte" {
  expected = [
    "4d546864 00000006 0000 0001 0018 4d54726b 0000004c",
    "00ff580403021808 00ff510307a120 00c008 00c120 00c22d",
    "0090455a 00912d5a 0092393c 00923c3c 0092343c",
    "1880455a 0090455a",
    "3080455a 00812d5a 0082393c 00823c3c 0082343c 00ff2f00",
  ]
  expect codec.hex(midi_file([written(:a_minor, "A.A...")], 120))
    == expected.join("").replace(" ", "")
}

test "the events of any bars last just as long as the bars" (waltz: List<Bar>) {
  track = track_of(waltz, 160)
  var ticks = 0
  for event in track[24..].chunks(4) {
    expect event[0] < 128
    ticks += event[0]
  }

  expect ticks == 72 * waltz.size
}
