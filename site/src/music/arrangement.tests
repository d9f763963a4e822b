import ./bars { written }

fn starts_and_pitches(strokes: [Stroke], voice: Voice) -> List<(Int, Int)> {
  strokes.filter(stroke => stroke.voice == voice).map(stroke => (stroke.start, stroke.pitch))
}

test "a bar has its root on the first beat, and its chord on the others" {
  strokes = arrange(written(:a_minor, "E..Ac."), false)
  expect starts_and_pitches(strokes, :melody) == [(0, 64), (3, 69), (4, 72)]
  expect starts_and_pitches(strokes, :bass) == [(0, 45)]
  expect starts_and_pitches(strokes, :chord)
    == [(2, 57), (2, 60), (2, 52), (4, 57), (4, 60), (4, 52)]
}

test "the melody that's played has the edge notes that the rules judged" (bar: Bar, is_last: Bool) {
  strokes = arrange(bar, is_last)
  melody = strokes.filter(stroke => stroke.voice == :melody)
  expect melody[0].pitch == bar.first_pitch() and melody[melody.size - 1].pitch == bar.last_pitch()
  expect strokes.all(stroke => stroke.start + stroke.length <= 6)
}
