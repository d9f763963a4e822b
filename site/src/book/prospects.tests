import ./samples { back_at, starter_in }

test "a chord is possible just when asking for it leaves a count above 0" {
  form = each(Form {}, back_at(4, 9).with_chord(1, :d_minor), back_at(8, 9))
  manuscript = starter_in(form).with_bookmark(2, 8)
  for at in [0, 1, 2, 7, 9, 14] {
    possible = chords_for(manuscript, at)
    for chord in Chord.all {
      expect possible.has(chord) == not manuscript.with_chord(at, chord).count_waltzes().is_zero()
    }
  }
}
