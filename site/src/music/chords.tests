const tone_names = ["C", "C♯", "D", "D♯", "E", "F", "F♯", "G", "G♯", "A", "B♭", "B"]

fn spelling(chord: Chord) -> Text {
  "{chord.symbol}: {chord.tones().map(tone => tone_names[tone]).join(" ")}"
}

test spelling {
  :a_minor      => "Am: A C E"
  :d_minor      => "Dm: D F A"
  :e_seventh    => "E7: E G♯ B D"
  :f_major      => "F: F A C"
  :g_major      => "G: G B D"
  :c_major      => "C: C E G"
  :b_diminished => "B°: B D F"
  :a_seventh    => "A7: A C♯ E G"
  :b_seventh    => "B7: B D♯ F♯ A"
  :b_flat       => "B♭: B♭ D F"
}
