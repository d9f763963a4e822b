test "a note rings until the next one, and a bar may begin with a rest" {
  expect written(:a_minor, ".E..cB").notes() == [
    Note { step: 2, start: 1, length: 3 },
    Note { step: 7, start: 4, length: 1 },
    Note { step: 6, start: 5, length: 1 },
  ]
}

test "the edge notes are the first and the last that sound" (bar: Bar) {
  notes = bar.notes()
  expect bar.first_step() == notes[0].step
  expect bar.last_step() == notes[notes.size - 1].step
  expect notes[0].start + notes.sum(note => note.length) == 6
}

test "a chord bends the notes that would clash with it" {
  expect (note_name(:a_minor, 4), pitch(:a_minor, 4)) == ("G4", 67)
  expect (note_name(:e_seventh, 11), pitch(:e_seventh, 11)) == ("G♯5", 80)
  expect (note_name(:b_flat, 6), pitch(:b_flat, 6)) == ("B♭4", 70)
}

fn scale_under(chord: Chord) -> Text {
  List.filled_by(13, step => note_name(chord, step)).join(" ")
}

test scale_under {
  :a_minor      => "C4 D4 E4 F4 G4 A4 B4 C5 D5 E5 F5 G5 A5"
  :d_minor      => "C4 D4 E4 F4 G4 A4 B4 C5 D5 E5 F5 G5 A5"
  :e_seventh    => "C4 D4 E4 F4 G♯4 A4 B4 C5 D5 E5 F5 G♯5 A5"
  :f_major      => "C4 D4 E4 F4 G4 A4 B4 C5 D5 E5 F5 G5 A5"
  :g_major      => "C4 D4 E4 F4 G4 A4 B4 C5 D5 E5 F5 G5 A5"
  :c_major      => "C4 D4 E4 F4 G4 A4 B4 C5 D5 E5 F5 G5 A5"
  :b_diminished => "C4 D4 E4 F4 G4 A4 B4 C5 D5 E5 F5 G5 A5"
  :a_seventh    => "C♯4 D4 E4 F4 G4 A4 B4 C♯5 D5 E5 F5 G5 A5"
  :b_seventh    => "C4 D♯4 E4 F♯4 G4 A4 B4 C5 D♯5 E5 F♯5 G5 A5"
  :b_flat       => "C4 D4 E4 F4 G4 A4 B♭4 C5 D5 E5 F5 G5 A5"
}

test "every note has the pitch that its name says" {
  for chord in Chord.all {
    for step in 0..=top_step {
      name = note_name(chord, step)
      natural = "C.D.EF.G.A.B".find(name[0]) else panic("a name begins with a letter")
      octave = Int(name[name.size - 1] - '0')
      expect pitch(chord, step) == 12 * (octave + 1) + natural + name.count("♯") - name.count("♭")
    }
  }
}

test "a note is only bent onto its chord, and all of a chord's notes can be written" (
  chord: Chord,
) {
  var pitches = List<Int>()
  for step in 0..=top_step {
    pitches.push(pitch(chord, step))
    expect bend(chord, step) == 0 or chord.has_pitch(pitch(chord, step))
  }

  for key in 60..=81 { expect pitches.has(key) or not chord.has_pitch(key) }
}

test "a note can be written, moved and rubbed out, unless it's the last" {
  bar = written(:a_minor, "A.....")
  expect bar.toggled(2, 7) == written(:a_minor, "A.c...")
  expect bar.toggled(0, 7) == written(:a_minor, "c.....")
  expect written(:a_minor, "A.c...").toggled(0, 5) == written(:a_minor, "..c...")
  expect bar.toggled(0, 5) is none
}
