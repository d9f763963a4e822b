// The chords that a bar can stand on. The whole book is in A minor.
import json { Json }

// Semitones above C, in any octave.
pub type Tone = Int where 0 <= it < 12

pub table Chord | symbol: Str | root: Tone | third: Tone | fifth: Tone | seventh: Tone? {
  a_minor       | "Am"        | 9          | 0           | 4           | none
  d_minor       | "Dm"        | 2          | 5           | 9           | none
  e_seventh     | "E7"        | 4          | 8           | 11          | 2
  f_major       | "F"         | 5          | 9           | 0           | none
  g_major       | "G"         | 7          | 11          | 2           | none
  c_major       | "C"         | 0          | 4           | 7           | none
  b_diminished  | "B°"        | 11         | 2           | 5           | none
  a_seventh     | "A7"        | 9          | 1           | 4           | 7
  b_seventh     | "B7"        | 11         | 3           | 6           | 9
  b_flat        | "B♭"        | 10         | 2           | 5           | none
}

pub Chord is Json

pub spec fn Chord.has_tone(self, tone: Int) -> Bool {
  tone == @root
    or tone == @third
    or tone == @fifth
    or (@seventh is some(seventh) and tone == seventh)
}

pub fn Chord.tones(self) -> List<Tone> {
  var tones: List<Tone> = [@root, @third, @fifth]
  if @seventh is some(seventh) { tones.push(seventh) }
  tones
}

// Whether a pitch, as a MIDI note number, is one of the chord's own notes.
pub fn Chord.has_pitch(self, pitch: Int) -> Bool {
  @tones().any(tone => tone == pitch.floor_mod(12))
}
