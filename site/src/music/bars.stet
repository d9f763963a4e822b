// A bar of a waltz: one chord, under a melody of up to six notes.
import json { Json }
import ./chords { Chord }

pub const eighths_in_bar = 6
pub const top_step = 12

// A line or a space of the treble staff, from middle C up to the A above the staff.
pub type Step = Int where 0 <= it <= top_step
pub type Eighth = Int where 0 <= it < eighths_in_bar

// The note that starts on each eighth, if one does. A note rings until the next. There's always at
// least one, since a silent bar would have no edge notes, and would let any leap through.
pub type Melody = List<Step?> where it.size == eighths_in_bar and it.any(step => step is not none)

pub data Bar is Json { chord: Chord, melody: Melody }

// The start and the length are in eighths.
pub data Note { step: Step, start: Int, length: Int }

const letters = ["C", "D", "E", "F", "G", "A", "B"]
const white_keys: [u8; 13] = [60, 62, 64, 65, 67, 69, 71, 72, 74, 76, 77, 79, 81]

// A chord sharpens or flattens the notes that would clash with it, so nobody writes accidentals.
pub table bend(chord: Chord, step: Step) -> Int {
  :e_seventh | 4 or 11           => 1
  :a_seventh | 0 or 7            => 1
  :b_seventh | 1 or 3 or 8 or 10 => 1
  :b_flat    | 6                 => -1
  _          | _                 => 0
}

// The MIDI note number of a step under a chord. Middle C is 60, and a semitone is 1.
pub fn pitch(chord: Chord, step: Step) -> Int { Int(white_keys[step]) + bend(chord, step) }

// A name such as "G♯4".
pub fn note_name(chord: Chord, step: Step) -> Text {
  accidental = match bend(chord, step) {
    1 => "♯"
    -1 => "♭"
    else => ""
  }

  "{letters[step % 7]}{accidental}{4 + step / 7}"
}

pub fn Bar.first_step(self) -> Step {
  claim any at in 0..eighths_in_bar {
    @melody[at] == result and every before in 0..at { @melody[before] is none }
  }

  for step in @melody {
    if step is some(first) { return first }
  }

  panic("a melody has a note")
}

pub fn Bar.last_step(self) -> Step {
  claim any at in 0..eighths_in_bar {
    @melody[at] == result and every after in at + 1..eighths_in_bar { @melody[after] is none }
  }

  for step in reverse @melody {
    if step is some(last) { return last }
  }

  panic("a melody has a note")
}

pub fn Bar.first_pitch(self) -> Int { pitch(@chord, @first_step()) }
pub fn Bar.last_pitch(self) -> Int { pitch(@chord, @last_step()) }

pub fn Bar.notes(self) -> List<Note> {
  var notes = List<Note>()
  for start, written in @melody {
    if written is some(step) {
      notes.push(Note { step, start, length: 1 })
    } else if not notes.is_empty() {
      notes[notes.size - 1].length += 1
    }
  }

  notes
}

// The bar with this note written in, or rubbed out if it was there. It's none if that would leave
// the bar silent.
pub fn Bar.toggled(self, eighth: Eighth, step: Step) -> Bar? {
  var steps: List<Step?> = @melody
  steps[eighth] = if steps[eighth] == step { none } else { step }
  Bar { chord: @chord, melody: try Melody.of(steps) }
}

// Makes a bar from a tune in the source, such as "E.A.c.". Capitals are the octave from middle C,
// small letters are the one above, and a dot is an eighth on which no note starts.
pub fn written(chord: Chord, tune: Str) -> Bar {
  steps = tune.bytes.map(letter => Step.of(try "CDEFGABcdefga".find(letter)))
  Bar { chord, melody: Melody.of(steps) else panic("a tune has six eighths and a note") }
}
