// Turns a bar into the notes that are played: its melody, over the oom-pah-pah of its chord.
import ./bars { Bar, eighths_in_bar, pitch }
import ./chords { Tone }

pub type Voice = melody | bass | chord

// The pitch is a MIDI note number, and the start and the length are in eighths.
pub data Stroke { voice: Voice, pitch: Int, start: Int, length: Int }

const lowest_bass = 40
const lowest_of_chord = 52

// In a waltz's last bar the accompaniment stops dancing, and holds its chord.
pub fn arrange(bar: Bar, is_last: Bool) -> List<Stroke> {
  var strokes = bar.notes().map(note => {
    Stroke {
      voice: :melody,
      pitch: pitch(bar.chord, note.step),
      start: note.start,
      length: note.length,
    }
  })

  (bass_length, chord_length) = if is_last { (eighths_in_bar, eighths_in_bar) } else { (2, 1) }
  root = at_or_above(lowest_bass, bar.chord.root)
  strokes.push(Stroke { voice: :bass, pitch: root, start: 0, length: bass_length })

  starts: List<Int> = if is_last { [0] } else { [2, 4] }
  for start in starts {
    for tone in bar.chord.tones() {
      key = at_or_above(lowest_of_chord, tone)
      strokes.push(Stroke { voice: :chord, pitch: key, start, length: chord_length })
    }
  }

  strokes
}

// Keeping every chord within one octave makes its notes move by small steps to the next.
fn at_or_above(lowest: Int, tone: Tone) -> Int { lowest + (tone - lowest).floor_mod(12) }
