// Which bar may follow which, going by their chords and their edge notes.
import json { Json }
import ./bars { Bar, pitch }
import ./chords { Chord }

// The distance in semitones from the lowest note that can be written to the highest.
pub const widest_leap = 21

pub type Leap = Int where 0 <= it <= widest_leap

pub table Harmony | title: Str | summary: Str {
  courtly         | "Courtly"  | "Chords move as a harmony teacher would have them."
  kindred         | "Kindred"  | "Each chord shares a note with the next."
  spiral          | "Spiral"   | "A chord stays, or its root falls by a fifth."
  wild            | "Wild"     | "Any chord may follow any other."
}

pub Harmony is Json

pub data Rules is Json { leap: Leap = 4, harmony: Harmony = :courtly, may_repeat: Bool = false }

// Home can go anywhere. Other chords head for the dominant, and a seventh resolves.
table is_courtly(from: Chord, to: Chord) -> Bool {
  :a_minor      | _                    => true
  :d_minor      | :a_minor or :e_seventh or :g_major or :b_diminished or :b_flat => true
  :e_seventh    | :a_minor or :f_major => true
  :f_major      | :d_minor or :e_seventh or :g_major or :b_diminished or :b_flat => true
  :g_major      | :c_major             => true
  :c_major      | :a_minor or :d_minor or :e_seventh or :f_major or :a_seventh => true
  :b_diminished | :e_seventh           => true
  :a_seventh    | :d_minor             => true
  :b_seventh    | :e_seventh           => true
  :b_flat       | :e_seventh           => true
  _             | _                    => false
}

// The key's own circle of fifths has one that's diminished, from F down to B.
fn falls_a_fifth(from: Chord, to: Chord) -> Bool {
  (from.root + 5) % 12 == to.root or (from, to) == (:f_major, :b_diminished)
}

pub fn Harmony.allows(self, from: Chord, to: Chord) -> Bool {
  claim if from == to or self == :wild { result }
  claim if self == :kindred {
    result == any tone in 0..12 { from.has_tone(tone) and to.has_tone(tone) }
  }

  spec fall = (from.root - to.root).floor_mod(12)
  claim if self == :spiral and from != to {
    result == (fall == 7 or (from == :f_major and to == :b_diminished))
  }

  // A seventh falls by a fifth, or makes the deceptive cadence.
  claim if self == :courtly and from != to and from.seventh is not none and result {
    fall == 7 or (from == :e_seventh and to == :f_major)
  }

  match self {
    :courtly => from == to or is_courtly(from, to)
    :kindred => from.tones().any(tone => to.tones().has(tone))
    :spiral => from == to or falls_a_fifth(from, to)
    :wild => true
  }
}

// The semitones that the melody rises across the bar line. It's negative for a fall.
pub fn leap_between(from: Bar, to: Bar) -> Int { to.first_pitch() - from.last_pitch() }

pub fn Rules.can_join(self, from: Bar, to: Bar) -> Bool {
  spec last = pitch(from.chord, from.last_step())
  spec first = pitch(to.chord, to.first_step())
  claim result == (@harmony.allows(from.chord, to.chord) and last - @leap <= first <= last + @leap)

  leap_between(from, to).abs() <= @leap and @harmony.allows(from.chord, to.chord)
}
