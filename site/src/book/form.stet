// The shape that the composer asks of the whole waltz.
import json { Json }
import ../music/chords { Chord }
import ./manuscript { Position, bars_in_waltz }

pub data Form is Json {
  // For each position in the waltz, the chord that's asked of it.
  chords: List<Chord?> = List.filled(bars_in_waltz, none),
} where chords.size == bars_in_waltz

// Asks for a chord at a position, or with none, lets it have any.
pub fn Form.with_chord(self, at: Position, chord: Chord?) -> Form {
  claim result.chords[at] == chord
  claim every other in 0..16 { other == at or result.chords[other] == @chords[other] }

  var chords = @chords
  chords[at] = chord
  Form { ..self, chords }
}
