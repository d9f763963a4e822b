// The shape that the composer asks of the whole waltz.
import json { Json }
import ../music/chords { Chord }
import ../orders/puzzle { Reprise }
import ./manuscript { Position, bars_in_waltz }

pub data Form is Json {
  reprise: Reprise? = none,
  // For each position in the waltz, the chord that's asked of it.
  chords: List<Chord?> = List.filled(bars_in_waltz, none),
}
  where chords.size == bars_in_waltz
    and (if reprise is some(again) { again.start <= bars_in_waltz - again.length } else { true })

// Four bars back at bar 9, with E7 at bars 8 and 15.
pub const classic = Form { reprise: Reprise { length: 4, start: 8 } }
  .with_chord(7, :e_seventh)
  .with_chord(14, :e_seventh)

// The first position that has the same page as this one, in any waltz of this form.
pub fn Form.source_of(self, at: Int) -> Int { @reprise?.source_of(at) else at }

// Asks for a chord at a position, or with none, lets it have any.
pub fn Form.with_chord(self, at: Position, chord: Chord?) -> Form {
  claim result.reprise == @reprise and result.chords[at] == chord
  claim every other in 0..16 { other == at or result.chords[other] == @chords[other] }

  var chords = @chords
  chords[at] = chord
  Form { ..self, chords }
}
