// What the form and the bookmarks leave possible.
import ../music/chords { Chord }
import ../orders/places { places_in }
import ./manuscript { Manuscript, Position }

pub spec fn has_waltz(manuscript: Manuscript) -> Bool {
  any order: List<Int> { manuscript.is_waltz(order) }
}

// The chords that could be asked of a position, in place of any that is, and still leave a waltz.
pub fn chords_for(manuscript: Manuscript, at: Position) -> List<Chord> {
  claim every chord: Chord {
    result.has(chord) == has_waltz(manuscript.with_chord(at, chord))
  }

  places = places_in(manuscript.with_chord(at, none).puzzle())
  var chords = List<Chord>()
  for index, page in manuscript.pages {
    if places[at][index] and not chords.has(page.bar.chord) { chords.push(page.bar.chord) }
  }

  chords
}
