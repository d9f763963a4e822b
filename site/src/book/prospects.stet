// What the form and the bookmarks leave possible.
import ../music/chords { Chord }
import ../orders/places { places_in }
import ./form { Form }
import ./lacks { is_in_a_waltz }
import ./manuscript { Manuscript, Position }

pub spec fn has_waltz(manuscript: Manuscript) -> Bool {
  any order: List<Int> { manuscript.is_waltz(order) }
}

// The chords that could be asked of a position, in place of any that is, and still leave a waltz.
pub fn chords_for(manuscript: Manuscript, at: Position) -> List<Chord> {
  claim every chord: Chord {
    result.has(chord) == has_waltz(manuscript.with_chord(at, chord))
  }

  places = places_in(manuscript.with_chord(at, none).puzzle())
  var chords = List<Chord>()
  for index, page in manuscript.pages {
    if places[at][index] and not chords.has(page.bar.chord) { chords.push(page.bar.chord) }
  }

  chords
}

pub type Blame = pages_and_rules | form | bookmarks

// What's at fault in a book that has no waltz.
pub fn blame_for(manuscript: Manuscript) -> Blame {
  claim (result == :pages_and_rules) == not has_waltz(manuscript.bare())
  claim (result == :form)
    == (has_waltz(manuscript.bare()) and not has_waltz(manuscript.without_bookmarks()))

  if not used_pages(manuscript.bare()).has(true) { return :pages_and_rules }
  if not used_pages(manuscript.without_bookmarks()).has(true) { return :form }
  :bookmarks
}

// For each page, whether it's the form that keeps it out of every waltz, bookmarks aside. A form
// that allows no waltz at all isn't held against any page.
pub fn misfits_in(manuscript: Manuscript) -> List<Bool> {
  spec free = manuscript.without_bookmarks()
  claim result.size == manuscript.pages.size
  claim every page in 0..result.size {
    result[page]
      == (has_waltz(free)
        and is_in_a_waltz(manuscript.bare(), page)
        and not is_in_a_waltz(free, page))
  }

  size = manuscript.pages.size
  if manuscript.form == Form {} { return List.filled(size, false) }
  in_form = used_pages(manuscript.without_bookmarks())
  if not in_form.has(true) { return List.filled(size, false) }
  usable = used_pages(manuscript.bare())
  List.filled_by(size, page => usable[page] and not in_form[page])
}

// For each page, whether some waltz has it.
fn used_pages(manuscript: Manuscript) -> List<Bool> {
  claim result.size == manuscript.pages.size
  claim every page in 0..result.size { result[page] == is_in_a_waltz(manuscript, page) }
  claim result.has(true) == has_waltz(manuscript)

  places = places_in(manuscript.puzzle())
  List.filled_by(manuscript.pages.size, page => places.any(row => row[page]))
}
