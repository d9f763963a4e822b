// What the form and the bookmarks leave possible.
import ../music/chords { Chord }
import ../orders/places { places_in }
import ./form { Form }
import ./lacks { is_in_a_waltz }
import ./manuscript { Manuscript, Position }

pub spec fn has_any_waltz(manuscript: Manuscript) -> Bool {
  any order: List<Int> { manuscript.is_waltz(order) }
}

// By position and then by page, whether some waltz has that page there.
pub fn places_by_bar(manuscript: Manuscript) -> List<List<Bool>> {
  claim result.size == 16 and every row in result { row.size == manuscript.pages.size }
  claim every at in 0..16 {
    every page in 0..manuscript.pages.size {
      result[at][page] == any order: List<Int> { manuscript.is_waltz(order) and order[at] == page }
    }
  }

  places_in(manuscript.puzzle())
}

// The chords that could be asked of a position, in place of any that is, and still leave a waltz.
pub fn chords_for(manuscript: Manuscript, at: Position) -> List<Chord> {
  claim every chord: Chord {
    result.has(chord) == has_any_waltz(manuscript.with_chord(at, chord))
  }

  free = manuscript.with_chord(at, none)
  places = places_by_bar(free)
  var chords = List<Chord>()
  for index, page in manuscript.pages {
    invariant every chord: Chord {
      chords.has(chord) == any done in 0..index {
        places[at][done] and manuscript.pages[done].bar.chord == chord
      }
    }

    if places[at][index] and not chords.has(page.bar.chord) { chords.push(page.bar.chord) }
  }

  prove every chord: Chord {
    chords.has(chord) == has_any_waltz(manuscript.with_chord(at, chord))
  } by {
    prove every order: List<Int> {
      manuscript.with_chord(at, chord).is_waltz(order)
        == (free.is_waltz(order) and manuscript.pages[order[at]].bar.chord == chord)
    }

    prove every order: List<Int> {
      if free.is_waltz(order) { places[at][order[at]] }
    }
  }

  chords
}

pub type Blame = pages_and_rules | form | bookmarks

// What's at fault in a book that has no waltz.
pub fn blame_for(manuscript: Manuscript) -> Blame {
  claim (result == :pages_and_rules) == not has_any_waltz(manuscript.bare())
  claim (result == :form)
    == (has_any_waltz(manuscript.bare()) and not has_any_waltz(manuscript.without_bookmarks()))

  if not used_pages(manuscript.bare()).has(true) { return :pages_and_rules }
  if not used_pages(manuscript.without_bookmarks()).has(true) { return :form }
  :bookmarks
}

// For each page, whether it's the form that keeps it out of every waltz, bookmarks aside. A form
// that allows no waltz at all isn't held against any page.
pub fn misfits_in(manuscript: Manuscript) -> List<Bool> {
  spec free = manuscript.without_bookmarks()
  claim result.size == manuscript.pages.size
  claim every page in 0..result.size {
    result[page]
      == (has_any_waltz(free)
        and is_in_a_waltz(manuscript.bare(), page)
        and not is_in_a_waltz(free, page))
  }

  size = manuscript.pages.size
  if manuscript.form == Form {} { return List.filled(size, false) }
  in_form = used_pages(manuscript.without_bookmarks())
  if not in_form.has(true) { return List.filled(size, false) }
  usable = used_pages(manuscript.bare())
  List.filled_by(size, page => usable[page] and not in_form[page])
}

// For each page, whether some waltz has it.
fn used_pages(manuscript: Manuscript) -> List<Bool> {
  claim result.size == manuscript.pages.size
  claim every page in 0..result.size { result[page] == is_in_a_waltz(manuscript, page) }
  claim result.has(true) == has_any_waltz(manuscript)

  places = places_by_bar(manuscript)
  prove every order: List<Int> {
    if manuscript.is_waltz(order) { places[0][order[0]] and is_in_a_waltz(manuscript, order[0]) }
  }

  List.filled_by(manuscript.pages.size, page => places.any(row => row[page]))
}
