// The book that's on the desk, and what follows from it. edits.stet and shuffles.stet change it.
import ../book/book { Book }
import ../book/lacks { lacks_of }
import ../book/prospects { misfits_in }
import ./history
import ./saving
import ./shuffles

// Why the book on the desk gives way to another.
pub type Cause =
  | shuffle(wanted: Int)
  | going_back
  | edit    // Any edit in this tab but the next two, including opening another book.
  | slider  // A move of the leap's slider.
  | undo_or_redo
  | other_tab  // Another tab has saved the manuscript.

pub var open_book = saving.book_to_open()

pub live manuscript = @open_book.manuscript
pub live waltz = @open_book.pages_in_order()
pub live count = @manuscript.count_waltzes()

// lacks_of and misfits_in strip any book themselves. They're given these so that their slow work
// is only done again when what's left has changed, and not at every bookmark.
pub live unmarked = @manuscript.without_bookmarks()
live bare = @manuscript.bare()

pub live unmarked_count = @unmarked.count_waltzes()
pub live lacks = lacks_of(@bare)
pub live misfits = misfits_in(@unmarked)

// Every change comes through here, and what else it does goes by its cause. It doesn't save the
// manuscript, so an edit has to do that first.
pub fn show(take book: Book, cause: Cause) {
  history.note_change(@open_book, book, cause)
  shuffles.note_change(@open_book, book, cause)
  @open_book = book

  // The other tab has saved its own order, and that's the one for a new tab to open at.
  if cause != :other_tab { saving.save_order(@open_book) }
}

pub fn follow_other_tab() {
  show(@open_book.revised(saving.manuscript, new_seed()), :other_tab)
}

pub fn new_seed() -> Int { Random.below(1 << 31) }
