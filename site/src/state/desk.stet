// The book that's on the desk, and every way to change it.
import widgets/dialog
import widgets/toasts
import ../book/book { Book }
import ../book/form { Form }
import ../book/lacks { lacks_of }
import ../book/manuscript { Manuscript, Position }
import ../book/prospects { misfits_in }
import ../book/starter { starter }
import ../music/chords { Chord }
import ../music/joins { Leap, Rules }
import ../orders/puzzle { Reprise }
import ./history
import ./saving
import ./shuffles

// Why the book on the desk gives way to another.
pub type Cause =
  | shuffle(wanted: Int)
  | going_back
  | edit          // Any edit in this tab but the next two, including opening another book.
  | slider        // A move of the leap's slider.
  | undo_or_redo
  | other_tab     // Another tab has saved the manuscript.

pub var open_book = saving.book_to_open()

pub live manuscript = @open_book.manuscript
pub live waltz = @open_book.pages_in_order()
pub live count = @manuscript.count_waltzes()
pub live unmarked = @manuscript.without_bookmarks()
pub live unmarked_count = @unmarked.count_waltzes()
live bare = @manuscript.bare()
pub live lacks = lacks_of(@bare)
pub live misfits = misfits_in(@unmarked)

// Every change comes through here, and what else it does goes by its cause. It doesn't save the
// manuscript, so an edit has to do that first.
pub fn show(take book: Book, cause: Cause) {
  history.note_change(@open_book, book, cause)
  shuffles.note_change(@open_book, book, cause)
  @open_book = book

  // The other tab has saved its own order, and that's the one for a new tab to open at.
  if cause != :other_tab { saving.save_order(@open_book) }
}

pub fn follow_other_tab() { show(@open_book.revised(saving.manuscript, new_seed()), :other_tab) }

pub fn toggle_bookmark(at: Position) {
  page = if @manuscript.bookmarks[at] is none { @open_book.positions()[at] } else { none }
  revise(@manuscript.with_bookmark(at, page))
}

pub fn set_leap(leap: Leap) {
  revise(Manuscript { ..@manuscript, rules: Rules { ..@manuscript.rules, leap } }, cause: :slider)
}

pub fn set_rules(rules: Rules) { revise(Manuscript { ..@manuscript, rules }) }

pub fn set_form(form: Form) { revise(Manuscript { ..@manuscript, form }) }

pub fn set_reprise(reprise: Reprise?) { set_form(Form { ..@manuscript.form, reprise }) }

pub fn set_chord(at: Position, chord: Chord?) { revise(@manuscript.with_chord(at, chord)) }

// Returns false, and leaves the edit unmade, if another tab turns out to have changed the book.
pub fn revise(revision: Manuscript, cause: Cause = :edit) -> ignorable Bool {
  save_and_show(@open_book.revised(revision, new_seed()), cause)
}

// Puts another book on the desk, but asks first if that would replace any of the composer's work.
pub fn offer(other: Book, question: Str) {
  is_spare = @manuscript.is_like(starter) or @manuscript.is_like(Manuscript {})
  detail = "This replaces your pages, rules, form and bookmarks. Undo brings them back, but "
    + "only until you leave, reload or edit the book in another tab."
  if is_spare
      or @manuscript.is_like(other.manuscript)
      or await dialog.confirm(question, detail: detail, accept: "Replace my book") {
    // If it has the very same pages, no page could be mistaken, and opening it may change nothing.
    has_same_pages = other.manuscript.pages == @manuscript.pages
    edition = if has_same_pages { @manuscript.edition } else { new_seed() }
    save_and_show(other.revised(Manuscript { ..other.manuscript, edition }, new_seed()), :edit)
  }
}

pub fn undo_edit() {
  if history.step_back(@open_book) is some(book) { save_and_show(book, :undo_or_redo) }
}

pub fn redo_edit() {
  if history.step_forward(@open_book) is some(book) { save_and_show(book, :undo_or_redo) }
}

fn save_and_show(take edited: Book, cause: Cause) -> ignorable Bool {
  // A button that changes nothing makes no step to undo, and leaves those to redo.
  if cause == :edit and edited == @open_book { return true }

  // This comes first, since saving may bring news of another tab, which clears every step.
  history.begin_edit(@open_book, cause)
  if not saving.save(edited.manuscript) {
    follow_other_tab()
    toasts.show("Another tab had changed the book, so nothing was done. Try again.", kind: :warning)
    return false
  }

  show(edited, cause)
  true
}

pub fn new_seed() -> Int { Random.below(1 << 31) }
