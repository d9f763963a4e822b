// Every way for the composer to change the manuscript.
import widgets/dialog
import widgets/toasts
import ../book/book { Book }
import ../book/form { Form }
import ../book/manuscript { Manuscript, Position }
import ../book/starter { starter }
import ../music/chords { Chord }
import ../music/joins { Leap, Rules }
import ../orders/puzzle { Reprise }
import ./desk { Cause, new_seed }
import ./history
import ./saving

pub fn toggle_bookmark(at: Position) {
  page = if desk.manuscript.bookmarks[at] is none { desk.open_book.positions()[at] } else { none }
  set_manuscript(desk.manuscript.with_bookmark(at, page))
}

pub fn set_leap(leap: Leap) {
  set_rules(Rules { ..desk.manuscript.rules, leap }, cause: :slider)
}

pub fn set_rules(rules: Rules, cause: Cause = :edit) {
  set_manuscript(Manuscript { ..desk.manuscript, rules }, cause: cause)
}

pub fn set_form(form: Form) { set_manuscript(Manuscript { ..desk.manuscript, form }) }

pub fn set_reprise(reprise: Reprise?) { set_form(Form { ..desk.manuscript.form, reprise }) }

pub fn set_chord(at: Position, chord: Chord?) {
  set_manuscript(desk.manuscript.with_chord(at, chord))
}

// This keeps as much of the waltz as it can, where the edits below each bring their own.
pub fn set_manuscript(revision: Manuscript, cause: Cause = :edit) -> ignorable Bool {
  save_and_show(desk.open_book.revised(revision, new_seed()), cause)
}

pub fn undo() {
  if history.step_back(desk.open_book) is some(book) { save_and_show(book, :undo_or_redo) }
}

pub fn redo() {
  if history.step_forward(desk.open_book) is some(book) { save_and_show(book, :undo_or_redo) }
}

// Puts another book on the desk, but asks first if that would replace any of the composer's work.
pub fn offer(other: Book, question: Str) {
  is_spare = desk.manuscript.is_like(starter) or desk.manuscript.is_like(Manuscript {})
  detail = "This replaces your pages, rules, form and bookmarks. Undo brings them back, but "
    + "only until you leave, reload or edit the book in another tab."
  if is_spare
      or desk.manuscript.is_like(other.manuscript)
      or await dialog.confirm(question, detail: detail, accept: "Replace my book") {
    save_and_show(other.with_edition(edition_for(other.manuscript)), :edit)
  }
}

// A book that comes in gets a new edition, so that no tab takes its pages for rewrites. It's drawn
// at random, since Undo and other tabs would make a counter repeat itself.
fn edition_for(incoming: Manuscript) -> Int {
  // If it has the very same pages, no page could be mistaken, and opening it may change nothing.
  if incoming.pages == desk.manuscript.pages { return desk.manuscript.edition }
  Random.below(1 << 31)
}

// Returns false, and leaves the edit unmade, if another tab turns out to have changed the book.
fn save_and_show(take edited: Book, cause: Cause) -> ignorable Bool {
  // A button that changes nothing makes no step to undo, and leaves those to redo.
  if cause == :edit and edited == desk.open_book { return true }

  // This comes first, since saving may bring news of another tab, which clears every step.
  history.begin_edit(desk.open_book, cause)
  if not saving.save(edited.manuscript) {
    desk.follow_other_tab()
    toasts.show("Another tab had changed the book, so nothing was done. Try again.", kind: :warning)
    return false
  }

  desk.show(edited, cause)
  true
}
