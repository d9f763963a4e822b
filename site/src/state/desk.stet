// The book that's on the desk, and every way to change it.
import extra/undo
import widgets/dialog
import widgets/toasts
import ../book/book { Book }
import ../book/form { Form }
import ../book/lacks { lacks_of }
import ../book/manuscript { Manuscript, Position, all_positions }
import ../book/memory { Memory }
import ../book/prospects { misfits_in }
import ../book/starter { starter }
import ../music/chords { Chord }
import ../music/joins { Leap, Rules }
import ../orders/puzzle { Reprise }
import ./saving
import ./settings

pub data Shuffle { wanted: Int, changed: List<Int> }

pub var open_book = saving.book_to_open()

// This is forgotten if the waltz changes in any other way.
pub var last_shuffle: Shuffle? = none
pub var shuffles = 0
var memory = Memory()

pub var history = undo.History<Book>.new(max_steps: 200)

// Whether the last thing to change the book or its waltz was the leap's slider.
var is_sliding = false

pub live manuscript = @open_book.manuscript
pub live waltz = @open_book.pages_in_order()
pub live can_go_back = @memory.can_go_back(@open_book)
pub live count = @manuscript.count_waltzes()
pub live unmarked = @manuscript.without_bookmarks()
pub live unmarked_count = @unmarked.count_waltzes()
live bare = @manuscript.bare()
pub live lacks = lacks_of(@bare)
pub live misfits = misfits_in(@unmarked)

pub fn shuffle() {
  if @waltz.is_empty() { return }
  replaced = copy @open_book
  wanted = settings.chosen.nervousness
  @open_book.shuffle(wanted, new_seed())
  @memory.note_shuffle(replaced, @open_book)
  (before, after) = (replaced.positions(), @open_book.positions())
  @last_shuffle = Shuffle { wanted, changed: all_positions.filter(at => after[at] != before[at]) }
  @shuffles += 1
  if after != before { @is_sliding = false }
  saving.save_order(@open_book)
}

// This isn't an edit, so it leaves the saved manuscript and the history alone.
pub fn go_back() -> Bool {
  if not @memory.go_back(edit @open_book) { return false }
  @last_shuffle = none
  @is_sliding = false
  saving.save_order(@open_book)
  true
}

pub fn toggle_bookmark(at: Position) {
  page = if @manuscript.bookmarks[at] is none { @open_book.positions()[at] } else { none }
  revise(@manuscript.with_bookmark(at, page))
}

// Moves of the leap's slider, one after another, are undone together.
pub fn set_leap(leap: Leap) {
  if not @is_sliding { @history.record(@open_book) }
  revision = Manuscript { ..@manuscript, rules: Rules { ..@manuscript.rules, leap } }
  @is_sliding = adopt(@open_book.revised(revision, new_seed()))
}

pub fn set_rules(rules: Rules) { revise(Manuscript { ..@manuscript, rules }) }

pub fn set_form(form: Form) { revise(Manuscript { ..@manuscript, form }) }

pub fn set_reprise(reprise: Reprise?) { set_form(Form { ..@manuscript.form, reprise }) }

pub fn set_chord(at: Position, chord: Chord?) { revise(@manuscript.with_chord(at, chord)) }

// Returns false, and leaves the edit unmade, if another tab turns out to have changed the book.
pub fn revise(revision: Manuscript) -> ignorable Bool {
  make_edit(@open_book.revised(revision, new_seed()))
}

// Puts another book on the desk, but asks first if that would replace any of the composer's work.
pub fn offer(other: Book, question: Str) {
  is_spare = @manuscript.is_like(starter) or @manuscript.is_like(Manuscript {})
  detail = "This replaces your pages, rules, form and bookmarks. Undo brings them back, but "
    + "only until you leave, reload or edit the book in another tab."
  if is_spare
      or @manuscript.is_like(other.manuscript)
      or await dialog.confirm(question, detail: detail, accept: "Replace my book") {
    // If it has the very same pages, no page could be mistaken, and opening it may change nothing.
    has_same_pages = other.manuscript.pages == @manuscript.pages
    edition = if has_same_pages { @manuscript.edition } else { new_seed() }
    make_edit(other.revised(Manuscript { ..other.manuscript, edition }, new_seed()))
  }
}

pub fn undo_edit() {
  var restored = @open_book
  if @history.undo(edit restored) { adopt(restored) }
}

pub fn redo_edit() {
  var restored = @open_book
  if @history.redo(edit restored) { adopt(restored) }
}

fn make_edit(take edited: Book) -> ignorable Bool {
  if edited == @open_book { return true }
  @history.record(@open_book)
  adopt(edited)
}

fn adopt(take edited: Book) -> ignorable Bool {
  if not saving.save(edited.manuscript) {
    follow_other_tab()
    toasts.show("Another tab had changed the book, so nothing was done. Try again.", kind: :warning)
    return false
  }

  if edited.waltz != @open_book.waltz { @last_shuffle = none }
  lay_on_desk(edited)
  @is_sliding = false
  saving.save_order(@open_book)
  true
}

// The history goes, or Undo would erase the other tab's work.
pub fn follow_other_tab() {
  lay_on_desk(@open_book.revised(saving.manuscript, new_seed()))
  @last_shuffle = none
  @history.clear()
  @is_sliding = false
}

fn lay_on_desk(take edited: Book) {
  @memory.note_edit(@open_book.manuscript, edited.manuscript)
  @open_book = edited
}

pub fn new_seed() -> Int { Random.below(1 << 31) }
