// The steps of Undo and Redo. Each is a whole book, so it brings back its own waltz.
import extra/undo
import ../book/book { Book }
import ./desk { Cause }

var steps = undo.History<Book>.new(max_steps: 200)

// Whether the last thing to change the book or its waltz was the leap's slider.
var is_sliding = false

pub live can_undo = @steps.can_undo()
pub live can_redo = @steps.can_redo()

// An edit is a step, but moves of the slider, one after another, are undone together.
pub fn begin_edit(before: Book, cause: Cause) {
  if cause == :edit or (cause == :slider and not @is_sliding) { @steps.record(before) }
}

pub fn note_change(before: Book, after: Book, cause: Cause) {
  // The steps go, or Undo would erase the other tab's work.
  if cause == :other_tab { @steps.clear() }

  // A shuffle that changes nothing doesn't come between two moves of the slider.
  if cause is :shuffle(_) and after.waltz == before.waltz { return }
  @is_sliding = cause == :slider
}

// Returns the book that Undo brings back, if there's one, and keeps the shown one for Redo.
pub fn step_back(take shown: Book) -> Book? {
  if @steps.undo(edit shown) { shown } else { none }
}

pub fn step_forward(take shown: Book) -> Book? {
  if @steps.redo(edit shown) { shown } else { none }
}
