// Shuffling and going back, with the last shuffle's report and the waltzes that are remembered.
import ../book/book { Book }
import ../book/manuscript { all_positions }
import ../book/memory { Memory }
import ./desk { Cause, new_seed }
import ./settings

pub data Report { wanted: Int, changed: List<Int> }

pub var report: Report? = none
pub var count = 0
var memory = Memory()

pub live can_go_back = @memory.can_go_back(desk.open_book)

pub fn shuffle() {
  if desk.waltz.is_empty() { return }
  wanted = settings.chosen.nervousness
  var shuffled = desk.open_book
  shuffled.shuffle(wanted, new_seed())
  desk.show(shuffled, :shuffle(wanted))
}

// Returns false if there's no waltz to go back to.
pub fn go_back() -> Bool {
  var turned = desk.open_book
  if not @memory.go_back(edit turned) { return false }
  desk.show(turned, :going_back)
  true
}

pub fn note_change(before: Book, after: Book, cause: Cause) {
  match cause {
    :shuffle(wanted) => {
      @memory.note_shuffle(before, after)
      (from, to) = (before.positions(), after.positions())
      @report = Report { wanted, changed: all_positions.filter(at => from[at] != to[at]) }
      @count += 1
    }
    :going_back => @report = none
    :edit | :slider | :undo_or_redo | :other_tab => {
      @memory.note_edit(before.manuscript, after.manuscript)

      // The report only outlasts this tab's own edits, and only while they leave its order alone.
      if cause == :other_tab or after.waltz != before.waltz { @report = none }
    }
  }
}
