// The waltzes that shuffles have replaced, and the way back to them.
import ./book { Book }
import ./likenesses { Likeness, likeness_comes_back }
import ./manuscript { Manuscript, Page }
import ./names { are_well_named }

const most_remembered = 20

// The oldest comes first. Each is kept as its pages' likenesses, since an edit may renumber those
// or tear one out, and Undo may put it back.
pub type Memory { pub readonly waltzes: List<List<Likeness>> }
  claim @waltzes.size <= 20

pub fn Memory.new() -> Memory { Memory { waltzes: [] } }

pub fn Memory.note_shuffle(edit self, before: Book, after: Book) {
  spec earlier = old @waltzes
  claim if before.waltz == after.waltz {
    @waltzes == earlier
  } else {
    @waltzes == earlier[max(0, earlier.size - 19)..] + [likenesses_in(before)]
  }

  if before.waltz == after.waltz { return }
  if @waltzes.size == most_remembered { _ = @waltzes.remove(0) }
  @waltzes.push(likenesses_in(before))
}

fn likenesses_in(open_book: Book) -> List<Likeness> {
  open_book.pages_in_order().map(page => Likeness { page })
}

fn pages_of(waltz: [Likeness]) -> List<Page> { waltz.map(bar => bar.page) }

pub fn Memory.note_edit(edit self, before: Manuscript, after: Manuscript) {
  proved require are_well_named(before.pages) and are_well_named(after.pages)
  spec earlier = old @waltzes
  claim @waltzes == earlier.map(waltz => waltz.map(bar => bar.after_edit(before, after)))

  // Most edits touch no page, and there's no time to spare during a performance.
  if before.pages == after.pages { return }
  @waltzes = @waltzes.map(waltz => waltz.map(bar => bar.after_edit(before, after)))
}

pub fn Memory.can_go_back(self, open_book: Book) -> Bool {
  claim result == any waltz in @waltzes { can_return(open_book, waltz) }

  @latest_for(open_book) is not none
}

// Turns the book to the latest waltz that can come back, or returns false if there's none.
pub fn Memory.go_back(edit self, edit open_book: Book) -> ignorable Bool {
  spec earlier = old @waltzes
  claim identical(open_book.manuscript, old open_book.manuscript)
  claim result == any waltz in earlier { can_return(old open_book, waltz) }
  claim if not result { @waltzes == earlier and identical(open_book, old open_book) }

  // That waltz is forgotten, with any later ones, and none of those could have come back.
  claim if result {
    @waltzes.size < earlier.size
      and @waltzes == earlier[..@waltzes.size]
      and open_book.pages_in_order() == pages_of(earlier[@waltzes.size])
      and is_itself_in(open_book.manuscript.edition, earlier[@waltzes.size])
      and open_book.pages_in_order() != (old open_book).pages_in_order()
      and every later in @waltzes.size + 1..earlier.size {
        not can_return(old open_book, earlier[later])
      }
  }

  (index, turned) = @latest_for(open_book) else return false
  @waltzes.truncate(index)
  open_book = turned
  true
}

// An edit may have ruled a waltz out, or have brought it back already.
spec fn can_return(open_book: Book, waltz: [Likeness]) -> Bool {
  open_book.manuscript.has_waltz_of(pages_of(waltz))
    and pages_of(waltz) != open_book.pages_in_order()
    and is_itself_in(open_book.manuscript.edition, waltz)
}

// No twin may stand for one of a waltz's pages, and no page of another book for two of them.
fn is_itself_in(edition: Int, waltz: [Likeness]) -> Bool {
  waltz.all(bar => {
    not bar.has_twin_in(edition) and waltz.all(other => other.page != bar.page or other == bar)
  })
}

// The index of the latest waltz that can come back, and the book as it would then be.
fn Memory.latest_for(self, open_book: Book) -> (Int, Book)? {
  shown = open_book.pages_in_order()
  for index, waltz in reverse @waltzes {
    pages = pages_of(waltz)
    if pages == shown or not is_itself_in(open_book.manuscript.edition, waltz) { continue }
    if open_book.turned_to(pages) is some(turned) { return (index, turned) }
  }

  none
}

// Going back straight after a shuffle that changed something gives the very same book as before.
pub proof fn shuffles_can_be_taken_back(memory: Memory, before: Book, after: Book) {
  require after.manuscript == before.manuscript and after.waltz != before.waltz
  claim back_from(memory, before, after) == before
}

spec fn back_from(memory: Memory, before: Book, after: Book) -> Book {
  var noted = memory, open_book = after
  noted.note_shuffle(before, after)
  noted.go_back(edit open_book)
  open_book
}

// Undo retraces an edit, which leaves every remembered waltz as it was before it. So Redo finds
// them as the edit did.
pub proof fn edits_can_be_taken_back(memory: Memory, before: Book, after: Book) {
  spec from = before.manuscript
  spec to = after.manuscript

  // This only supposes that there's room to note one more twin.
  require every waltz in memory.waltzes {
    every bar in waltz {
      bar.after_edit(from, to) returns _ and bar.after_edit(from, to).after_edit(to, from) returns _
    }
  }

  claim if there_and_back(memory, before, after) returns noted { noted == memory }

  prove every waltz in memory.waltzes {
    every bar in waltz { bar.after_edit(from, to).after_edit(to, from) == bar }
  } by {
    // Each page comes back by itself, whatever else is in its waltz.
    likeness_comes_back(bar, from, to)
  }
}

fn there_and_back(memory: Memory, before: Book, after: Book) -> Memory {
  var noted = memory
  noted.note_edit(before.manuscript, after.manuscript)
  noted.note_edit(after.manuscript, before.manuscript)
  noted
}
