// The waltzes that shuffles have replaced, and the way back to them.
import ./book { Book }
import ./manuscript { Manuscript, Page }

const most_remembered = 20

// The oldest comes first. Each is kept as its pages, since an edit may renumber those or tear one
// out, and Undo may put it back.
pub type Memory { pub readonly waltzes: List<List<Page>> }
  claim @waltzes.size <= 20

pub fn Memory.new() -> Memory { Memory { waltzes: [] } }

pub fn Memory.note_shuffle(edit self, before: Book, after: Book) {
  spec earlier = old @waltzes
  claim if before.waltz == after.waltz {
    @waltzes == earlier
  } else {
    @waltzes == earlier[max(0, earlier.size - 19)..] + [before.pages_in_order()]
  }

  if before.waltz == after.waltz { return }
  if @waltzes.size == most_remembered { _ = @waltzes.remove(0) }
  @waltzes.push(before.pages_in_order())
}

// If just one page has changed, it was rewritten or renamed, and is still the same page. No other
// edit touches what's remembered, so a new page can't inherit the place of one that has gone.
pub fn Memory.note_edit(edit self, before: Manuscript, after: Manuscript) {
  spec earlier = old @waltzes
  claim every index in 0..before.pages.size {
    if before.edition == after.edition and is_rewrite(before.pages, after.pages, index) {
      @waltzes == earlier.map(pages => {
        pages.map(page => if page == before.pages[index] { after.pages[index] } else { page })
      })
    }
  }

  claim (any index in 0..before.pages.size { is_rewrite(before.pages, after.pages, index) })
    or @waltzes == earlier

  // Opening another book never rewrites a page.
  claim if before.edition != after.edition { @waltzes == earlier }

  if before.edition != after.edition { return }
  index = rewritten_page(before.pages, after.pages) else return
  @waltzes = @waltzes.map(pages => {
    pages.map(page => if page == before.pages[index] { after.pages[index] } else { page })
  })
}

spec fn is_rewrite(before: [Page], after: [Page], index: Int) -> Bool {
  before.size == after.size
    and every at in 0..before.size { (before[at] != after[at]) == (at == index) }
}

fn rewritten_page(before: [Page], after: [Page]) -> Int? {
  claim if result is some(index) { 0 <= index < before.size }
  claim every index in 0..before.size { (result == index) == is_rewrite(before, after, index) }

  if before.size != after.size { return none }
  var found: Int? = none
  for index, page in before {
    invariant if found is some(at) { 0 <= at < index }
    invariant every at in 0..index { (before[at] != after[at]) == (found == at) }

    if page == after[index] { continue }
    if found is not none { return none }
    found = index
  }

  found
}

pub fn Memory.can_go_back(self, open_book: Book) -> Bool {
  claim result == any pages in @waltzes { can_return(open_book, pages) }

  @latest_for(open_book) is not none
}

// Turns the book to the latest waltz that can come back, or returns false if there's none.
pub fn Memory.go_back(edit self, edit open_book: Book) -> ignorable Bool {
  spec earlier = old @waltzes
  claim identical(open_book.manuscript, old open_book.manuscript)
  claim result == any pages in earlier { can_return(old open_book, pages) }
  claim if not result { @waltzes == earlier and identical(open_book, old open_book) }

  // That waltz is forgotten, with any later ones, and none of those could have come back.
  claim if result {
    @waltzes.size < earlier.size
      and @waltzes == earlier[..@waltzes.size]
      and open_book.pages_in_order() == earlier[@waltzes.size]
      and open_book.pages_in_order() != (old open_book).pages_in_order()
      and every later in @waltzes.size + 1..earlier.size {
        not can_return(old open_book, earlier[later])
      }
  }

  (index, turned) = @latest_for(open_book) else return false
  @waltzes.truncate(index)
  open_book = turned
  true
}

// An edit may have ruled a waltz out, or have brought it back already.
spec fn can_return(open_book: Book, pages: [Page]) -> Bool {
  open_book.manuscript.has_waltz(pages) and pages != open_book.pages_in_order()
}

// The index of the latest waltz that can come back, and the book as it would then be.
fn Memory.latest_for(self, open_book: Book) -> (Int, Book)? {
  shown = open_book.pages_in_order()
  for index, pages in reverse @waltzes {
    if pages != shown and open_book.turned_to(pages) is some(turned) { return (index, turned) }
  }

  none
}

// Going back straight after a shuffle that changed something gives the very same book as before.
pub proof fn shuffles_can_be_taken_back(memory: Memory, before: Book, after: Book) {
  require after.manuscript == before.manuscript and after.waltz != before.waltz
  claim back_from(memory, before, after) == before
}

spec fn back_from(memory: Memory, before: Book, after: Book) -> Book {
  var noted = memory, open_book = after
  noted.note_shuffle(before, after)
  noted.go_back(edit open_book)
  open_book
}

// Undo retraces an edit, which leaves every remembered waltz as it was before it. So Redo finds
// them as the edit did.
pub proof fn edits_can_be_taken_back(memory: Memory, before: Book, after: Book) {
  claim there_and_back(memory, before.manuscript, after.manuscript).waltzes == memory.waltzes
}

spec fn there_and_back(memory: Memory, before: Manuscript, after: Manuscript) -> Memory {
  var noted = memory
  noted.note_edit(before, after)
  noted.note_edit(after, before)
  noted
}
