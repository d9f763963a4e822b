import ./samples { triangle }
import ./starter { starter }

test "a book that's left alone cues its whole waltz, and then finishes" {
  open_book = Book.fresh(starter, 1)
  var heard = List<Page>()
  while next_cue(open_book, heard) is :play(page) { heard.push(page) }
  expect heard == open_book.pages_in_order() and next_cue(open_book, heard) == :finished
}

test "a waltz starts over if any bar that was heard has changed" {
  open_book = Book.fresh(triangle(), 1)
  var heard = open_book.pages_in_order()
  heard.truncate(15)
  heard[each(0..15)] = starter.pages[0]
  expect next_cue(open_book, heard) == :start_over
}

expect next_cue(Book.fresh(triangle().without_page(0), 1), []) == :start_over
