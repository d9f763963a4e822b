import ./book { Nervousness }
import ./samples { triangle }
import ./starter { starter }

fn shuffle(edit memory: Memory, edit book: Book, nervousness: Nervousness, seed: Int) {
  before = copy book
  book.shuffle(nervousness, seed)
  memory.note_shuffle(before, book)
}

type Step = shuffle(Nervousness) | back

test "shuffling and going back match a plain stack of books" (steps: List<Step>) {
  var book = Book.fresh(triangle(), 1), memory = Memory(), stack = List<Book>()
  for seed, step in steps {
    before = copy book
    match step {
      :shuffle(nervousness) => {
        shuffle(edit memory, edit book, nervousness, seed)
        if book != before { stack.push(before) }
        if stack.size > 20 { _ = stack.remove(0) }
      }
      :back => {
        expect memory.go_back(edit book) == not stack.is_empty()
        expect book == (stack.pop() else before)
      }
    }

    expect memory.can_go_back(book) == not stack.is_empty()
  }
}

test "only the latest twenty are remembered, and a shuffle that changes nothing drops none" {
  var book = Book.fresh(starter, 1), memory = Memory(), seen = List<Book>()
  for seed in 0..25 {
    seen.push(book)
    shuffle(edit memory, edit book, 5, seed)
  }

  shuffle(edit memory, edit book, 0, 1)
  for earlier in reverse seen[5..] { expect memory.go_back(edit book) and book == earlier }
  expect not memory.go_back(edit book) and book == seen[5]
}

test "a waltz that's been ruled out is passed over, and there's no way forward to it" {
  (dawn, noon, dusk) = (triangle().pages[0], triangle().pages[1], triangle().pages[2])
  seesaw = List.filled_by(16, at => if at % 2 == 0 { dawn } else { dusk })
  with_noon = [dawn, noon] + seesaw[2..]
  var memory = Memory { waltzes: [seesaw, with_noon] }
  var book = Book.fresh(triangle().with_bookmark(1, 2).with_bookmark(4, 1), 1)
  expect not memory.go_back(edit book)

  book = book.revised(triangle().with_bookmark(1, 2), 1)
  expect memory.go_back(edit book) and book.pages_in_order() == seesaw
  expect not memory.can_go_back(book.revised(triangle(), 1))
}
