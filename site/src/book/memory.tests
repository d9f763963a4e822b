import ./book { Nervousness }
import ./samples { all_alike, plain, seesaw, triangle }
import ../music/bars { written }
import ../music/joins { Rules }
import ./starter { starter }

fn shuffle(edit memory: Memory, edit book: Book, nervousness: Nervousness, seed: Int) {
  before = copy book
  book.shuffle(nervousness, seed)
  memory.note_shuffle(before, book)
}

type Step = shuffle(Nervousness) | back

test "shuffling and going back match a plain stack of books" (steps: List<Step>) {
  var book = Book.fresh(triangle(), 1), memory = Memory(), stack = List<Book>()
  for seed, step in steps {
    before = copy book
    match step {
      :shuffle(nervousness) => {
        shuffle(edit memory, edit book, nervousness, seed)
        if book != before { stack.push(before) }
        if stack.size > 20 { _ = stack.remove(0) }
      }
      :back => {
        expect memory.go_back(edit book) == not stack.is_empty()
        expect book == (stack.pop() else before)
      }
    }

    expect memory.can_go_back(book) == not stack.is_empty()
  }
}

test "only the latest twenty are remembered, and a shuffle that changes nothing drops none" {
  var book = Book.fresh(starter, 1), memory = Memory(), seen = List<Book>()
  for seed in 0..25 {
    seen.push(book)
    shuffle(edit memory, edit book, 5, seed)
  }

  shuffle(edit memory, edit book, 0, 1)
  for earlier in reverse seen[5..] { expect memory.go_back(edit book) and book == earlier }
  expect not memory.go_back(edit book) and book == seen[5]
}

test "a waltz that's been ruled out is passed over, and there's no way forward to it" {
  (dawn, noon) = (triangle().pages[0], triangle().pages[1])
  with_noon = [dawn, noon] + seesaw()[2..]
  var memory = Memory {
    waltzes: [seesaw(), with_noon].map(pages => pages.map(page => Likeness { page })),
  }

  var book = Book.fresh(triangle().with_bookmark(1, 2).with_bookmark(4, 1), 1)
  expect not memory.go_back(edit book)

  book = book.revised(triangle().with_bookmark(1, 2), 1)
  expect memory.go_back(edit book) and book.pages_in_order() == seesaw()
  expect not memory.can_go_back(book.revised(triangle(), 1))
}

type Which = Int where 0 <= it < 4

type Act =
  | shuffle
  | back
  | write
  | tear_out(Which)
  | rename(Which, to: Which)
  | retune(Which)
  | open_book
  | undo
  | redo

// A book, with a number for each page that no other page has ever had.
data Numbered { book: Book, numbers: List<Int> }

// The names that are drawn are few, so that a page often becomes the twin of one that has gone.
const few_names: List<Text> = ["A", "B", "C", "D"]

fn numbered_book(names: [Text], edition: Int) -> Numbered {
  manuscript = Manuscript { ..all_alike(names), rules: Rules { may_repeat: true }, edition }
  numbers = List.filled_by(names.size, at => 4 * edition + at)
  Numbered { book: Book.fresh(manuscript, edition), numbers }
}

// It's none if the act isn't an edit that this book allows.
fn edited_by(act: Act, now: Numbered, turn: Int) -> Numbered? {
  manuscript = now.book.manuscript
  pages = manuscript.pages
  var numbers = now.numbers
  revision = match act {
    :open_book => return numbered_book(["P{turn}", "Q{turn}"], turn)
    :write => {
      if pages.size == 4 { return none }
      numbers.push(4 * turn)
      manuscript.with_page(pages.size, all_alike(["N{turn}"]).pages[0])
    }
    :tear_out(at) if at < pages.size => {
      _ = numbers.remove(at)
      manuscript.without_page(at)
    }
    :rename(at, to) if at < pages.size and pages.all(page => page.name != few_names[to]) =>
      manuscript.with_page(at, Page { ..pages[at], name: few_names[to] })
    :retune(at) if at < pages.size => {
      (low, high) = (written(:a_minor, "A....."), written(:a_minor, "B....."))
      manuscript.with_page(at, Page {
        ..pages[at],
        bar: if pages[at].bar == low { high } else { low },
      })
    }
    else => return none
  }

  Numbered { book: now.book.revised(revision, turn), numbers }
}

// Any pages make a waltz here, so one can come back just when the book still has them all.
fn model_go_back(edit waltzes: List<List<Int>>, now: Numbered, shown: [Page]) -> List<Page>? {
  for index, numbers in reverse copy waltzes {
    pages = numbers
      .filter_map(number => now.numbers.find(number))
      .map(at => now.book.manuscript.pages[at])
    if pages.size == 16 and pages != shown {
      waltzes.truncate(index)
      return pages
    }
  }

  none
}

test "only waltzes that were really had come back, as they're now written" (acts: List<Act>) {
  var now = numbered_book(few_names[..3], 0), memory = Memory(), waltzes = List<List<Int>>()
  var undos = List<Numbered>(), redos = List<Numbered>()
  for index, act in [Act.shuffle] + acts {
    before = copy now
    match act {
      :shuffle => {
        shuffle(edit memory, edit now.book, 16, index)
        if now != before {
          waltzes.push(before.book.positions().filter_map(at => before.numbers.get(try at)))
        }

        if waltzes.size > 20 { _ = waltzes.remove(0) }
      }
      :back => {
        _ = model_go_back(edit waltzes, now, now.book.pages_in_order())
        memory.go_back(edit now.book)
      }
      :undo => {
        now = undos.pop() else continue
        redos.push(before)
      }
      :redo => {
        now = redos.pop() else continue
        undos.push(before)
      }
      else => {
        now = edited_by(act, now, index) else continue
        undos.push(before)
        redos.clear()
      }
    }

    memory.note_edit(before.book.manuscript, now.book.manuscript)

    // Go all the way back, in copies.
    var recalled = copy memory, book = copy now.book, left = copy waltzes
    while model_go_back(edit left, now, book.pages_in_order()) is some(pages) {
      expect recalled.go_back(edit book) and book.pages_in_order() == pages
    }

    expect not recalled.can_go_back(book)
  }
}

test "a twin doesn't stand for a torn page, but another book's page may, for one of the two" {
  three = all_alike(["X", "Y", "Z"])
  (x, y, z) = (three.pages[0], three.pages[1], three.pages[2])
  without_y = List.filled_by(16, at => if at % 2 == 0 { x } else { z })
  with_both = [y] + without_y[1..]
  var memory = Memory {
    waltzes: [without_y, with_both].map(pages => pages.map(page => Likeness { page })),
  }

  (torn, usurped) = (three.without_page(0), all_alike(["X", "Z"]))
  memory.note_edit(three, torn)
  memory.note_edit(torn, usurped)
  shown = without_y.reversed()
  expect not memory.can_go_back(Book.fresh(usurped, 1).turned_to(shown) else panic("no waltz"))

  other = Manuscript { ..three, edition: 1 }
  memory.note_edit(usurped, other)
  var book = Book.fresh(other, 1)
  expect memory.go_back(edit book) and book.pages_in_order() == without_y
  expect memory.waltzes.is_empty()
}

type Rewrite = name | notes | chord | tag

fn rewrite(manuscript: Manuscript, index: Int, part: Rewrite) -> Manuscript {
  page = manuscript.pages[index]
  rewritten = match part {
    :name => Page { ..page, name: "New {page.name}" }
    :notes => Page { ..page, bar: written(:a_minor, "B.....") }
    :chord => Page { ..page, bar: written(:d_minor, "A.....") }
    :tag => Page { ..page, is_ending: false }
  }

  manuscript.with_page(index, rewritten)
}

test "edits of different pages do the same to a waltz, whether they're heard together or in turn" {
  first = all_alike(["W", "X", "Y", "Z"])
  second = rewrite(first, 0, each(Rewrite.all))
  third = rewrite(second, 2, each(Rewrite.all))
  last = each(third, third.without_page(3), third.with_page(4, plain("New", "A.....")))
  var in_turn = Memory { waltzes: [first.pages.map(page => Likeness { page })] }
  var together = copy in_turn
  for (before, after) in [(first, second), (second, third), (third, last)] {
    in_turn.note_edit(before, after)
  }

  together.note_edit(first, last)
  expect together == in_turn
}
