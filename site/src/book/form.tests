import big { Nat }
import ./book { Book }
import ./lacks { lacks_of }
import ./manuscript { Manuscript, all_positions }
import ./samples { all_alike, back_at, fullest, starter_in }
import ./starter { starter }

fn count(form: Form) -> Text { starter_in(form).count_waltzes().decimal() }

const cadences = Form {}.with_chord(7, :e_seventh).with_chord(14, :e_seventh)

test "the count follows the chords that are asked for" {
  expect count(Form {}) == "14619984946324"
  expect count(cadences) == "805738833440"
  expect count(Form {}.with_chord(3, :b_seventh)) == "0"
}

test "the count follows the reprise" {
  expect count(back_at(4, 9)) == "1414697185"
  expect count(classic) == "104802422"
  expect count(back_at(8, 9)) == "322792"
  expect count(back_at(8, 9).with_chord(3, :e_seventh)) == "61257"
  expect count(back_at(1, 16)) == "0" and count(back_at(1, 2)) == "0"
}

test "three pages that are alike make fewer waltzes as more bars come back" {
  counts = [Form {}, back_at(4, 9), back_at(8, 9)].map(form => {
    Manuscript { ..all_alike(["X", "Y", "Z"]), form }.count_waltzes().decimal()
  })

  expect counts == ["98304", "4128", "258"]
}

test "in the fullest book, each bar that isn't repeated may have any of 64 pages" {
  (bars, bar) = each((0, 0), (1, 2), (1, 16), (4, 9), (8, 9))
  form = if bars == 0 { Form {} } else { back_at(bars, bar) }
  expect Manuscript { ..fullest(), form }.count_waltzes() == Nat.from_u64(64).pow(16 - bars)
}

test "a chord or a bookmark on a repeated bar binds both of its places" {
  expect count(back_at(4, 9).with_chord(1, :d_minor))
    == count(back_at(4, 9).with_chord(9, :d_minor))
  expect count(back_at(4, 9).with_chord(1, :d_minor).with_chord(9, :e_seventh)) == "0"
  mist = starter_in(back_at(4, 9)).with_bookmark(each(1, 9), 11)
  expect mist.count_waltzes().decimal() == "22801904"
}

// How often each bar changes in 240 shuffles of two bars.
fn changes_by_bar(manuscript: Manuscript) -> List<Int> {
  var book = Book.fresh(Manuscript { ..manuscript, form: back_at(4, 9) }, 1)
  var changes = List.filled(16, 0)
  for seed in 0..240 {
    before = book.positions()
    book.shuffle(2, seed)
    after = book.positions()
    changed = all_positions.filter(at => after[at] != before[at])
    expect changed.size == 2 and after[8..12] == after[..4]
    for at in changed { changes[at] += 1 }
  }

  changes
}

test "shuffles choose the reprise's pages as much as any others" {
  // An even spread would be 30 each.
  free = Manuscript { ..all_alike(["X", "Y", "Z"]), rules: fullest().rules }
  expect changes_by_bar(free).all(count => 10 <= count <= 50)

  // In the first book, a page that comes back has more joins to fit, so it changes less often.
  expect changes_by_bar(starter).all(count => count > 0)
}

test "a new reprise moves as few bars as it can, and spares the first of them if it has the choice" {
  manuscript = Manuscript { ..all_alike(["X", "Y", "Z"]), rules: fullest().rules }
  book = Book(manuscript, [0, 1, 2, 0, 0, 0, 0, 0, 0, 2, 2, 1, 1, 1, 1, 1], 0, 1)
  expect book.revised(Manuscript { ..manuscript, form: back_at(4, 9) }, each(0..5)).waltz
    == [0, 1, 2, 0, 0, 0, 0, 0, 0, 1, 2, 0, 1, 1, 1, 1]
}

test "the form makes no wallflower" (form: Form) {
  expect lacks_of(starter_in(form)) == lacks_of(starter)
}

test "the form outlasts tearing out a page, and lifting the bookmarks" {
  manuscript = starter_in(classic).with_bookmark(0, 1)
  expect manuscript.without_page(3).form == classic
  expect manuscript.without_bookmarks().form == classic
}
