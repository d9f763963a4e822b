import ../music/joins { Rules }
import ./samples { back_at, plain, seesaw, triangle }
import ./starter { starter }

fn changed_by_shuffle(edit book: Book, nervousness: Nervousness, seed: Int) -> List<Int> {
  before = book.positions()
  book.shuffle(nervousness, seed)
  List.filled_by(16, at => Int(at)).filter(at => book.positions()[at] != before[at])
}

test "the starter book changes just as many pages as each mark on the dial" {
  var book = Book.fresh(starter, 1)
  for nervousness in 0..=16 {
    expect changed_by_shuffle(edit book, nervousness, nervousness).size == nervousness
  }
}

test "changes are spread over the whole waltz, and every usable page gets played" {
  var book = Book.fresh(starter, 1), changes = [0; 16], played = Set<Text>()
  for seed in 0..60 {
    for at in changed_by_shuffle(edit book, 4, seed) { changes[at] += 1 }
    for page in book.pages_in_order() { played.add(page.name) }
  }

  // An even spread would be 15 each.
  expect changes.all(count => 5 <= count <= 25)
  expect played.size == 20
}

test "a book with every page bookmarked doesn't move" {
  first = Book.fresh(starter, 2)
  var book = first.revised(Manuscript { ..starter, bookmarks: first.positions() }, 3)
  book.shuffle(16, 4)
  expect book.waltz == first.waltz
}

test "an edit that leaves the waltz lawful doesn't move it" {
  book = Book.fresh(starter, 5)
  expect book.revised(Manuscript { ..starter, rules: Rules { leap: 9 } }, 6).waltz == book.waltz

  unused = starter.pages.find_where(page => not book.pages_in_order().has(page)) else panic("none")
  expect book.revised(starter.without_page(unused), 7).pages_in_order() == book.pages_in_order()

  used = book.positions()[5] else panic("no waltz")
  renamed = starter.with_page(used, Page { ..starter.pages[used], name: "Renamed" })
  expect book.revised(renamed, 8).waltz == book.waltz
}

// These were written down before books had forms.
test "without a form, a seed gives the shuffle that it always has" {
  var book = Book.fresh(starter.with_bookmark(5, 6), 1), seen = List<Book>()
  for nervousness in [0, 1, 5, 16] {
    book.shuffle(nervousness, nervousness + 10)
    seen.push(book)
  }

  seen.push(book.revised(Manuscript { ..book.manuscript, rules: Rules { leap: 2 } }, 3))
  expect seen.map(opened => opened.pages_in_order().map(page => page.name).join(" ")) == [
    "Candle Mist Ghost Sigh Key Owl Moth Raven Comet Nettle Cobweb Newt Raven Key Cobweb Ember",
    "Candle Mist Ghost Raven Key Owl Moth Raven Comet Nettle Cobweb Newt Raven Key Cobweb Ember",
    "Moth Mist Ghost Raven Comet Owl Ghost Sigh Comet Nettle Cobweb Mirror Raven Key Cobweb Ember",
    "Key Lantern Moth Fern Lantern Owl Fern Lantern Moth Toad Candle Sigh Comet Ghost Raven Hush",
    "Key Cobweb Comet Fern Lantern Owl Moth Key Moth Toad Candle Sigh Mist Ghost Raven Hush",
  ]
}

test "a book turns to the very pages that it's given, whatever their indexes" {
  manuscript = Manuscript { pages: each(triangle().pages, triangle().pages.reversed()) }
  turned = Book.fresh(manuscript, 1).turned_to(seesaw()) else panic("it was refused")
  expect turned.pages_in_order() == seesaw() and turned.manuscript == manuscript
}

test "a book doesn't turn to pages that break any one of its rules" {
  (dawn, dusk) = (triangle().pages[0], triangle().pages[2])
  manuscript = each(
    Manuscript { ..triangle(), rules: Rules { leap: 2 } },
    Manuscript { ..triangle(), form: back_at(2, 4) },
    triangle().with_chord(5, :d_minor),
    triangle().with_bookmark(5, 1),
    triangle().with_page(0, Page { ..dawn, bar: plain("Dawn", "B.....").bar }),
    triangle().without_page(2),
  )
  expect Book.fresh(manuscript, 1).turned_to(seesaw()) is none

  // These have the wrong length, no opening, no ending, and a page that follows itself.
  noon = triangle().pages[1]
  for pages in [[], seesaw()[2..], [noon] + seesaw()[1..], seesaw()[..15] + [noon]] {
    expect Book.fresh(triangle(), 1).turned_to(pages) is none
  }

  expect Book.fresh(triangle(), 1).turned_to(seesaw()[..14] + [dusk, dusk]) is none
}
