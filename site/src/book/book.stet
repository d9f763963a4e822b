// A manuscript together with the waltz that it's open at.
import ../orders/changes { changes_from, no_changes_means_same }
import ../orders/shuffling { miss, shuffled }
import ./manuscript { Manuscript, Page, bars_in_waltz }
import ./names { are_well_named, with_good_names }
import ./taste { Taste }

// How many pages should change between performances.
pub type Nervousness = Int where 0 <= it <= bars_in_waltz

pub type Book { pub readonly manuscript: Manuscript, pub readonly waltz: List<Int>? }
  claim are_well_named(@manuscript.pages)
  claim if @waltz is some(order) { @manuscript.is_waltz(order) }
  // The book is never without a waltz if its pages can make one.
  claim every order: List<Int> {
    if @manuscript.is_waltz(order) { @waltz is not none }
  }

// Opens a manuscript at the waltz that comes nearest to changing `wanted` pages of `previous`.
// It may have come from a link or from storage, so this is where bad names are mended.
pub fn Book.new(given: Manuscript, previous: [Int?], wanted: Nervousness, seed: Int) -> Book {
  require previous.size == bars_in_waltz
  claim identical(result.manuscript, with_good_names(given))
  claim result.is_nearest(previous, wanted)

  manuscript = with_good_names(given)
  var taste = Taste(manuscript, previous, wanted, seed)
  waltz = shuffled(manuscript.puzzle(), previous, wanted, (at, laid, page) => {
    taste.appeal(at, laid, page)
  })

  Book { manuscript, waltz }
}

pub spec fn Book.is_nearest(self, previous: [Int?], wanted: Int) -> Bool {
  previous.size == 16 and every other: List<Int> {
    if @manuscript.is_waltz(other) and @waltz is some(order) {
      miss(changes_from(previous, order, 0), wanted, 16)
        <= miss(changes_from(previous, other, 0), wanted, 16)
    }
  }
}

pub fn Book.fresh(manuscript: Manuscript, seed: Int) -> Book {
  Book(manuscript, List<Int?>.filled(bars_in_waltz, none), 0, seed)
}

// The index of the page at each position. They're all none if there's no waltz.
pub fn Book.positions(self) -> List<Int?> {
  claim result.size == 16
  claim if @waltz is some(order) {
    every at in 0..16 { result[at] == order[at] }
  }

  order = @waltz else return List.filled(bars_in_waltz, none)
  order.map(page => some(page))
}

// The waltz's pages as they're played, which is an empty list if there's no waltz.
pub fn Book.pages_in_order(self) -> List<Page> {
  claim if @waltz is some(order) {
    result.size == 16 and every at in 0..16 { result[at] == @manuscript.pages[order[at]] }
  } else {
    result.is_empty()
  }

  order = @waltz else return []
  order.map(page => @manuscript.pages[page])
}

pub fn Book.shuffle(edit self, nervousness: Nervousness, seed: Int) {
  claim identical(@manuscript, old @manuscript)
  claim @is_nearest((old self).positions(), nervousness)

  // A shuffle never loses the waltz, or moves a bookmarked page.
  claim if old @waltz is some(before) {
    @waltz is some(after) and every at in 0..16 {
      if @manuscript.bookmarks[at] is not none { after[at] == before[at] }
    }
  }

  // Nor does it move the other place of a bookmarked page that comes back.
  claim if old @waltz is some(before) and @manuscript.form.reprise is some(reprise) {
    @waltz is some(after) and every at in 0..reprise.length {
      if @manuscript.bookmarks[at] is not none
          or @manuscript.bookmarks[reprise.start + at] is not none {
        after[at] == before[at] and after[reprise.start + at] == before[reprise.start + at]
      }
    }
  }

  self = Book(@manuscript, @positions(), nervousness, seed)
}

// The book after an edit, which moves as few of the waltz's pages as it can.
pub fn Book.revised(self, manuscript: Manuscript, seed: Int) -> Book {
  claim identical(result.manuscript, with_good_names(manuscript))
  claim result.is_nearest(@positions_in(result.manuscript), 0)

  // If the same pages in the same order are still a waltz, it stays, whatever their indexes.
  claim every order: List<Int> {
    if result.manuscript.is_waltz(order) and @is_open_at(result.manuscript, order) {
      result.waltz == order
    }
  } by {
    if result.manuscript.is_waltz(order) and result.waltz is some(found) {
      no_changes_means_same(@positions_in(result.manuscript), order, 0)
      no_changes_means_same(@positions_in(result.manuscript), found, 0)
    }
  }

  revision = with_good_names(manuscript)
  Book(revision, @positions_in(revision), 0, seed)
}

pub fn Book.with_edition(self, edition: Int) -> Book {
  claim result.manuscript == Manuscript { ..@manuscript, edition } and result.waltz == @waltz

  Book { manuscript: Manuscript { ..@manuscript, edition }, waltz: @waltz }
}

// The same book, open at these very pages. It's none unless they're one of its waltzes.
pub fn Book.turned_to(self, pages: [Page]) -> Book? {
  claim (result is not none) == @manuscript.has_waltz_of(pages)
  claim if result is some(turned) {
    identical(turned.manuscript, @manuscript) and turned.pages_in_order() == pages
  }

  var order = List<Int>()
  for page in pages { order.push(try @manuscript.pages.find(page)) }
  if not @manuscript.allows(order) { return none }
  Book { manuscript: @manuscript, waltz: order }
}

// The index that each of the waltz's pages has in a revision, unless it's been torn out.
fn Book.positions_in(self, revision: Manuscript) -> List<Int?> {
  claim result.size == 16
  claim if @waltz is some(order) {
    every at in 0..16 {
      result[at] == @manuscript.guess_index_in(revision, order[at])
    }
  }

  order = @waltz else return List.filled(bars_in_waltz, none)
  order.map(page => @manuscript.guess_index_in(revision, page))
}

spec fn Book.is_open_at(self, other: Manuscript, order: [Int]) -> Bool {
  require other.is_waltz(order)

  @waltz is some(own) and every at in 0..16 { other.pages[order[at]] == @manuscript.pages[own[at]] }
}
