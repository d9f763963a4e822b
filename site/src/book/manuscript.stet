// All that the composer decides: the pages, the rules for joining them, the form and the bookmarks.
import big { Nat }
import json { Json }
import ../music/bars { Bar }
import ../music/chords { Chord }
import ../music/joins { Rules }
import ../orders/counting { count_solutions, solutions_from }
import ../orders/puzzle { Puzzle }
import ./form { Form }
import ./names { are_well_named }

pub const bars_in_waltz = 16

// The work of a count grows with the square of this, and is done again at every edit.
pub const most_pages = 64

pub type Position = Int where 0 <= it < bars_in_waltz

pub const all_positions = List<Int>.filled_by(bars_in_waltz, at => at)

pub data Page is Json { name: Text, bar: Bar, is_opening: Bool = false, is_ending: Bool = false }

pub data Manuscript is Json {
  pages: List<Page> = [],
  rules: Rules = Rules {},
  // For each position in the waltz, the index of the page that's held there.
  bookmarks: List<Int?> = List.filled(bars_in_waltz, none),
  form: Form = Form {},
  // Edits keep this, and opening another book changes it, so that any tab can tell which it was.
  edition: Int = 0,
}
  where pages.size <= most_pages
    and bookmarks.size == bars_in_waltz
    and bookmarks.all(mark => if mark is some(page) { 0 <= page < pages.size } else { true })

// What a waltz is. The order has the index of the page at each position.
pub spec fn Manuscript.is_waltz(self, order: [Int]) -> Bool {
  order.size == 16
    and (every at in 0..16 { 0 <= order[at] < @pages.size })
    and @pages[order[0]].is_opening
    and @pages[order[15]].is_ending
    and (every at in 1..16 {
      @rules.can_join(@pages[order[at - 1]].bar, @pages[order[at]].bar)
    })
    and (every at in 1..16 { @rules.may_repeat or order[at - 1] != order[at] })
    and (every at in 0..16 {
      if @bookmarks[at] is some(page) { order[at] == page }
    })
    and (every at in 0..16 {
      if @form.chords[at] is some(chord) { @pages[order[at]].bar.chord == chord }
    })
    and if @form.reprise is some(reprise) {
      every at in 0..reprise.length { order[reprise.start + at] == order[at] }
    }
}

// Whether some waltz has these very pages, in this order.
pub spec fn Manuscript.has_waltz_of(self, pages: [Page]) -> Bool {
  pages.size == 16 and any order: List<Int> {
    @is_waltz(order) and every at in 0..16 { @pages[order[at]] == pages[at] }
  }
}

// Whether some pages in a row break none of those rules, leaving aside the reprise, if they begin
// at the position `first`.
pub spec fn Manuscript.is_passage(self, first: Int, passage: [Int]) -> Bool {
  0 <= first <= 16 - passage.size
    and (every at in 0..passage.size { 0 <= passage[at] < @pages.size })
    and (every at in 0..passage.size { @can_stand(first + at, passage[at]) })
    and (every at in 1..passage.size { @can_follow(passage[at - 1], passage[at]) })
}

pub fn Manuscript.can_follow(self, from: Int, to: Int) -> Bool {
  require 0 <= from < @pages.size and 0 <= to < @pages.size

  (@rules.may_repeat or from != to) and @rules.can_join(@pages[from].bar, @pages[to].bar)
}

fn Manuscript.can_stand(self, at: Int, page: Int) -> Bool {
  require 0 <= at < bars_in_waltz and 0 <= page < @pages.size

  (at > 0 or @pages[page].is_opening)
    and (at < bars_in_waltz - 1 or @pages[page].is_ending)
    and (@bookmarks[at] is none or @bookmarks[at] == page)
    and (@form.chords[at] is none or @form.chords[at] == @pages[page].bar.chord)
}

pub fn Manuscript.allows(self, order: [Int]) -> Bool {
  claim result == @is_waltz(order)

  order.size == bars_in_waltz
    and order.all(page => 0 <= page < @pages.size)
    and all_positions.all(at => {
      @can_stand(at, order[at])
        and (at == 0 or @can_follow(order[at - 1], order[at]))
        and order[at] == order[@form.source_of(at)]
    })
}

pub fn Manuscript.puzzle(self) -> Puzzle {
  claim result.pages == @pages.size and result.length == 16 and result.reprise == @form.reprise
  claim every order: List<Int> { result.is_solution(order) == @is_waltz(order) }
  claim every first in 0..16 {
    every passage: List<Int> {
      result.is_passage(first, passage) == @is_passage(first, passage)
    }
  }

  size = @pages.size
  Puzzle {
    pages: size,
    length: bars_in_waltz,
    joins: List.filled_by(size, from => List.filled_by(size, to => @can_follow(from, to))),
    fits: List.filled_by(bars_in_waltz, at => List.filled_by(size, page => @can_stand(at, page))),
    reprise: @form.reprise,
  }
}

pub fn Manuscript.count_waltzes(self) -> Nat {
  claim result.value() == solutions_from(@puzzle(), [], 16)

  count_solutions(@puzzle())
}

// Whether they have the same pages, rules, form and bookmarks.
pub fn Manuscript.is_like(self, other: Manuscript) -> Bool {
  self == Manuscript { ..other, edition: @edition }
}

pub fn Manuscript.bookmark_count(self) -> Int { @bookmarks.count(mark => mark is not none) }

pub fn Manuscript.without_bookmarks(self) -> Manuscript {
  claim result.pages == @pages and result.rules == @rules and result.form == @form
  claim result.edition == @edition
  claim every mark in result.bookmarks { mark is none }

  Manuscript { pages: @pages, rules: @rules, form: @form, edition: @edition }
}

// The pages and the rules alone, with no bookmarks and no form.
pub fn Manuscript.bare(self) -> Manuscript {
  claim result.pages == @pages and result.rules == @rules and result.is_bare()

  Manuscript { pages: @pages, rules: @rules, form: Form {}, edition: @edition }
}

pub spec fn Manuscript.is_bare(self) -> Bool {
  @form.reprise is none
    and every at in 0..16 { @bookmarks[at] is none and @form.chords[at] is none }
}

// Holds a page at a position, or with none, frees the position.
pub fn Manuscript.with_bookmark(self, at: Position, page: Int?) -> Manuscript {
  claim result.pages == @pages and result.rules == @rules and result.form == @form
  claim result.edition == @edition
  claim result.bookmarks[at] == page
  claim every other in 0..16 { other == at or result.bookmarks[other] == @bookmarks[other] }

  var bookmarks = @bookmarks
  bookmarks[at] = page
  Manuscript { ..self, bookmarks }
}

pub fn Manuscript.with_chord(self, at: Position, chord: Chord?) -> Manuscript {
  Manuscript { ..self, form: @form.with_chord(at, chord) }
}

// Replaces the page at an index, or adds one if the index is just past the last.
pub fn Manuscript.with_page(self, index: Int, page: Page) -> Manuscript {
  require 0 <= index <= @pages.size
  claim result.rules == @rules and result.bookmarks == @bookmarks and result.form == @form
  claim result.edition == @edition
  claim result.pages.size == max(@pages.size, index + 1) and result.pages[index] == page
  claim every other in 0..@pages.size { other == index or result.pages[other] == @pages[other] }

  var pages = @pages
  if index == pages.size { pages.push(page) } else { pages[index] = page }
  Manuscript { ..self, pages }
}

pub fn Manuscript.without_page(self, torn: Int) -> Manuscript {
  require 0 <= torn < @pages.size
  claim result.pages == @pages[..torn] + @pages[torn + 1..]
  claim result.rules == @rules and result.form == @form and result.edition == @edition
  claim if are_well_named(@pages) { are_well_named(result.pages) }

  // Every other bookmark still holds the same page, though its index may have changed.
  claim every at in 0..16 {
    if @bookmarks[at] is some(page) and page != torn {
      result.bookmarks[at] is some(moved) and result.pages[moved] == @pages[page]
    } else {
      result.bookmarks[at] is none
    }
  }

  var pages = @pages
  _ = pages.remove(torn)
  Manuscript { ..self, pages, bookmarks: @bookmarks.map(mark => renumbered(mark, torn)) }
}

// What a page's index becomes once the page at `torn` has gone.
fn renumbered(page: Int?, torn: Int) -> Int? {
  index = try page
  if index == torn { none } else if index > torn { index - 1 } else { index }
}

// Where one of these pages is in a revision. It's known by its name, or by its place if it was
// renamed. This only steers which bars an edit moves, and the waltz is lawful whatever it says. So
// it guesses more freely than `rewritten_as` in likenesses.stet, or `Draft.find_original`.
pub fn Manuscript.guess_index_in(self, revision: Manuscript, page: Int) -> Int? {
  require 0 <= page < @pages.size
  claim every index, other in revision.pages {
    if are_well_named(revision.pages) and other.name == @pages[page].name { result == index }
  }

  if revision.pages.find_where(other => other.name == @pages[page].name) is some(index) {
    return index
  }

  if revision.pages.size == @pages.size { page } else { none }
}
