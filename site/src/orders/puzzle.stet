// The problem of putting pages in order, with the music left out. Pages and positions count from
// 0, and an order gives the page at each position. A page may stand at several.
import json { Json }

// The first `length` pages come back, in the same order, from the position `start`.
pub data Reprise is Json { length: Int, start: Int } where 0 < length <= start

// Whether a position is one of those at which the first pages come back.
pub fn Reprise.is_echo(self, at: Int) -> Bool { @start <= at and at - @start < @length }

// The first position that has the same page as this one.
pub fn Reprise.source_of(self, at: Int) -> Int {
  if @is_echo(at) { at - @start } else { at }
}

pub spec fn Reprise.is_in(self, order: [Int]) -> Bool {
  @start + @length <= order.size and every at in 0..@length { order[@start + at] == order[at] }
}

pub data Puzzle {
  pages: Size,
  length: Size,
  joins: List<List<Bool>>,  // joins[from][to] says whether one page may follow another.
  fits: List<List<Bool>>,   // fits[at][page] says whether a page may stand at a position.
  reprise: Reprise? = none,
}
  where length > 0
    and joins.size == pages
    and joins.all(row => row.size == pages)
    and fits.size == length
    and fits.all(row => row.size == pages)
    and (if reprise is some(again) { again.start <= length - again.length } else { true })

pub fn Puzzle.all_pages(self) -> List<Size> { List.filled_by(@pages, page => page) }

pub fn Puzzle.can_follow(self, from: Int, to: Int) -> Bool {
  0 <= from < @pages and 0 <= to < @pages and @joins[from][to]
}

pub fn Puzzle.can_stand(self, at: Int, page: Int) -> Bool {
  0 <= at < @length and 0 <= page < @pages and @fits[at][page]
}

// Whether an order breaks no rule as far as it goes, leaving aside the reprise.
pub spec fn Puzzle.is_lawful(self, order: [Int]) -> Bool {
  order.size <= @length
    and (every at in 0..order.size { 0 <= order[at] < @pages })
    and (every at in 0..order.size { @can_stand(at, order[at]) })
    and (every at in 1..order.size { @can_follow(order[at - 1], order[at]) })
}

pub spec fn Puzzle.is_solution(self, order: [Int]) -> Bool {
  order.size == @length
    and @is_lawful(order)
    and if @reprise is some(reprise) { reprise.is_in(order) }
}

// Whether some pages in a row break no rule, if they begin at the position `first`.
pub spec fn Puzzle.is_passage(self, first: Int, passage: [Int]) -> Bool {
  0 <= first <= @length - passage.size
    and (every at in 0..passage.size { 0 <= passage[at] < @pages })
    and (every at in 0..passage.size { @can_stand(first + at, passage[at]) })
    and (every at in 1..passage.size { @can_follow(passage[at - 1], passage[at]) })
}
