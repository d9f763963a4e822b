// Turns a puzzle that has a reprise into several that have none.
//
// The first pages come back, so an order is known from the *rest* of it, which leaves them out. The
// rest is a solution of a shorter puzzle, whose reprise has to fit both of its places. That misses
// one join, from the last of the first pages to the start of the rest. So that page, the *pivot*,
// is chosen beforehand, and there's one *fold* for each choice.
import ./puzzle { Puzzle, Reprise }

// A fold for each page as the pivot.
pub fn folds_of(puzzle: Puzzle, reprise: Reprise) -> List<Puzzle> {
  proved require puzzle.reprise == reprise
  claim are_folds(puzzle, reprise, result)

  length = puzzle.length - reprise.length
  List.filled_by(puzzle.pages, pivot => Puzzle {
    pages: puzzle.pages,
    length,
    joins: puzzle.joins,
    fits: List.filled_by(length, at => {
      List.filled_by(puzzle.pages, page => fits_fold(puzzle, reprise, pivot, at, page))
    }),
  })
}

fn fits_fold(puzzle: Puzzle, reprise: Reprise, pivot: Int, at: Int, page: Int) -> Bool {
  place = at + reprise.length
  puzzle.can_stand(place, page)
    and (not reprise.is_echo(place) or puzzle.can_stand(place - reprise.start, page))
    and (at > 0 or puzzle.can_follow(pivot, page))
    and (at != reprise.start - 1 or page == pivot)
}

pub spec fn are_folds(puzzle: Puzzle, reprise: Reprise, folds: [Puzzle]) -> Bool {
  puzzle.reprise == reprise
    and folds.size == puzzle.pages
    and every pivot, fold in folds { is_fold(puzzle, reprise, pivot, fold) }
}

pub spec fn is_fold(puzzle: Puzzle, reprise: Reprise, pivot: Int, fold: Puzzle) -> Bool {
  puzzle.reprise == reprise
    and fold.reprise is none
    and fold.pages == puzzle.pages
    and fold.length == puzzle.length - reprise.length
    and fold.joins == puzzle.joins
    and every at in 0..fold.length {
      every page in 0..fold.pages {
        fold.fits[at][page] == fits_fold(puzzle, reprise, pivot, at, page)
      }
    }
}

// Where the rest has the page that stands at a position of the whole order.
pub fn folded_position(reprise: Reprise, at: Int) -> Int {
  if at < reprise.length { reprise.start + at - reprise.length } else { at - reprise.length }
}

pub spec fn is_rest_of(reprise: Reprise, rest: [Int], order: [Int]) -> Bool {
  reprise.start <= rest.size
    and order.size == reprise.length + rest.size
    and (every at in 0..rest.size { rest[at] == order[reprise.length + at] })
    and (every at in 0..reprise.length { order[at] == rest[reprise.start - reprise.length + at] })
}

// The order that has this rest.
pub spec fn unfolded(reprise: Reprise, rest: [Int]) -> [Int] {
  require reprise.start <= rest.size
  claim is_rest_of(reprise, rest, result)

  rest[reprise.start - reprise.length..reprise.start] + rest
}

// An order is a solution just when its rest is one of its own pivot's fold, and it's of no other.
pub proof fn folds_are_exact(
  puzzle: Puzzle,
  reprise: Reprise,
  folds: [Puzzle],
  pivot: Int,
  rest: [Int],
  order: [Int],
) {
  require are_folds(puzzle, reprise, folds) and 0 <= pivot < puzzle.pages
  require is_rest_of(reprise, rest, order)
  claim folds[pivot].is_solution(rest)
    == (puzzle.is_solution(order) and order[reprise.length - 1] == pivot)
}

// No solution is lost by folding.
pub proof fn solutions_fold(puzzle: Puzzle, reprise: Reprise, folds: [Puzzle], order: [Int]) {
  require are_folds(puzzle, reprise, folds) and puzzle.is_solution(order)
  claim is_rest_of(reprise, order[reprise.length..], order)
  claim 0 <= order[reprise.length - 1] < puzzle.pages
  claim folds[order[reprise.length - 1]].is_solution(order[reprise.length..])
}
