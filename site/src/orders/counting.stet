// Counts a puzzle's solutions. There can be more than fit in 64 bits, so the counts are big.Nats.
import big { Nat }
import ./folding { folds_of }
import ./puzzle { Puzzle }

// What the count means: add `more` pages to `start` in every possible way, and count the solutions.
pub spec fn solutions_from(puzzle: Puzzle, start: [Int], more: Int) -> Int {
  decreases more

  if more <= 0 {
    return if puzzle.is_solution(start) { 1 } else { 0 }
  }

  range_list(0, puzzle.pages).sum(page => solutions_from(puzzle, start + [page], more - 1))
}

pub fn count_solutions(puzzle: Puzzle) -> Nat {
  claim result.value() == solutions_from(puzzle, [], puzzle.length)

  reprise = puzzle.reprise else return count_plain(puzzle)
  folds = folds_of(puzzle, reprise)
  var total = Nat.zero()
  for fold in folds { total = total.add(count_plain(fold)) }
  total
}

fn count_plain(puzzle: Puzzle) -> Nat {
  proved require puzzle.reprise is none
  claim result.value() == solutions_from(puzzle, [], puzzle.length)

  var counts = List<Nat>()
  for at in reverse 0..puzzle.length {
    invariant at == puzzle.length or are_counts(puzzle, at, counts)

    counts = counts_at(puzzle, at, counts)
  }

  var total = Nat.zero()
  for page in 0..puzzle.pages {
    invariant total.value()
      == range_list(0, page).sum(first => solutions_from(puzzle, [] + [first], puzzle.length - 1))

    proof only_the_last_page_matters(puzzle, [] + [page])
    total = total.add(counts[page])
  }

  total
}

// The number of ways to finish from each page at a position, given those at the next position.
fn counts_at(puzzle: Puzzle, at: Size, later: [Nat]) -> List<Nat> {
  proved require at < puzzle.length
  proved require at + 1 == puzzle.length or are_counts(puzzle, at + 1, later)
  claim are_counts(puzzle, at, result)

  var counts = List<Nat>()
  for page in 0..puzzle.pages { counts.push(count_finishes(puzzle, at, page, later)) }

  counts
}

fn count_finishes(puzzle: Puzzle, at: Size, page: Int, later: [Nat]) -> Nat {
  proved require at < puzzle.length
  proved require at + 1 == puzzle.length or are_counts(puzzle, at + 1, later)
  claim result.value() == finishes(puzzle, at, page)

  if not puzzle.can_stand(at, page) { return Nat.zero() }
  if at + 1 == puzzle.length { return Nat.from_u64(1) }
  var total = Nat.zero()
  for next in 0..puzzle.pages {
    invariant total.value() == range_list(0, next)
      .sum(to => if puzzle.can_follow(page, to) { finishes(puzzle, at + 1, to) } else { 0 })

    if puzzle.can_follow(page, next) { total = total.add(later[next]) }
  }

  total
}

spec fn finishes(puzzle: Puzzle, at: Int, page: Int) -> Int {
  decreases puzzle.length - at

  if not puzzle.can_stand(at, page) { return 0 }
  if at + 1 == puzzle.length { return 1 }
  range_list(0, puzzle.pages)
    .sum(to => if puzzle.can_follow(page, to) { finishes(puzzle, at + 1, to) } else { 0 })
}

spec fn are_counts(puzzle: Puzzle, at: Int, counts: [Nat]) -> Bool {
  counts.size == puzzle.pages
    and every page in 0..puzzle.pages { counts[page].value() == finishes(puzzle, at, page) }
}

// This is why the count needn't try every order.
proof fn only_the_last_page_matters(puzzle: Puzzle, start: [Int]) {
  require puzzle.reprise is none and 0 < start.size <= puzzle.length
  decreases puzzle.length - start.size
  claim solutions_from(puzzle, start, puzzle.length - start.size)
    == if puzzle.is_lawful(start) {
      finishes(puzzle, start.size - 1, start[start.size - 1])
    } else {
      0
    }

  if start.size == puzzle.length { return }
  last = start[start.size - 1]
  prove every page in 0..puzzle.pages {
    solutions_from(puzzle, start + [page], puzzle.length - start.size - 1)
      == if puzzle.is_lawful(start) and puzzle.can_follow(last, page) {
        finishes(puzzle, start.size, page)
      } else {
        0
      }
  } by {
    only_the_last_page_matters(puzzle, start + [page])
  }
}
