// Counts a puzzle's solutions. There can be more than fit in 64 bits, so the counts are big.Nats.
import big { Nat }
import ./folding { are_folds, folds_are_exact, folds_of, is_rest_of, unfolded }
import ./followers { Followers, followers_in, is_list_of }
import ./puzzle { Puzzle, Reprise }

part counting_proof

// What the count means: add `more` pages to `start` in every possible way, and count the solutions.
pub spec fn solutions_from(puzzle: Puzzle, start: [Int], more: Int) -> Int {
  decreases more

  if more <= 0 {
    return if puzzle.is_solution(start) { 1 } else { 0 }
  }

  range_list(0, puzzle.pages).sum(page => solutions_from(puzzle, start + [page], more - 1))
}

// A reprise takes millions of additions, which is too many for Nats. So until the end, a count has
// two digits, which are small enough that a browser adds up 64 of them without a BigInt. With 64
// pages, there are at most 2^90 ways to finish sixteen bars from any one.
const radix = 1 << 46
type Digit = Int where 0 <= it < radix
data Count { high: Digit = 0, low: Digit = 0 }

spec fn Count.value(self) -> Int { @high * radix + @low }

pub fn count_solutions(puzzle: Puzzle) -> Nat {
  claim result.value() == solutions_from(puzzle, [], puzzle.length)

  followers = followers_in(puzzle)
  reprise = puzzle.reprise else return count_plain(puzzle, followers)
  folds = folds_of(puzzle, reprise)
  var total = Nat.zero()
  for pivot, fold in folds {
    invariant total.value() == range_list(0, pivot)
      .sum(done => solutions_from(folds[done], [], puzzle.length - reprise.length))

    total = total.add(count_plain(fold, followers))
  }

  proof folds_add_up(puzzle, reprise, folds)
  total
}

fn count_plain(puzzle: Puzzle, followers: Followers) -> Nat {
  proved require puzzle.reprise is none and followers.are_for(puzzle)
  claim result.value() == solutions_from(puzzle, [], puzzle.length)

  var counts = List<Count>()
  for at in reverse 0..puzzle.length {
    invariant at == puzzle.length or are_counts(puzzle, at, counts)

    counts = counts_at(puzzle, followers, at, counts)
  }

  prove every page in 0..puzzle.pages {
    counts[page].value() == solutions_from(puzzle, [] + [page], puzzle.length - 1)
  } by {
    only_the_last_page_matters(puzzle, [] + [page])
  }

  (high, low) = digit_sums(counts, puzzle.all_pages())
  Nat.from_u64(u64(high)).mul(Nat.from_u64(radix)).add(Nat.from_u64(u64(low)))
}

// The number of ways to finish from each page at a position, given those at the next position.
fn counts_at(puzzle: Puzzle, followers: Followers, at: Size, later: [Count]) -> List<Count> {
  proved require at < puzzle.length and followers.are_for(puzzle)
  proved require at + 1 == puzzle.length or are_counts(puzzle, at + 1, later)
  claim are_counts(puzzle, at, result)

  is_last = at + 1 == puzzle.length
  sums = followers.lists.map(list => if is_last { Count { low: 1 } } else { sum_of(later, list) })
  prove every page in 0..puzzle.pages {
    if puzzle.fits[at][page] {
      sums[followers.list_of[page]].value() == finishes(puzzle, at, page)
    }
  } by {
    if not is_last {
      followers_finish(puzzle, at, page, later, followers.lists[followers.list_of[page]])
    }
  }

  List.filled_by(puzzle.pages, page => {
    if puzzle.fits[at][page] { sums[followers.list_of[page]] } else { Count {} }
  })
}

fn sum_of(counts: [Count], pages: [Size]) -> Count {
  claim result.value() == pages.sum(page => counts[page].value())

  (high, low) = digit_sums(counts, pages)
  carry = low / radix
  Count { high: high + carry, low: low - carry * radix }
}

fn digit_sums(counts: [Count], pages: [Size]) -> (Size, Size) {
  require pages.size <= 64
  claim result.0 * radix + result.1 == pages.sum(page => counts[page].value())

  var high = 0, low = 0
  for done, page in pages {
    // So the sums stay below 2^53, where a browser's numbers are exact.
    invariant 0 <= high <= done * radix and 0 <= low <= done * radix

    high += counts[page].high
    low += counts[page].low
  }

  (high, low)
}

spec fn finishes(puzzle: Puzzle, at: Int, page: Int) -> Int {
  decreases puzzle.length - at

  if not puzzle.can_stand(at, page) { return 0 }
  if at + 1 == puzzle.length { return 1 }
  range_list(0, puzzle.pages)
    .sum(to => if puzzle.can_follow(page, to) { finishes(puzzle, at + 1, to) } else { 0 })
}

spec fn are_counts(puzzle: Puzzle, at: Int, counts: [Count]) -> Bool {
  counts.size == puzzle.pages
    and every page in 0..puzzle.pages { counts[page].value() == finishes(puzzle, at, page) }
}

// This is why the count needn't try every order.
proof fn only_the_last_page_matters(puzzle: Puzzle, start: [Int]) {
  require puzzle.reprise is none and 0 < start.size <= puzzle.length
  decreases puzzle.length - start.size
  claim solutions_from(puzzle, start, puzzle.length - start.size)
    == if puzzle.is_lawful(start) {
      finishes(puzzle, start.size - 1, start[start.size - 1])
    } else {
      0
    }

  if start.size == puzzle.length { return }
  last = start[start.size - 1]
  prove every page in 0..puzzle.pages {
    solutions_from(puzzle, start + [page], puzzle.length - start.size - 1)
      == if puzzle.is_lawful(start) and puzzle.can_follow(last, page) {
        finishes(puzzle, start.size, page)
      } else {
        0
      }
  } by {
    only_the_last_page_matters(puzzle, start + [page])
  }
}
