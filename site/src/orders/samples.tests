// Small puzzles, and a slow, plain way to solve them, to compare the real code with.
import random
import ./puzzle { Puzzle }

// The seed also picks how free the puzzle is, so some have no solutions and some have hundreds.
pub fn random_puzzle(seed: u32) -> Puzzle {
  var rng = random.new(seed)
  (pages, length) = (rng.below(5), rng.between(1, 5))
  freedom = 0.4 + 0.6 * rng.float()
  Puzzle {
    pages,
    length,
    joins: List.filled_by(pages, _ => List.filled_by(pages, _ => rng.chance(freedom - 0.1))),
    fits: List.filled_by(length, _ => List.filled_by(pages, _ => rng.chance(freedom))),
  }
}

pub fn free_puzzle(pages: Size, length: Size) -> Puzzle {
  row = List.filled(pages, true)
  Puzzle { pages, length, joins: List.filled(pages, row), fits: List.filled(length, row) }
}

pub fn all_solutions(puzzle: Puzzle) -> List<List<Int>> {
  var orders: List<List<Int>> = [[]]
  for at in 0..puzzle.length {
    var longer = List<List<Int>>()
    for order in orders {
      for page in 0..puzzle.pages {
        if puzzle.fits[at][page] and (at == 0 or puzzle.joins[order[at - 1]][page]) {
          longer.push(order + [page])
        }
      }
    }

    orders = longer
  }

  orders
}
