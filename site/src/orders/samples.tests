// Small puzzles, and a slow, plain way to solve them, to compare the real code with.
import random
import ./puzzle { Puzzle, Reprise }

// The seed also picks how free the puzzle is, so some have no solutions and some have hundreds.
pub fn random_puzzle(seed: u32) -> Puzzle {
  var rng = random.new(seed)
  (pages, length) = (rng.below(5), rng.between(1, 5))
  drawn_puzzle(edit rng, pages, length)
}

// The reprise may follow the first pages at once, and may or may not reach the end.
pub fn random_reprise_puzzle(seed: u32) -> Puzzle {
  var rng = random.new(seed)
  (repeated, between, after) = (rng.between(1, 3), rng.below(3), rng.below(2))
  pages = rng.below(5)
  Puzzle {
    ..drawn_puzzle(edit rng, pages, 2 * repeated + between + after),
    reprise: Reprise { length: repeated, start: repeated + between },
  }
}

fn drawn_puzzle(edit rng: random.Rng, pages: Size, length: Size) -> Puzzle {
  freedom = 0.4 + 0.6 * rng.float()
  Puzzle {
    pages,
    length,
    joins: List.filled_by(pages, _ => List.filled_by(pages, _ => rng.chance(freedom - 0.1))),
    fits: List.filled_by(length, _ => List.filled_by(pages, _ => rng.chance(freedom))),
  }
}

pub fn free_puzzle(pages: Size, length: Size) -> Puzzle {
  row = List.filled(pages, true)
  Puzzle { pages, length, joins: List.filled(pages, row), fits: List.filled(length, row) }
}

pub fn all_solutions(puzzle: Puzzle) -> List<List<Int>> {
  var orders: List<List<Int>> = [[]]
  for at in 0..puzzle.length {
    var longer = List<List<Int>>()
    for order in orders {
      for page in 0..puzzle.pages {
        if puzzle.fits[at][page] and (at == 0 or puzzle.joins[order[at - 1]][page]) {
          longer.push(order + [page])
        }
      }
    }

    orders = longer
  }

  reprise = puzzle.reprise else return orders
  orders.filter(order => order[..reprise.length] == order[reprise.start..][..reprise.length])
}
