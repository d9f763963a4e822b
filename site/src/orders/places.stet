// Finds the pages that can stand at each position, whether or not a puzzle has a reprise.
import ./folding { are_folds, folded_position, folds_are_exact, folds_of, solutions_fold, unfolded }
import ./puzzle { Puzzle, Reprise }
import ./reach { is_place, reach_of }

// By position and then by page, whether some solution has that page there.
pub fn places_in(puzzle: Puzzle) -> List<List<Bool>> {
  claim result.size == puzzle.length and every row in result { row.size == puzzle.pages }
  claim every at in 0..puzzle.length {
    every page in 0..puzzle.pages { result[at][page] == is_place(puzzle, at, page) }
  }

  reprise = puzzle.reprise else {
    reach = reach_of(puzzle)
    return List.filled_by(puzzle.length, at => {
      List.filled_by(puzzle.pages, page => reach.has_place(at, page))
    })
  }

  folds = folds_of(puzzle, reprise)
  reaches = folds.map(fold => reach_of(fold))
  prove every at in 0..puzzle.length {
    every page in 0..puzzle.pages {
      is_place(puzzle, at, page) == any pivot in 0..puzzle.pages {
        reaches[pivot].has_place(folded_position(reprise, at), page)
      }
    }
  } by {
    places_fold(puzzle, reprise, folds, at, page)
  }

  List.filled_by(puzzle.length, at => {
    folded = folded_position(reprise, at)
    List.filled_by(puzzle.pages, page => reaches.any(reach => reach.has_place(folded, page)))
  })
}

proof fn places_fold(puzzle: Puzzle, reprise: Reprise, folds: [Puzzle], at: Int, page: Int) {
  require are_folds(puzzle, reprise, folds) and 0 <= at < puzzle.length
  claim is_place(puzzle, at, page)
    == any pivot in 0..puzzle.pages { is_place(folds[pivot], folded_position(reprise, at), page) }

  folded = folded_position(reprise, at)
  prove every order: List<Int> {
    if puzzle.is_solution(order) and order[at] == page {
      any pivot in 0..puzzle.pages { is_place(folds[pivot], folded, page) }
    }
  } by {
    solutions_fold(puzzle, reprise, folds, order)
    solutions_have_places(folds[order[reprise.length - 1]], order[reprise.length..], folded)
  }

  prove every pivot in 0..puzzle.pages {
    every rest: List<Int> {
      if folds[pivot].is_solution(rest) and rest[folded] == page { is_place(puzzle, at, page) }
    }
  } by {
    folds_are_exact(puzzle, reprise, folds, pivot, rest, unfolded(reprise, rest))
    solutions_have_places(puzzle, unfolded(reprise, rest), at)
  }
}

proof fn solutions_have_places(puzzle: Puzzle, order: [Int], at: Int) {
  require puzzle.is_solution(order) and 0 <= at < puzzle.length
  claim is_place(puzzle, at, order[at])
}
