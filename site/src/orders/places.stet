// Finds the pages that can stand at each position, whether or not a puzzle has a reprise.
import ./folding { folded_position, folds_of }
import ./puzzle { Puzzle }
import ./reach { is_place, reach_of }

// By position and then by page, whether some solution has that page there.
pub fn places_in(puzzle: Puzzle) -> List<List<Bool>> {
  claim result.size == puzzle.length and every row in result { row.size == puzzle.pages }
  claim every at in 0..puzzle.length {
    every page in 0..puzzle.pages { result[at][page] == is_place(puzzle, at, page) }
  }

  reprise = puzzle.reprise else {
    reach = reach_of(puzzle)
    return List.filled_by(puzzle.length, at => {
      List.filled_by(puzzle.pages, page => reach.has_place(at, page))
    })
  }

  folds = folds_of(puzzle, reprise)
  reaches = folds.map(fold => reach_of(fold))
  List.filled_by(puzzle.length, at => {
    folded = folded_position(reprise, at)
    List.filled_by(puzzle.pages, page => reaches.any(reach => reach.has_place(folded, page)))
  })
}
