import ./samples { all_solutions, random_puzzle, random_reprise_puzzle }

test "a position's pages are those that some solution has there" (seed: u32) {
  puzzle = each(random_puzzle(seed), random_reprise_puzzle(seed))
  solutions = all_solutions(puzzle)
  expect places_in(puzzle) == List.filled_by(puzzle.length, at => {
    List.filled_by(puzzle.pages, page => solutions.any(order => order[at] == page))
  })
}
