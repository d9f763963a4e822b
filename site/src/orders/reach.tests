import ./samples { all_solutions, random_puzzle }

test "a page's places are those at which some solution has it" (seed: u32) {
  puzzle = random_puzzle(seed)
  solutions = all_solutions(puzzle)
  reach = reach_of(puzzle)
  for page in 0..puzzle.pages {
    for at in 0..puzzle.length {
      expect reach.has_place(at, page) == solutions.any(order => order[at] == page)
    }
  }
}
