import ./samples { all_solutions, free_puzzle, random_puzzle, random_reprise_puzzle }

test "the count is the number of solutions that can be listed" (seed: u32) {
  puzzle = each(random_puzzle(seed), random_reprise_puzzle(seed))
  expect count_solutions(puzzle).decimal() == "{all_solutions(puzzle).size}"
}

test "a count too large for 64 bits is right to its last digit" {
  // This is 23 to the power 16.
  expect count_solutions(free_puzzle(23, 16)).decimal() == "6132610415680998648961"
}

expect count_solutions(free_puzzle(0, 16)).is_zero()
