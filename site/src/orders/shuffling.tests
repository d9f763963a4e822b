import random
import ./samples { all_solutions, free_puzzle, random_puzzle, random_reprise_puzzle }

fn differences(previous: [Int?], order: [Int]) -> Int {
  var count = 0
  for at, page in order {
    if previous[at] != page { count += 1 }
  }

  count
}

test "a shuffle changes as many pages as were wanted, whenever a solution does" (seed: u32) {
  puzzle = each(random_puzzle(seed), random_reprise_puzzle(seed))
  solutions = all_solutions(puzzle)
  var rng = random.stream(seed, 1)
  previous = List<Int?>.filled_by(puzzle.length, _ => rng.below(4))
  for wanted in 0..=puzzle.length {
    found = shuffled(puzzle, previous, wanted, (_, _, _) => rng.float())
    expect (found is none) == solutions.is_empty()
    order = found else continue
    expect solutions.has(order)
    is_possible = solutions.any(other => differences(previous, other) == wanted)
    expect (differences(previous, order) == wanted) == is_possible

    // Nor does any come nearer, unless it changes nothing.
    distance = (differences(previous, order) - wanted).abs()
    for other in solutions {
      changed = differences(previous, other)
      if changed == 0 { continue }
      expect (changed - wanted).abs() >= distance
    }
  }
}

test "if one page can't change alone, more change rather than none" {
  // Two pages have to take turns, so the only other order differs everywhere.
  puzzle = Puzzle { ..free_puzzle(2, 4), joins: [[false, true], [true, false]] }
  expect shuffled(puzzle, [0, 1, 0, 1], 1, (_, _, _) => 0.0) == [1, 0, 1, 0]
  expect shuffled(puzzle, [0, 1, 0, 1], 0, (_, _, _) => 0.0) == [0, 1, 0, 1]
}

test "the only solution is kept, however many changes were wanted" {
  expect shuffled(free_puzzle(1, 3), [0, 0, 0], 3, (_, _, _) => 0.0) == [0, 0, 0]
}

test "of the pages that would do, the most appealing is chosen" {
  expect shuffled(free_puzzle(3, 3), [2, none, 0], 3, (_, _, page) => F64(page)) == [1, 2, 2]
}

test "a page that comes back counts at both of its positions" {
  puzzle = Puzzle { ..free_puzzle(2, 4), reprise: Reprise { length: 2, start: 2 } }
  expect shuffled(puzzle, [0, 0, 0, 0], 1, (_, _, page) => F64(page)) == [0, 1, 0, 1]
  expect shuffled(puzzle, [0, 0, 0, 0], 4, (_, _, page) => F64(page)) == [1, 1, 1, 1]
}
