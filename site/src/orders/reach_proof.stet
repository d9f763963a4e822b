// A page has a place just when a way to it and a way on from it make up a solution.
part of reach

proof fn places_are_exact(puzzle: Puzzle, at: Int, page: Int) {
  require puzzle.reprise is none and 0 <= at < puzzle.length and 0 <= page < puzzle.pages
  claim (is_reached(puzzle, at, page) and can_end(puzzle, at, page))
    == any order: List<Int> { puzzle.is_solution(order) and order[at] == page }

  prove every order: List<Int> {
    if puzzle.is_solution(order) {
      is_reached(puzzle, at, order[at]) and can_end(puzzle, at, order[at])
    }
  } by {
    solutions_are_reached(puzzle, order, at)
    solutions_end(puzzle, order, at)
  }

  if is_reached(puzzle, at, page) and can_end(puzzle, at, page) {
    whole = way_on(puzzle, way_to(puzzle, at, page))
    prove puzzle.is_solution(whole) and whole[at] == page
  }
}

proof fn solutions_are_reached(puzzle: Puzzle, order: [Int], at: Int) {
  require puzzle.is_solution(order) and 0 <= at < puzzle.length
  claim is_reached(puzzle, at, order[at])

  if at > 0 { solutions_are_reached(puzzle, order, at - 1) }
}

proof fn solutions_end(puzzle: Puzzle, order: [Int], at: Int) {
  require puzzle.is_solution(order) and 0 <= at < puzzle.length
  decreases puzzle.length - at
  claim can_end(puzzle, at, order[at])

  if at + 1 < puzzle.length { solutions_end(puzzle, order, at + 1) }
}

// A lawful start that ends with this page at this position.
spec fn way_to(puzzle: Puzzle, at: Int, page: Int) -> [Int] {
  require is_reached(puzzle, at, page)
  decreases at
  claim result.size == at + 1 and result[at] == page and puzzle.is_lawful(result)

  if at == 0 { return [page] }
  from = range_list(0, puzzle.pages)
      .first_where(other => is_reached(puzzle, at - 1, other) and puzzle.can_follow(other, page))
    else return []
  way_to(puzzle, at - 1, from) + [page]
}

// A solution that begins with `start`.
spec fn way_on(puzzle: Puzzle, start: [Int]) -> [Int] {
  require puzzle.reprise is none
    and start.size > 0
    and puzzle.is_lawful(start)
    and can_end(puzzle, start.size - 1, start[start.size - 1])
  decreases puzzle.length - start.size
  claim puzzle.is_solution(result) and every at in 0..start.size { result[at] == start[at] }

  if start.size == puzzle.length { return start }
  last = start[start.size - 1]
  to = range_list(0, puzzle.pages)
      .first_where(other => can_end(puzzle, start.size, other) and puzzle.can_follow(last, other))
    else return []
  way_on(puzzle, start + [to])
}

proof fn ways_to_are_exact(puzzle: Puzzle, at: Int, page: Int) {
  require 0 <= at < puzzle.length and 0 <= page < puzzle.pages
  claim is_reached(puzzle, at, page) == has_way_to(puzzle, at, page)

  prove every way: List<Int> {
    if way.size == at + 1 and puzzle.is_passage(0, way) { is_reached(puzzle, at, way[at]) }
  } by {
    passages_are_reached(puzzle, way, at)
  }

  if is_reached(puzzle, at, page) {
    found = way_to(puzzle, at, page)
    prove found.size == at + 1 and found[at] == page and puzzle.is_passage(0, found)
  }
}

proof fn ways_from_are_exact(puzzle: Puzzle, at: Int, page: Int) {
  require 0 <= at < puzzle.length and 0 <= page < puzzle.pages
  claim can_end(puzzle, at, page) == has_way_from(puzzle, at, page)

  prove every way: List<Int> {
    if way.size == puzzle.length - at and puzzle.is_passage(at, way) { can_end(puzzle, at, way[0]) }
  } by {
    passages_end(puzzle, at, way, 0)
  }

  if can_end(puzzle, at, page) {
    found = way_from(puzzle, at, page)
    prove found.size == puzzle.length - at and found[0] == page and puzzle.is_passage(at, found)
  }
}

proof fn passages_are_reached(puzzle: Puzzle, way: [Int], at: Int) {
  require puzzle.is_passage(0, way) and 0 <= at < way.size
  claim is_reached(puzzle, at, way[at])

  if at > 0 { passages_are_reached(puzzle, way, at - 1) }
}

proof fn passages_end(puzzle: Puzzle, first: Int, way: [Int], at: Int) {
  require puzzle.is_passage(first, way) and first + way.size == puzzle.length and 0 <= at < way.size
  decreases way.size - at
  claim can_end(puzzle, first + at, way[at])

  if at + 1 < way.size { passages_end(puzzle, first, way, at + 1) }
}

// A passage from this page at this position to the last.
spec fn way_from(puzzle: Puzzle, at: Int, page: Int) -> [Int] {
  require can_end(puzzle, at, page)
  decreases puzzle.length - at
  claim result.size == puzzle.length - at and result[0] == page and puzzle.is_passage(at, result)

  if at + 1 == puzzle.length { return [page] }
  to = range_list(0, puzzle.pages)
      .first_where(other => can_end(puzzle, at + 1, other) and puzzle.can_follow(page, other))
    else return []
  [page] + way_from(puzzle, at + 1, to)
}
