// Finds the positions at which each page stands in some solution, if there's no reprise.
import ./puzzle { Puzzle }

part reach_proof

// Both are indexed by position and then by page.
pub data Reach { from_start: List<List<Bool>>, to_end: List<List<Bool>> }

pub fn Reach.has_place(self, at: Int, page: Int) -> Bool {
  @from_start[at][page] and @to_end[at][page]
}

pub spec fn is_place(puzzle: Puzzle, at: Int, page: Int) -> Bool {
  0 <= at < puzzle.length
    and any order: List<Int> { puzzle.is_solution(order) and order[at] == page }
}

// Whether a passage leads from the first position to this page at this one.
pub spec fn has_way_to(puzzle: Puzzle, at: Int, page: Int) -> Bool {
  at >= 0 and any way: List<Int> {
    way.size == at + 1 and way[at] == page and puzzle.is_passage(0, way)
  }
}

// Whether one leads on from there to the last position.
pub spec fn has_way_from(puzzle: Puzzle, at: Int, page: Int) -> Bool {
  at < puzzle.length and any way: List<Int> {
    way.size == puzzle.length - at and way[0] == page and puzzle.is_passage(at, way)
  }
}

pub spec fn Reach.marks_ways_of(self, puzzle: Puzzle) -> Bool {
  @from_start.size == puzzle.length
    and @to_end.size == puzzle.length
    and every at in 0..puzzle.length {
      @from_start[at].size == puzzle.pages
        and @to_end[at].size == puzzle.pages
        and every page in 0..puzzle.pages {
          @from_start[at][page] == has_way_to(puzzle, at, page)
            and @to_end[at][page] == has_way_from(puzzle, at, page)
        }
    }
}

pub fn reach_of(puzzle: Puzzle) -> Reach {
  proved require puzzle.reprise is none
  claim result.marks_ways_of(puzzle)
  claim every at in 0..puzzle.length {
    every page in 0..puzzle.pages { result.has_place(at, page) == is_place(puzzle, at, page) }
  } by {
    places_are_exact(puzzle, at, page)
  }

  prove every at in 0..puzzle.length {
    every page in 0..puzzle.pages {
      is_reached(puzzle, at, page) == has_way_to(puzzle, at, page)
        and can_end(puzzle, at, page) == has_way_from(puzzle, at, page)
    }
  } by {
    ways_to_are_exact(puzzle, at, page)
    ways_from_are_exact(puzzle, at, page)
  }

  Reach { from_start: sweep_forward(puzzle), to_end: sweep_backward(puzzle) }
}

fn sweep_forward(puzzle: Puzzle) -> List<List<Bool>> {
  claim result.size == puzzle.length
  claim every at in 0..puzzle.length { is_forward_row(puzzle, at, result[at]) }

  var rows = List<List<Bool>>()
  for at in 0..puzzle.length {
    invariant rows.size == at and every done in 0..at { is_forward_row(puzzle, done, rows[done]) }

    var row = List<Bool>()
    for page in 0..puzzle.pages {
      invariant row.size == page
        and every done in 0..page { row[done] == is_reached(puzzle, at, done) }

      row.push(puzzle.can_stand(at, page) and (at == 0 or follows_one(puzzle, rows[at - 1], page)))
    }

    rows.push(row)
  }

  rows
}

fn sweep_backward(puzzle: Puzzle) -> List<List<Bool>> {
  claim result.size == puzzle.length
  claim every at in 0..puzzle.length { is_backward_row(puzzle, at, result[at]) }

  var rows = List<List<Bool>>.filled(puzzle.length, [])
  for at in reverse 0..puzzle.length {
    invariant every done in at..puzzle.length { is_backward_row(puzzle, done, rows[done]) }

    is_last = at + 1 == puzzle.length
    var row = List<Bool>()
    for page in 0..puzzle.pages {
      invariant row.size == page
        and every done in 0..page { row[done] == can_end(puzzle, at, done) }

      row.push(puzzle.can_stand(at, page) and (is_last or precedes_one(puzzle, page, rows[at + 1])))
    }

    rows[at] = row
  }

  rows
}

fn follows_one(puzzle: Puzzle, marked: [Bool], page: Int) -> Bool {
  claim result == any from in 0..marked.size { marked[from] and puzzle.can_follow(from, page) }

  for from, is_marked in marked {
    if is_marked and puzzle.can_follow(from, page) { return true }
  }

  false
}

fn precedes_one(puzzle: Puzzle, page: Int, marked: [Bool]) -> Bool {
  claim result == any to in 0..marked.size { marked[to] and puzzle.can_follow(page, to) }

  for to, is_marked in marked {
    if is_marked and puzzle.can_follow(page, to) { return true }
  }

  false
}

spec fn is_reached(puzzle: Puzzle, at: Int, page: Int) -> Bool {
  decreases at

  0 <= at < puzzle.length
    and 0 <= page < puzzle.pages
    and puzzle.can_stand(at, page)
    and (at == 0 or any from in 0..puzzle.pages {
      is_reached(puzzle, at - 1, from) and puzzle.can_follow(from, page)
    })
}

spec fn can_end(puzzle: Puzzle, at: Int, page: Int) -> Bool {
  decreases puzzle.length - at

  0 <= at < puzzle.length
    and 0 <= page < puzzle.pages
    and puzzle.can_stand(at, page)
    and (at + 1 == puzzle.length
      or any to in 0..puzzle.pages { can_end(puzzle, at + 1, to) and puzzle.can_follow(page, to) })
}

spec fn is_forward_row(puzzle: Puzzle, at: Int, row: [Bool]) -> Bool {
  row.size == puzzle.pages
    and every page in 0..row.size { row[page] == is_reached(puzzle, at, page) }
}

spec fn is_backward_row(puzzle: Puzzle, at: Int, row: [Bool]) -> Bool {
  row.size == puzzle.pages and every page in 0..row.size { row[page] == can_end(puzzle, at, page) }
}
