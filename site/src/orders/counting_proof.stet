// Why a list of followers counts the ways on from a page, and why the folds' counts add up.
part of counting

proof fn followers_finish(puzzle: Puzzle, at: Int, page: Int, later: [Count], list: [Size]) {
  require puzzle.can_stand(at, page) and at + 1 < puzzle.length
  require are_counts(puzzle, at + 1, later) and is_list_of(puzzle.joins[page], list)
  require every to in list { to < puzzle.pages }
  claim list.sum(to => later[to].value()) == finishes(puzzle, at, page)

  prove list.sum(to => later[to].value()) == list.sum(to => finishes(puzzle, at + 1, to))
  prove list.sum(to => finishes(puzzle, at + 1, to))
    == list.map(index => Int(index)).sum(to => finishes(puzzle, at + 1, to))
  prove range_list(0, puzzle.pages)
      .filter(index => puzzle.joins[page][index])
      .sum(to => finishes(puzzle, at + 1, to))
    == range_list(0, puzzle.pages)
      .sum(to => if puzzle.can_follow(page, to) { finishes(puzzle, at + 1, to) } else { 0 })
}

// The count chooses the first pages first, but a fold knows them last. So this chooses the `gap`
// pages that come after `start`, when some of the rest is already known.
spec fn solutions_around(puzzle: Puzzle, start: [Int], gap: Int, rest: [Int]) -> Int {
  decreases gap

  if gap <= 0 {
    return solutions_from(puzzle, start + rest, puzzle.length - start.size - rest.size)
  }

  range_list(0, puzzle.pages).sum(page => solutions_around(puzzle, start + [page], gap - 1, rest))
}

proof fn folds_add_up(puzzle: Puzzle, reprise: Reprise, folds: [Puzzle]) {
  require are_folds(puzzle, reprise, folds)
  claim solutions_from(puzzle, [], puzzle.length) == range_list(0, puzzle.pages)
    .sum(pivot => solutions_from(folds[pivot], [], puzzle.length - reprise.length))

  no_rest_is_known(puzzle, [], reprise.length)
  rests_add_up(puzzle, reprise, folds, [], puzzle.length - reprise.length)
}

proof fn no_rest_is_known(puzzle: Puzzle, start: [Int], gap: Int) {
  require 0 <= gap <= puzzle.length - start.size
  decreases gap
  claim solutions_around(puzzle, start, gap, [])
    == solutions_from(puzzle, start, puzzle.length - start.size)

  if gap == 0 { return }
  prove every page in 0..puzzle.pages {
    solutions_around(puzzle, start + [page], gap - 1, [])
      == solutions_from(puzzle, start + [page], puzzle.length - start.size - 1)
  } by {
    no_rest_is_known(puzzle, start + [page], gap - 1)
  }
}

proof fn rests_add_up(puzzle: Puzzle, reprise: Reprise, folds: [Puzzle], rest: [Int], more: Int) {
  require are_folds(puzzle, reprise, folds)
  require more >= 0 and reprise.length + rest.size + more == puzzle.length
  decreases more
  claim solutions_around(puzzle, [], reprise.length, rest)
    == range_list(0, puzzle.pages).sum(pivot => solutions_from(folds[pivot], rest, more))

  if more == 0 {
    whole_rests_add_up(puzzle, reprise, folds, rest)
    return
  }

  the_rest_may_grow_first(puzzle, [], reprise.length, rest)
  prove every page in 0..puzzle.pages {
    solutions_around(puzzle, [], reprise.length, rest + [page]) == range_list(0, puzzle.pages)
      .sum(pivot => solutions_from(folds[pivot], rest + [page], more - 1))
  } by {
    rests_add_up(puzzle, reprise, folds, rest + [page], more - 1)
  }

  prove every pivot in 0..puzzle.pages {
    solutions_from(folds[pivot], rest, more) == range_list(0, puzzle.pages)
      .sum(page => solutions_from(folds[pivot], rest + [page], more - 1))
  } by {
    prove folds[pivot].pages == puzzle.pages
  }

  sum_by_rows_or_columns(
    range_list(0, puzzle.pages),
    range_list(0, puzzle.pages),
    (page, pivot) => solutions_of(folds, pivot, rest + [page], more - 1),
    page => solutions_around(puzzle, [], reprise.length, rest + [page]),
    pivot => solutions_of(folds, pivot, rest, more),
  )
}

spec fn solutions_of(folds: [Puzzle], pivot: Int, rest: [Int], more: Int) -> Int {
  if 0 <= pivot < folds.size { solutions_from(folds[pivot], rest, more) } else { 0 }
}

// It's all the same in which order the pages are chosen.
proof fn the_rest_may_grow_first(puzzle: Puzzle, start: [Int], gap: Int, rest: [Int]) {
  require gap >= 0 and start.size + gap + rest.size < puzzle.length
  decreases gap
  claim solutions_around(puzzle, start, gap, rest)
    == range_list(0, puzzle.pages).sum(next => solutions_around(puzzle, start, gap, rest + [next]))

  if gap == 0 {
    prove every next in 0..puzzle.pages {
      solutions_around(puzzle, start, gap, rest + [next]) == solutions_from(
        puzzle,
        (start + rest) + [next],
        puzzle.length - start.size - rest.size - 1,
      )
    }

    return
  }

  prove every page in 0..puzzle.pages {
    solutions_around(puzzle, start + [page], gap - 1, rest) == range_list(0, puzzle.pages)
      .sum(next => solutions_around(puzzle, start + [page], gap - 1, rest + [next]))
  } by {
    the_rest_may_grow_first(puzzle, start + [page], gap - 1, rest)
  }

  sum_by_rows_or_columns(
    range_list(0, puzzle.pages),
    range_list(0, puzzle.pages),
    (page, next) => solutions_around(puzzle, start + [page], gap - 1, rest + [next]),
    page => solutions_around(puzzle, start + [page], gap - 1, rest),
    next => solutions_around(puzzle, start, gap, rest + [next]),
  )
}

// A whole rest belongs to one order and one pivot, so each side counts it once at most.
proof fn whole_rests_add_up(puzzle: Puzzle, reprise: Reprise, folds: [Puzzle], rest: [Int]) {
  require are_folds(puzzle, reprise, folds) and reprise.length + rest.size == puzzle.length
  claim solutions_around(puzzle, [], reprise.length, rest)
    == range_list(0, puzzle.pages).sum(pivot => solutions_from(folds[pivot], rest, 0))

  order = unfolded(reprise, rest)
  own = order[reprise.length - 1]
  found = if puzzle.is_solution(order) { 1 } else { 0 }
  the_rest_decides(puzzle, reprise, [], reprise.length, rest, order)
  prove every pivot in 0..puzzle.pages {
    solutions_from(folds[pivot], rest, 0) == if pivot == own { found } else { 0 }
  } by {
    // The rest solves no fold but its own pivot's.
    folds_are_exact(puzzle, reprise, folds, pivot, rest, order)
  }

  one_term(puzzle.pages, own, found)
}

proof fn the_rest_decides(
  puzzle: Puzzle,
  reprise: Reprise,
  start: [Int],
  gap: Int,
  rest: [Int],
  order: [Int],
) {
  require puzzle.reprise == reprise and is_rest_of(reprise, rest, order)
  require gap >= 0 and start.size + gap == reprise.length and order.size == puzzle.length
  decreases gap
  claim solutions_around(puzzle, start, gap, rest)
    == if puzzle.is_solution(order) and start == order[..start.size] { 1 } else { 0 }

  if gap == 0 { return }

  own = order[start.size]
  found = if puzzle.is_solution(order) and start == order[..start.size] { 1 } else { 0 }
  prove every page in 0..puzzle.pages {
    solutions_around(puzzle, start + [page], gap - 1, rest) == if page == own { found } else { 0 }
  } by {
    the_rest_decides(puzzle, reprise, start + [page], gap - 1, rest, order)
  }

  one_term(puzzle.pages, own, found)
}

proof fn one_term(size: Int, own: Int, term: Int) {
  require size >= 0
  decreases size
  claim range_list(0, size).sum(index => if index == own { term } else { 0 })
    == if 0 <= own < size { term } else { 0 }

  if size > 0 { one_term(size - 1, own, term) }
}
