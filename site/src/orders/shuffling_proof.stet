// Why an order's costs add up to the number of its positions that have changed.
part of shuffling

spec fn are_folded_costs(puzzle: Puzzle, reprise: Reprise, previous: [Int?], costs: Costs) -> Bool {
  puzzle.reprise == reprise
    and previous.size == puzzle.length
    and costs.size == puzzle.length - reprise.length
    and (every row in costs { row.size == puzzle.pages })
    and every at in 0..costs.size {
      every page in 0..puzzle.pages {
        costs[at][page]
          == cost_at(previous, at + reprise.length, page)
            + if reprise.is_echo(at + reprise.length) {
              cost_at(previous, at + reprise.length - reprise.start, page)
            } else {
              0
            }
      }
    }
}

proof fn folded_costs_are_changes(
  puzzle: Puzzle,
  reprise: Reprise,
  previous: [Int?],
  costs: Costs,
  rest: [Int],
  order: [Int],
  at: Int,
) {
  require are_folded_costs(puzzle, reprise, previous, costs) and is_rest_of(reprise, rest, order)
  require puzzle.is_solution(order) and 0 <= at <= rest.size
  decreases rest.size - at

  // The rest from here on also answers for those of the first pages that are still to come back.
  spec first = max(0, min(at + reprise.length - reprise.start, reprise.length))
  claim cost_from(costs, rest, at)
    == changes_from(previous, order, at + reprise.length)
      + changes_from(previous, order, first)
      - changes_from(previous, order, reprise.length)

  if at == rest.size { return }
  folded_costs_are_changes(puzzle, reprise, previous, costs, rest, order, at + 1)
}
