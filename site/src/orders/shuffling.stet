// Finds a new solution that differs from the last one in a chosen number of positions.
import ./changes {
  Costs, Layer, Totals, are_costs_for, are_layers, can_finish, changes_from, cost_at, cost_from,
  cost_in, has_total, layers_for, solutions_finish, union_of,
}
import ./folding { folded_position, folds_are_exact, folds_of, is_rest_of, solutions_fold }
import ./followers { followers_in }
import ./puzzle { Puzzle, Reprise }

part shuffling_proof

// How far a number of changes is from the number wanted. If any are wanted, changing nothing is
// the worst of all, or a book that couldn't change just one page would never move.
pub spec fn miss(changes: Int, wanted: Int, length: Int) -> Int {
  if changes == 0 and wanted > 0 { length + 1 } else { (changes - wanted).abs() }
}

// `appeal` scores a page for a position, given the pages that have been laid so far. It only
// chooses among pages that are known to lead to a good answer, so no claim depends on it.
pub fn shuffled(
  puzzle: Puzzle,
  previous: [Int?],
  wanted: Size,
  appeal: fn(Int, [Int], Int) -> F64,
) -> List<Int>? {
  proved require previous.size == puzzle.length and wanted <= puzzle.length < 32
  claim if result is some(order) { puzzle.is_solution(order) }
  claim every other: List<Int> {
    if puzzle.is_solution(other) {
      result is some(order)
        and order.size == puzzle.length
        and miss(changes_from(previous, order, 0), wanted, puzzle.length)
          <= miss(changes_from(previous, other, 0), wanted, puzzle.length)
    }
  }

  if puzzle.reprise is some(reprise) {
    return shuffled_folds(puzzle, reprise, previous, wanted, appeal)
  }

  costs: Costs = List.filled_by(puzzle.length, at => {
    List.filled_by(puzzle.pages, page => cost_at(previous, at, page))
  })

  layers = layers_for(puzzle, followers_in(puzzle), costs)
  prove every other: List<Int> {
    if puzzle.is_solution(other) {
      cost_from(costs, other, 0) == changes_from(previous, other, 0)
        and has_total(layers[0][other[0]], changes_from(previous, other, 0))
    }
  } by {
    solutions_finish(puzzle, costs, other, 0)
  }

  total = try nearest_total(layers[0], wanted, puzzle.length)
  walk(puzzle, costs, layers, total, (laid, page) => appeal(laid.size, laid, page))
}

// Lays the pivot first, and then the rest. A page that comes back is judged at its first position.
fn shuffled_folds(
  puzzle: Puzzle,
  reprise: Reprise,
  previous: [Int?],
  wanted: Size,
  appeal: fn(Int, [Int], Int) -> F64,
) -> List<Int>? {
  proved require previous.size == puzzle.length and wanted <= puzzle.length < 32
  proved require puzzle.reprise == reprise
  claim if result is some(order) { puzzle.is_solution(order) }
  claim every other: List<Int> {
    if puzzle.is_solution(other) {
      result is some(order)
        and order.size == puzzle.length
        and miss(changes_from(previous, order, 0), wanted, puzzle.length)
          <= miss(changes_from(previous, other, 0), wanted, puzzle.length)
    }
  }

  folds = folds_of(puzzle, reprise)
  costs = folded_costs(puzzle, reprise, previous)
  followers = followers_in(puzzle)
  layers = folds.map(fold => layers_for(fold, followers, costs))
  possible = layers.map(own => union_of(own[0], puzzle.all_pages()))
  prove every pivot in 0..puzzle.pages { are_layers(folds[pivot], costs, layers[pivot]) }
  prove every pivot in 0..puzzle.pages {
    every total in 0..32 {
      has_total(possible[pivot], total)
        == any page in 0..puzzle.pages { has_total(layers[pivot][0][page], total) }
    }
  }

  prove every other: List<Int> {
    if puzzle.is_solution(other) {
      has_total(possible[other[reprise.length - 1]], changes_from(previous, other, 0))
    }
  } by {
    (own, own_rest) = (other[reprise.length - 1], other[reprise.length..])
    solutions_fold(puzzle, reprise, folds, other)
    folded_costs_are_changes(puzzle, reprise, previous, costs, own_rest, other, 0)
    solutions_finish(folds[own], costs, own_rest, 0)
    prove has_total(layers[own][0][own_rest[0]], changes_from(previous, other, 0))
  }

  total = try nearest_total(possible, wanted, puzzle.length)
  pivot = best_next(puzzle, [], possible, total, (laid, page) => {
    appeal(reprise.length - 1, laid, page)
  })

  rest = walk(folds[pivot], costs, layers[pivot], total, (laid, page) => {
    appeal(reprise.source_of(reprise.length + laid.size), [pivot] + laid, page)
  })

  order = List.filled_by(puzzle.length, at => rest[folded_position(reprise, at)])
  prove is_rest_of(reprise, rest, order)
  proof folds_are_exact(puzzle, reprise, folds, pivot, rest, order)
  proof folded_costs_are_changes(puzzle, reprise, previous, costs, rest, order, 0)
  order
}

// A page that comes back may be a change at either of its positions, or at both.
fn folded_costs(puzzle: Puzzle, reprise: Reprise, previous: [Int?]) -> Costs {
  proved require puzzle.reprise == reprise and previous.size == puzzle.length
  claim are_folded_costs(puzzle, reprise, previous, result)

  List.filled_by(puzzle.length - reprise.length, at => {
    place = at + reprise.length
    List.filled_by(puzzle.pages, page => {
      cost_at(previous, place, page)
        + if reprise.is_echo(place) { cost_at(previous, place - reprise.start, page) } else { 0 }
    })
  })
}

// The possible number of changes that misses `wanted` by least.
fn nearest_total(possible: [Totals], wanted: Size, length: Size) -> Int? {
  claim if result is some(total) {
    0 <= total <= length and any totals in possible { has_total(totals, total) }
  }

  claim every index in 0..possible.size {
    every other in 0..length + 1 {
      if has_total(possible[index], other) {
        result is some(total) and miss(total, wanted, length) <= miss(other, wanted, length)
      }
    }
  }

  var nearest: Int? = none, least_miss = 0
  for total in 0..length + 1 {
    invariant if nearest is some(best) {
      0 <= best <= length
        and least_miss == miss(best, wanted, length)
        and any totals in possible { has_total(totals, best) }
    }

    this_miss = if total == 0 and wanted > 0 { length + 1 } else { (total - wanted).abs() }
    is_possible = possible.any(totals => has_total(totals, total))
    if is_possible and (nearest is none or this_miss < least_miss) {
      nearest = total
      least_miss = this_miss
    }
  }

  nearest
}

// Lays pages from first to last. The layers say which lead nowhere, so it never has to go back.
fn walk(
  puzzle: Puzzle,
  costs: Costs,
  layers: [Layer],
  total: Int,
  appeal: fn([Int], Int) -> F64,
) -> List<Int> {
  proved require puzzle.reprise is none
  proved require are_costs_for(puzzle, costs) and are_layers(puzzle, costs, layers)
  proved require any totals in layers[0] { has_total(totals, total) }
  claim puzzle.is_solution(result) and cost_from(costs, result, 0) == total

  var order = List<Int>(), left = total
  for at in 0..puzzle.length {
    invariant order.size == at and puzzle.is_lawful(order)
    invariant cost_from(costs, order, 0) + left == total and left < 32
    invariant if at == puzzle.length {
      left == 0
    } else {
      any page in 0..puzzle.pages {
        (at == 0 or puzzle.can_follow(order[at - 1], page))
          and can_finish(puzzle, costs, at, page, left)
      }
    }

    page = best_next(puzzle, order, layers[at], left, appeal)
    left -= costs[at][page]
    order.push(page)
  }

  order
}

fn best_next(
  puzzle: Puzzle,
  order: [Int],
  layer: Layer,
  left: Int,
  appeal: fn([Int], Int) -> F64,
) -> Int {
  proved require any page in 0..layer.size { is_option(puzzle, order, layer, left, page) }
  claim 0 <= result < layer.size and is_option(puzzle, order, layer, left, result)

  var best: Int? = none, best_appeal = 0.0
  for page in 0..layer.size {
    // The best so far is an option, and there's only none if no page so far was one.
    invariant if best is some(found) {
      0 <= found < layer.size and is_option(puzzle, order, layer, left, found)
    } else {
      every passed in 0..page { not is_option(puzzle, order, layer, left, passed) }
    }

    if not is_option(puzzle, order, layer, left, page) { continue }
    this_appeal = appeal(order, page)
    if best is none or this_appeal > best_appeal {
      best = page
      best_appeal = this_appeal
    }
  }

  // This is what shows that a walk never comes to a dead end.
  prove best is not none
  best else panic("it's proved that there's an option")
}

fn is_option(puzzle: Puzzle, order: [Int], layer: Layer, left: Int, page: Int) -> Bool {
  require 0 <= page < layer.size

  has_total(layer[page], left)
    and (order.is_empty() or puzzle.can_follow(order[order.size - 1], page))
}
