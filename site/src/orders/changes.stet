// Works out how many positions a solution can change, compared with the order before it. In that
// earlier order, none marks a position whose page has gone.
import ./followers { Followers, is_list_of }
import ./puzzle { Puzzle }

// The number of positions, from `at` to the end, whose page isn't the one that was there before.
pub spec fn changes_from(previous: [Int?], order: [Int], at: Int) -> Int {
  require previous.size == order.size and at >= 0
  decreases order.size - at
  claim 0 <= result <= max(0, order.size - at)

  if at >= order.size { return 0 }
  changes_from(previous, order, at + 1) + if previous[at] == order[at] { 0 } else { 1 }
}

pub proof fn no_changes_means_same(previous: [Int?], order: [Int], at: Int) {
  require previous.size == order.size and 0 <= at <= order.size
  decreases order.size - at
  claim (changes_from(previous, order, at) == 0)
    == every later in at..order.size { previous[later] == order[later] }

  if at < order.size { no_changes_means_same(previous, order, at + 1) }
}

// By position and then by page, the changes that putting it there would make. A position of a fold
// may stand for two of the whole order.
pub type Cost = Int where 0 <= it <= 2
pub type Costs = List<List<Cost>>

pub fn cost_at(previous: [Int?], at: Int, page: Int) -> Cost {
  require 0 <= at < previous.size

  if previous[at] == page { 0 } else { 1 }
}

pub spec fn are_costs_for(puzzle: Puzzle, costs: Costs) -> Bool {
  costs.size == puzzle.length and every row in costs { row.size == puzzle.pages }
}

pub spec fn cost_in(costs: Costs, at: Int, page: Int) -> Int {
  claim 0 <= result <= 2

  if 0 <= at < costs.size and 0 <= page < costs[at].size { costs[at][page] } else { 0 }
}

pub spec fn cost_from(costs: Costs, order: [Int], at: Int) -> Int {
  require at >= 0
  decreases order.size - at
  claim result >= 0

  if at >= order.size {
    0
  } else {
    cost_from(costs, order, at + 1) + cost_in(costs, at, order[at])
  }
}

// Whether an order can have `page` at `at`, and make just this many changes from there to the end.
pub spec fn can_finish(puzzle: Puzzle, costs: Costs, at: Int, page: Int, changes: Int) -> Bool {
  decreases puzzle.length - at
  claim if result { changes >= 0 }

  if not (0 <= at < puzzle.length and 0 <= page < puzzle.pages) { return false }
  if not puzzle.can_stand(at, page) { return false }
  left = changes - cost_in(costs, at, page)
  if at + 1 == puzzle.length { return left == 0 }
  any next in 0..puzzle.pages {
    puzzle.can_follow(page, next) and can_finish(puzzle, costs, at + 1, next, left)
  }
}

// A set of numbers of changes, with a bit for each. A reprise makes a puzzle for every page, so
// they're all worked out at once.
pub type Totals = u32

pub fn has_total(totals: Totals, total: Int) -> Bool {
  0 <= total < 32 and (totals >> total) & 1 == 1
}

// The answers of `can_finish` for one position, by page.
pub type Layer = List<Totals>

pub spec fn is_layer(puzzle: Puzzle, costs: Costs, at: Int, layer: Layer) -> Bool {
  layer.size == puzzle.pages
    and every page in 0..puzzle.pages { are_totals(puzzle, costs, at, page, layer[page]) }
}

pub spec fn are_totals(puzzle: Puzzle, costs: Costs, at: Int, page: Int, totals: Totals) -> Bool {
  every changes in 0..32 {
    has_total(totals, changes) == can_finish(puzzle, costs, at, page, changes)
  }
}

pub spec fn are_layers(puzzle: Puzzle, costs: Costs, layers: [Layer]) -> Bool {
  layers.size == puzzle.length
    and every at in 0..puzzle.length { is_layer(puzzle, costs, at, layers[at]) }
}

pub fn layers_for(puzzle: Puzzle, followers: Followers, costs: Costs) -> List<Layer> {
  proved require followers.are_for(puzzle) and are_costs_for(puzzle, costs)
  claim are_layers(puzzle, costs, result)

  var layers = List<Layer>.filled(puzzle.length, [])
  for at in reverse 0..puzzle.length {
    later: Layer = if at + 1 == puzzle.length { [] } else { layers[at + 1] }
    layers[at] = layer_at(puzzle, followers, costs, at, later)
  }

  layers
}

fn layer_at(puzzle: Puzzle, followers: Followers, costs: Costs, at: Size, later: Layer) -> Layer {
  proved require followers.are_for(puzzle) and are_costs_for(puzzle, costs) and at < puzzle.length
  proved require at + 1 == puzzle.length or is_layer(puzzle, costs, at + 1, later)
  claim is_layer(puzzle, costs, at, result)

  is_last = at + 1 == puzzle.length
  unions = followers.lists.map(list => if is_last { Totals(1) } else { union_of(later, list) })
  prove every page in 0..puzzle.pages {
    are_totals_after(puzzle, costs, at, page, unions[followers.list_of[page]])
  } by {
    list = followers.lists[followers.list_of[page]]
    if not is_last {
      followers_finish(puzzle, costs, at, page, later, list, unions[followers.list_of[page]])
    }
  }

  List.filled_by(puzzle.pages, page => {
    totals_with(puzzle, costs, at, page, unions[followers.list_of[page]])
  })
}

// Adds a page's own cost to each of the totals that can come after it.
fn totals_with(puzzle: Puzzle, costs: Costs, at: Size, page: Size, after: Totals) -> Totals {
  proved require are_costs_for(puzzle, costs) and at < puzzle.length and page < puzzle.pages
  proved require are_totals_after(puzzle, costs, at, page, after)
  claim are_totals(puzzle, costs, at, page, result)

  if not puzzle.fits[at][page] { return 0 }
  after << costs[at][page]
}

spec fn are_totals_after(puzzle: Puzzle, costs: Costs, at: Int, page: Int, after: Totals) -> Bool {
  every left in 0..32 {
    has_total(after, left)
      == if at + 1 == puzzle.length {
        left == 0
      } else {
        any next in 0..puzzle.pages {
          puzzle.can_follow(page, next) and can_finish(puzzle, costs, at + 1, next, left)
        }
      }
  }
}

proof fn followers_finish(
  puzzle: Puzzle,
  costs: Costs,
  at: Int,
  page: Int,
  later: Layer,
  list: [Size],
  union: Totals,
) {
  require 0 <= page < puzzle.pages
    and at + 1 < puzzle.length
    and is_layer(puzzle, costs, at + 1, later)
  require is_list_of(puzzle.joins[page], list) and every next in list { next < puzzle.pages }
  require every total in 0..32 {
    has_total(union, total) == any next in list { has_total(later[next], total) }
  }

  claim are_totals_after(puzzle, costs, at, page, union)
}

// The totals of some pages, all together.
pub fn union_of(layer: Layer, pages: [Size]) -> Totals {
  proved require every page in pages { page < layer.size }
  claim every total in 0..32 {
    has_total(result, total) == any page in pages { has_total(layer[page], total) }
  }

  var union: Totals = 0
  for page in pages { union |= layer[page] }
  union
}

// No solution is missed.
pub proof fn solutions_finish(puzzle: Puzzle, costs: Costs, order: [Int], at: Int) {
  require puzzle.is_solution(order) and 0 <= at < puzzle.length
  decreases puzzle.length - at
  claim can_finish(puzzle, costs, at, order[at], cost_from(costs, order, at))

  if at + 1 < puzzle.length { solutions_finish(puzzle, costs, order, at + 1) }
}
