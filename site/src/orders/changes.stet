// Works out how many positions a solution can change, compared with the order before it. In that
// earlier order, none marks a position whose page has gone.
import ./puzzle { Puzzle }

// The number of positions, from `at` to the end, whose page isn't the one that was there before.
pub spec fn changes_from(previous: [Int?], order: [Int], at: Int) -> Int {
  require previous.size == order.size and at >= 0
  decreases order.size - at
  claim 0 <= result <= max(0, order.size - at)

  if at >= order.size { return 0 }
  changes_from(previous, order, at + 1) + if previous[at] == order[at] { 0 } else { 1 }
}

pub proof fn no_changes_means_same(previous: [Int?], order: [Int], at: Int) {
  require previous.size == order.size and 0 <= at <= order.size
  decreases order.size - at
  claim (changes_from(previous, order, at) == 0)
    == every later in at..order.size { previous[later] == order[later] }

  if at < order.size { no_changes_means_same(previous, order, at + 1) }
}

// Whether an order can have `page` at `at`, and make just this many changes from there to the end.
pub spec fn can_finish(puzzle: Puzzle, previous: [Int?], at: Int, page: Int, changes: Int) -> Bool {
  require previous.size == puzzle.length
  decreases puzzle.length - at
  claim if result { 0 <= changes <= puzzle.length - at }

  if not (0 <= at < puzzle.length and 0 <= page < puzzle.pages) { return false }
  if not puzzle.can_stand(at, page) { return false }
  left = changes - if previous[at] == page { 0 } else { 1 }
  if at + 1 == puzzle.length { return left == 0 }
  any next in 0..puzzle.pages {
    puzzle.can_follow(page, next) and can_finish(puzzle, previous, at + 1, next, left)
  }
}

// The answers of `can_finish` for one position, by page and then by number of changes.
pub type Layer = List<List<Bool>>

pub spec fn is_layer(puzzle: Puzzle, previous: [Int?], at: Int, layer: Layer) -> Bool {
  require previous.size == puzzle.length

  layer.size == puzzle.pages
    and every page in 0..puzzle.pages { is_row(puzzle, previous, at, page, layer[page]) }
}

pub spec fn is_row(puzzle: Puzzle, previous: [Int?], at: Int, page: Int, row: [Bool]) -> Bool {
  require previous.size == puzzle.length

  row.size == puzzle.length + 1 and every changes in 0..row.size {
    row[changes] == can_finish(puzzle, previous, at, page, changes)
  }
}

pub fn layers_for(puzzle: Puzzle, previous: [Int?]) -> List<Layer> {
  proved require previous.size == puzzle.length
  claim result.size == puzzle.length
  claim every at in 0..puzzle.length { is_layer(puzzle, previous, at, result[at]) }

  var layers = List<Layer>.filled(puzzle.length, [])
  for at in reverse 0..puzzle.length {
    later: Layer = if at + 1 == puzzle.length { [] } else { layers[at + 1] }
    layers[at] = layer_at(puzzle, previous, at, later)
  }

  layers
}

fn layer_at(puzzle: Puzzle, previous: [Int?], at: Size, later: Layer) -> Layer {
  proved require previous.size == puzzle.length and at < puzzle.length
  proved require at + 1 == puzzle.length or is_layer(puzzle, previous, at + 1, later)
  claim is_layer(puzzle, previous, at, result)

  var layer: Layer = []
  for page in 0..puzzle.pages {
    var row = List<Bool>()
    for changes in 0..puzzle.length + 1 {
      invariant every done in 0..changes {
        row[done] == can_finish(puzzle, previous, at, page, done)
      }

      row.push(finishes(puzzle, previous, at, page, changes, later))
    }

    layer.push(row)
  }

  layer
}

fn finishes(
  puzzle: Puzzle,
  previous: [Int?],
  at: Size,
  page: Int,
  changes: Int,
  later: Layer,
) -> Bool {
  proved require previous.size == puzzle.length
    and at < puzzle.length
    and 0 <= changes <= puzzle.length
  proved require at + 1 == puzzle.length or is_layer(puzzle, previous, at + 1, later)
  claim result == can_finish(puzzle, previous, at, page, changes)

  left = changes - if previous[at] == page { 0 } else { 1 }
  if left < 0 or not puzzle.can_stand(at, page) { return false }
  if at + 1 == puzzle.length { return left == 0 }
  for next in 0..puzzle.pages {
    if later[next][left] and puzzle.can_follow(page, next) { return true }
  }

  false
}

// No solution is missed.
pub proof fn solutions_finish(puzzle: Puzzle, previous: [Int?], order: [Int], at: Int) {
  require previous.size == puzzle.length and puzzle.is_solution(order) and 0 <= at < puzzle.length
  decreases puzzle.length - at
  claim can_finish(puzzle, previous, at, order[at], changes_from(previous, order, at))

  if at + 1 < puzzle.length { solutions_finish(puzzle, previous, order, at + 1) }
}
