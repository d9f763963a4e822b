// Chooses among lawful pages, so that a waltz has phrases and doesn't harp on one bar. Nothing here
// can break a rule.
import random { Rng }
import ./manuscript { Manuscript, Page, all_positions }

pub type Taste { pages: List<Page>, previous: List<Int?>, restless: List<Int>, rng: Rng }

// The positions that should change are drawn beforehand. A waltz is laid from its first bar, so
// otherwise the changes would all be spent near the start.
pub fn Taste.new(manuscript: Manuscript, previous: [Int?], changes: Size, seed: Int) -> Taste {
  var rng = random.new(seed)
  sources = all_positions.map(at => manuscript.form.source_of(at))
  held = all_positions.filter(at => manuscript.bookmarks[at] is not none).map(at => sources[at])
  free = all_positions.filter(at => sources[at] == at and not held.has(at))

  // A bar that comes back counts twice, so it may not fit, and there's a spare for each.
  spares = manuscript.form.reprise?.length else 0
  var restless = List<Int>(), left = Int(changes)
  for at in rng.sample(free, changes + spares) {
    bars = sources.count(source => source == at)
    if bars > left { continue }
    restless.push(at)
    left -= bars
  }

  Taste { pages: copy manuscript.pages, previous, restless, rng }
}

// How much the book would like this page at a position, after those that it has laid.
pub fn Taste.appeal(edit self, at: Int, laid: [Int], page: Int) -> F64 {
  is_as_planned = (@previous[at] != page) == @restless.has(at)
  uses = laid.count(other => other == page) + @previous[at + 1..].count(other => other == page)
  is_same_chord = laid.last() is some(last) and @pages[last].bar.chord == @pages[page].bar.chord

  var score = 3.0 * @rng.float() + phrasing(@pages[page], at) - F64(uses)
  if is_as_planned { score += 100.0 }
  if is_same_chord { score -= 1.0 }
  score
}

// A waltz has two halves of eight bars, and takes a breath at every fourth.
fn phrasing(page: Page, at: Int) -> F64 {
  var score = 0.0
  if page.is_opening and at == 8 { score += 2.0 }
  if page.is_ending and at % 8 != 7 { score -= 3.0 }
  if (page.bar.notes().size <= 2) == (at % 4 == 3) { score += 1.5 }
  if page.bar.chord == :e_seventh and at is 7 | 14 { score += 2.0 }
  score
}
