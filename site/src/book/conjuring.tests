import ../music/joins { Harmony, Rules }
import ./lacks { lacks_of }
import ./samples { triangle }
import ./starter { starter }

fn is_rescued(manuscript: Manuscript, page: Int, side: Side, seed: Int) -> Bool {
  neighbor = conjure_neighbor(manuscript, page, side, seed)
  lacks_of(manuscript.with_page(manuscript.pages.size, neighbor))[page].is_empty()
}

// Keeps each conjured page, taking the offered sides in turn, for at most this many pages.
fn is_rescued_within(most: Int, manuscript: Manuscript, page: Int) -> Bool {
  var grown = manuscript
  for press in 0..most {
    sides = lacks_of(grown)[page].flat_map(lack => lack.sides())
    if sides.is_empty() { break }
    grown = grown.with_page(
      grown.pages.size,
      conjure_neighbor(grown, page, sides[press % sides.size], press),
    )
  }

  lacks_of(grown)[page].is_empty()
}

test "one conjured page brings each of the starter's wallflowers into a waltz" {
  seed = each(0..4)
  expect is_rescued(starter, 20, :after, seed) and is_rescued(starter, 21, :before, seed)
}

test "a conjured page can be a detour, an opening or an ending" {
  expect is_rescued(Manuscript { ..triangle(), rules: Rules { leap: 2 } }, 0, :after, 1)
  expect is_rescued(triangle().without_page(0), 0, :before, 1)
  expect is_rescued(triangle().without_page(2), 0, :after, 1)
}

test "a conjured page always joins the one that lacked it" (rules: Rules, page: Page, side: Side) {
  neighbor = conjure_neighbor(Manuscript { pages: [page], rules }, 0, side, 1)
  (from, to) = if side == :before { (neighbor, page) } else { (page, neighbor) }
  expect rules.can_join(from.bar, to.bar)
}

// Under Spiral, every way from the first book's openings through Nettle to its endings is too long.
test "conjuring brings in a page that's too far from the openings and the endings" {
  expect is_rescued_within(5, Manuscript { ..starter, rules: Rules { harmony: :spiral } }, 16)
}

// Tight rules and few tags make for ways that are far too short or far too long.
fn random_book(seed: u32) -> Manuscript {
  var rng = random.new(seed)
  pages = List.filled_by(rng.between(1, 24), index => Page {
    name: "{index}",
    bar: Bar {
      chord: Chord.all[rng.below(Chord.all.size)],
      melody: [rng.below(13), none, none, none, rng.below(13), none],
    },
    is_opening: rng.chance(0.1),
    is_ending: rng.chance(0.1),
  })

  harmony = Harmony.all[rng.below(Harmony.all.size)]
  Manuscript { pages, rules: Rules { leap: rng.below(5), harmony, may_repeat: rng.chance(0.2) } }
}

test "five conjured pages are enough for any wallflower" (seed: u32) {
  manuscript = random_book(seed)
  for page in 0..manuscript.pages.size { expect is_rescued_within(5, manuscript, page) }
}
