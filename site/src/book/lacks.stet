// Works out why a page is in no waltz, and what kind of neighbor it lacks.
import ../music/edges { Side }
import ../orders/reach { Reach, has_way_from, has_way_to, is_place, reach_of }
import ./manuscript { Manuscript, Page, bars_in_waltz }

part lacks_proof

pub type Lack =
  | neighbor(Side)     // No other page joins it on this side.
  | way_through(Side)  // Some do, but they don't lead to an opening or an ending.
  | detour             // It lies between an opening and an ending, but never in just sixteen bars.

// What each page lacks. Bookmarks and the form are left out, since they come and go.
pub fn lacks_of(manuscript: Manuscript) -> List<List<Lack>> {
  claim result.size == manuscript.pages.size
  claim every page in 0..result.size {
    result[page].is_empty() == is_in_a_waltz(manuscript.bare(), page)
  }

  claim every page in 0..result.size {
    result[page].is_empty() or are_lacks_of(manuscript.bare(), page, result[page])
  }

  // Whatever its tags, an unusable page that no other joins is told that it lacks a neighbor.
  claim every page in 0..result.size {
    if is_alone(manuscript, page, :before) and is_alone(manuscript, page, :after) {
      result[page].is_empty()
        or result[page].has(:neighbor(:before))
        or result[page].has(:neighbor(:after))
    }
  }

  free = manuscript.bare()
  reach = reach_of(free.puzzle())
  var lacks = List<List<Lack>>()
  for page in 0..free.pages.size {
    proof lone_pages_are_cut_off(free, page)
    lacks.push(if is_used(free, reach, page) { [] } else { diagnose(free, reach, page) })
  }

  lacks
}

pub spec fn is_in_a_waltz(manuscript: Manuscript, page: Int) -> Bool {
  any at in 0..16 {
    any order: List<Int> { manuscript.is_waltz(order) and order[at] == page }
  }
}

// Just which lacks an unusable page has.
pub spec fn are_lacks_of(manuscript: Manuscript, page: Int, lacks: [Lack]) -> Bool {
  require 0 <= page < manuscript.pages.size

  (every side: Side {
    lacks.has(:neighbor(side))
        == (is_cut_off(manuscript, page, side) and is_alone(manuscript, page, side))
      and lacks.has(:way_through(side))
        == (is_cut_off(manuscript, page, side) and not is_alone(manuscript, page, side))
  })
    and lacks.has(:detour)
      == not (is_cut_off(manuscript, page, :before) or is_cut_off(manuscript, page, :after))
}

// An opening needs no way before it, and an ending none after it, but every page needs one or the
// other.
pub spec fn is_cut_off(manuscript: Manuscript, page: Int, side: Side) -> Bool {
  require 0 <= page < manuscript.pages.size

  tagged = manuscript.pages[page]
  if tagged.is_opening and tagged.is_ending {
    return not has_way(manuscript, page, :before) and not has_way(manuscript, page, :after)
  }

  not is_tagged(tagged, side) and not has_way(manuscript, page, side)
}

pub spec fn is_tagged(page: Page, side: Side) -> Bool {
  if side == :before { page.is_opening } else { page.is_ending }
}

// Whether two bars or more lead from the first of a waltz to this page, or from it to the last.
pub spec fn has_way(manuscript: Manuscript, page: Int, side: Side) -> Bool {
  any way: List<Int> {
    way.size >= 2 and match side {
      :before => manuscript.is_passage(0, way) and way[way.size - 1] == page
      :after => manuscript.is_passage(16 - way.size, way) and way[0] == page
    }
  }
}

pub spec fn is_alone(manuscript: Manuscript, page: Int, side: Side) -> Bool {
  every other in 0..manuscript.pages.size { not is_neighbor(manuscript, page, other, side) }
}

pub spec fn is_neighbor(manuscript: Manuscript, page: Int, other: Int, side: Side) -> Bool {
  pages = manuscript.pages
  0 <= page < pages.size and 0 <= other < pages.size and other != page and match side {
    :before => manuscript.rules.can_join(pages[other].bar, pages[page].bar)
    :after => manuscript.rules.can_join(pages[page].bar, pages[other].bar)
  }
}

fn is_used(manuscript: Manuscript, reach: Reach, page: Int) -> Bool {
  proved require every at in 0..16 {
    reach.has_place(at, page) == is_place(manuscript.puzzle(), at, page)
  }

  claim result == is_in_a_waltz(manuscript, page)

  for at in 0..bars_in_waltz {
    if reach.has_place(at, page) { return true }
  }

  prove every at in 0..16 {
    every order: List<Int> {
      if manuscript.is_waltz(order) { order[at] != page }
    }
  } by {
    prove not is_place(manuscript.puzzle(), at, page)
  }

  false
}

fn diagnose(manuscript: Manuscript, reach: Reach, page: Int) -> List<Lack> {
  proved require 0 <= page < manuscript.pages.size and reach.marks_ways_of(manuscript.puzzle())
  proved require manuscript.is_bare()
  claim result.size > 0 and are_lacks_of(manuscript, page, result)

  proof reach_shows_ways_before(manuscript, reach, page)
  proof reach_shows_ways_after(manuscript, reach, page)

  // A page with both tags leads out on each side by itself, but one bar is no way through.
  is_stranded =
    Side.all.all(side => leads_out(reach, page, side) and not is_linked(reach, page, side))
  var lacks = List<Lack>()
  for side in Side.all {
    if leads_out(reach, page, side) and not is_stranded { continue }
    has_none = neighbors(manuscript, page, side).is_empty()
    lacks.push(if has_none { :neighbor(side) } else { :way_through(side) })
  }

  if lacks.is_empty() { [:detour] } else { lacks }
}

// Whether some pages lead from this one back to an opening, or on to an ending.
pub fn leads_out(reach: Reach, page: Int, side: Side) -> Bool {
  match side {
    :before => reach.from_start.any(row => row[page])
    :after => reach.to_end.any(row => row[page])
  }
}

// The same, by way of at least one join.
fn is_linked(reach: Reach, page: Int, side: Side) -> Bool {
  match side {
    :before => reach.from_start[1..].any(row => row[page])
    :after => reach.to_end[..bars_in_waltz - 1].any(row => row[page])
  }
}

// The names of the other pages that may stand on one side of a page.
pub fn neighbors(manuscript: Manuscript, page: Int, side: Side) -> List<Text> {
  require 0 <= page < manuscript.pages.size
  claim result.is_empty() == is_alone(manuscript, page, side)
  claim result
    == range_list(0, manuscript.pages.size)
      .filter(other => is_neighbor(manuscript, page, other, side))
      .map(other => manuscript.pages[other].name)

  var names = List<Text>()
  for index, other in manuscript.pages {
    (from, to) = if side == :before { (Int(index), page) } else { (page, Int(index)) }
    if index != page and manuscript.can_follow(from, to) { names.push(other.name) }
  }

  names
}

pub type MissingTags = opening | ending | both

// No neighbor can help while the whole book lacks a tag.
pub fn missing_tags(pages: [Page]) -> MissingTags? {
  match (pages.any(page => page.is_opening), pages.any(page => page.is_ending)) {
    (true, true) => none
    (false, true) => :opening
    (true, false) => :ending
    (false, false) => :both
  }
}

// The sides on which a new page might help.
pub fn Lack.sides(self) -> List<Side> {
  match self {
    :neighbor(side) | :way_through(side) => [side]
    :detour => [:before, :after]
  }
}
