// What a Reach says about a page's ways, and why a page that's alone has none.
part of lacks

proof fn reach_shows_ways_before(manuscript: Manuscript, reach: Reach, page: Int) {
  require 0 <= page < manuscript.pages.size and reach.marks_ways_of(manuscript.puzzle())
  require manuscript.is_bare()
  claim reach.from_start[0][page] == manuscript.pages[page].is_opening
  claim has_way(manuscript, page, :before) == any at in 1..16 { reach.from_start[at][page] }

  prove manuscript.puzzle().is_passage(0, [page]) == manuscript.pages[page].is_opening

  // A way's length says at which position it leaves the page.
  prove every way: List<Int> {
    if way.size >= 2 and manuscript.is_passage(0, way) and way[way.size - 1] == page {
      has_way_to(manuscript.puzzle(), way.size - 1, page) and reach.from_start[way.size - 1][page]
    }
  }
}

proof fn reach_shows_ways_after(manuscript: Manuscript, reach: Reach, page: Int) {
  require 0 <= page < manuscript.pages.size and reach.marks_ways_of(manuscript.puzzle())
  require manuscript.is_bare()
  claim reach.to_end[15][page] == manuscript.pages[page].is_ending
  claim has_way(manuscript, page, :after) == any at in 0..15 { reach.to_end[at][page] }

  prove manuscript.puzzle().is_passage(15, [page]) == manuscript.pages[page].is_ending

  prove every way: List<Int> {
    if way.size >= 2 and manuscript.is_passage(16 - way.size, way) and way[0] == page {
      has_way_from(manuscript.puzzle(), 16 - way.size, page) and reach.to_end[16 - way.size][page]
    }
  }
}

// Any way that such a page has is just itself repeated, and sixteen of it would be a waltz.
proof fn lone_pages_are_cut_off(manuscript: Manuscript, page: Int) {
  require 0 <= page < manuscript.pages.size
  require manuscript.is_bare()
  claim if is_alone(manuscript, page, :before) and is_alone(manuscript, page, :after) {
    is_in_a_waltz(manuscript, page)
      or is_cut_off(manuscript, page, :before)
      or is_cut_off(manuscript, page, :after)
  }

  if not (is_alone(manuscript, page, :before) and is_alone(manuscript, page, :after)) { return }
  if is_cut_off(manuscript, page, :before) or is_cut_off(manuscript, page, :after) { return }
  prove every way: List<Int> {
    if way.size >= 2 and manuscript.is_passage(0, way) and way[way.size - 1] == page {
      manuscript.pages[page].is_opening and manuscript.can_follow(page, page)
    }
  } by {
    // It ends with the page, so it began with it.
    keeps_to_itself(manuscript, page, 0, way, way.size - 1)
  }

  prove every way: List<Int> {
    if way.size >= 2 and manuscript.is_passage(16 - way.size, way) and way[0] == page {
      manuscript.pages[page].is_ending and manuscript.can_follow(page, page)
    }
  } by {
    keeps_to_itself(manuscript, page, 16 - way.size, way, way.size - 1)
  }

  repeated = List.filled(16, page)
  prove manuscript.is_waltz(repeated) and repeated[0] == page
}

proof fn keeps_to_itself(manuscript: Manuscript, page: Int, first: Int, way: [Int], at: Int) {
  require is_alone(manuscript, page, :before) and is_alone(manuscript, page, :after)
  require manuscript.is_passage(first, way) and 0 <= at < way.size
  decreases at
  claim (way[at] == page) == (way[0] == page)

  if at > 0 { keeps_to_itself(manuscript, page, first, way, at - 1) }
}
