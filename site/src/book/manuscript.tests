import ./samples { plain, triangle }

fn count(manuscript: Manuscript) -> Text { manuscript.count_waltzes().decimal() }

test "the count follows the rules" {
  expect count(triangle()) == "10923"

  // Any of the three can stand at each of 14 positions.
  expect count(Manuscript { ..triangle(), rules: Rules { may_repeat: true } }) == "4782969"

  // Now Noon has to be every other bar, including the last.
  expect count(Manuscript { ..triangle(), rules: Rules { leap: 2 } }) == "0"
}

test "the count follows the bookmarks" {
  // 14 steps lead from a corner to another in (2^14 - 1) / 3 ways, and back to itself in one more.
  expect count(triangle().with_bookmark(1, 1)) == "5461"
  expect count(triangle().with_bookmark(1, 2)) == "5462"
  expect count(triangle().with_bookmark(0, 1)) == "0"
}

test "there's no waltz without an opening, an ending or any pages" {
  expect count(triangle().with_page(0, plain("Dawn", "A....."))) == "0"
  expect count(triangle().without_page(2)) == "0"
  expect count(Manuscript {}) == "0"
}

test "tearing out a page takes its bookmarks with it, and leaves the others" {
  torn = triangle().with_bookmark(0, 0).with_bookmark(1, 1).with_bookmark(2, 2).without_page(1)
  expect torn.pages.map(page => page.name) == ["Dawn", "Dusk"]
  expect torn.bookmarks[..3] == [0, none, 1]
}
