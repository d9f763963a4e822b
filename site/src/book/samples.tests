import ../music/bars { written }
import ../music/joins { Rules }
import ../orders/puzzle { Reprise }
import ./form { Form }
import ./manuscript { Manuscript, Page }
import ./starter { starter }

pub fn plain(name: Str, tune: Str) -> Page { Page { name, bar: written(:a_minor, tune) } }
pub fn opening(name: Str, tune: Str) -> Page { Page { ..plain(name, tune), is_opening: true } }
pub fn ending(name: Str, tune: Str) -> Page { Page { ..plain(name, tune), is_ending: true } }

// Each of these may follow either of the others, so a waltz is a walk of 15 steps from one corner
// of a triangle to another. There are (2^15 + 1) / 3 of those, which is 10,923.
pub fn triangle() -> Manuscript {
  Manuscript {
    pages: [opening("Dawn", "A....."), plain("Noon", "B....."), ending("Dusk", "c.....")],
  }
}

// A waltz of the triangle, with Dawn and Dusk by turns.
pub fn seesaw() -> List<Page> { List.filled_by(16, at => triangle().pages[at % 2 * 2]) }

// The triangle, after a page that no waltz can use. Tearing that out renumbers the others.
pub fn with_stray() -> Manuscript {
  Manuscript { pages: [plain("Stray", "a.....")] + triangle().pages }
}

// The editor couldn't make this book, but anyone can put it in a link.
pub fn misnamed() -> Manuscript {
  strays = [plain("Noon", "B....."), plain("", "A....."), plain("w".repeat(300), "A.....")]
  Manuscript { pages: triangle().pages + strays }
}

pub const mended_names: List<Text> = [
  "Dawn", "Noon", "Dusk", "Noon 2", "Bramble", "wwwwwwwwwwwwwwwwwwww",
]

// The starter, and at index 22 a page with both tags that no other joins.
pub fn with_hermit() -> Manuscript {
  hermit = Page {
    name: "Hermit",
    bar: written(:b_seventh, "C....."),
    is_opening: true,
    is_ending: true,
  }

  Manuscript { pages: starter.pages + [hermit], rules: Rules { leap: 2 } }
}

// The first bars come back at a bar, counting from 1.
pub fn back_at(bars: Int, bar: Int) -> Form {
  Form { reprise: Reprise { length: bars, start: bar - 1 } }
}

pub fn starter_in(form: Form) -> Manuscript { Manuscript { ..starter, form } }

// Pages that are each a single A4 over Am, and are tagged both ways.
pub fn all_alike(names: [Text]) -> Manuscript {
  Manuscript { pages: names.map(name => Page { ..opening(name, "A....."), is_ending: true }) }
}

// Bars 1 and 9 are both X or both Z, and the reprise and the bookmarks fix all the others.
pub fn two_waltzes() -> Manuscript {
  var manuscript = Manuscript { ..all_alike(["X", "Y", "Z"]), form: back_at(8, 9) }
  for at, page in [1, 0, 1, 0, 1, 2, 1] { manuscript = manuscript.with_bookmark(at + 1, page) }
  manuscript
}

// As many pages that are all alike as a book holds, in every order.
pub fn fullest() -> Manuscript {
  names = List.filled_by(64, page => "Page {page + 1}")
  Manuscript { ..all_alike(names), rules: Rules { may_repeat: true } }
}
