import ../music/joins { Rules }
import ./form { Form }
import ./manuscript { Page, Position }
import ./samples { triangle }

const noon = `{"name":"Noon","bar":{"chord":"a_minor","melody":[6,null,null,null,null,null]}},`

fn forged(part: Str, by: Str) -> Book? {
  parcel = json.encode(Parcel { manuscript: triangle(), order: List.filled(16, some(0)) })
  expect parcel.contains(part)
  unpack(codec.base64_url(parcel.replace_first(part, by)), 1)
}

test "a link brings back any book as it was" (
  page: Page,
  rules: Rules,
  form: Form,
  at: Position,
  seed: u8,
) {
  manuscript = Manuscript { ..triangle(), rules, form }.with_page(3, page).with_bookmark(at, 1)
  sent = Book.fresh(manuscript, seed)
  expect unpack(pack(sent), 256) == sent
}

test "a link is refused if it has a bar, a rule, a bookmark or a form that can't be" {
  (part, by) = each(
    (`"melody":[5,`, `"melody":[null,`),
    (`"melody":[5,`, `"melody":[13,`),
    (`"melody":[5,`, `"melody":[5,5,`),
    (`"a_minor"`, `"a_major"`),
    (`"leap":4`, `"leap":-1`),
    (`"leap":4`, `"leap":22`),
    (`"bookmarks":[null,`, `"bookmarks":[3,`),
    (`"bookmarks":[null,`, `"bookmarks":[`),
    (`"chords":[null,`, `"chords":[`),
    (`"chords":[null,`, `"chords":["a_major",`),
    (`"order":[0,`, `"order":[`),
  )
  expect forged(part, by) is none
}

test "a link from before there were forms has none" {
  opened = forged(`,"form":` + json.encode(Form {}), "") else panic("it was refused")
  expect opened.manuscript == triangle()
}

test "a link may hold 64 pages, and no more" {
  expect forged(`"pages":[`, `"pages":[` + noon.repeat(61))?.manuscript.pages.size == 64
  expect forged(`"pages":[`, `"pages":[` + noon.repeat(62)) is none
}

test "a link's order is mended, even if it names no page" {
  opened = forged(`"order":[0,0,`, `"order":[-1,99,`) else panic("it was refused")
  expect opened.manuscript == triangle() and opened.positions()[0] == 0
}

test "a link's reprise has 1 to 8 bars, comes after them, and ends by bar 16" {
  for bars in [Int.min_value(), -1, 0, 1, 4, 8, 9, Int.max_value()] {
    for start in [Int.min_value(), -1, 0, 1, 3, 4, 8, 9, 12, 13, 15, 16, Int.max_value()] {
      reprise = json.fill(`{"length":?,"start":?}`, bars, start)
      expect (forged(`"chords":`, `"reprise":` + reprise + `,"chords":`) is not none)
        == (1 <= bars <= 8 and bars <= start <= 16 - bars)
    }
  }
}
