import ./lacks { lacks_of }
import ./manuscript { Manuscript }
import ./starter { starter }

fn count(form: Form) -> Text { Manuscript { ..starter, form }.count_waltzes().decimal() }

const cadences = Form {}.with_chord(7, :e_seventh).with_chord(14, :e_seventh)

test "the count follows the chords that are asked for" {
  expect count(Form {}) == "14619984946324"
  expect count(cadences) == "805738833440"
  expect count(Form {}.with_chord(3, :b_seventh)) == "0"
}

test "the form makes no wallflower" (form: Form) {
  expect lacks_of(Manuscript { ..starter, form }) == lacks_of(starter)
}

test "the form outlasts tearing out a page, and lifting the bookmarks" {
  manuscript = Manuscript { ..starter, form: cadences }.with_bookmark(0, 1)
  expect manuscript.without_page(3).form == cadences
  expect manuscript.without_bookmarks().form == cadences
}
