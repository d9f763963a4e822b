import ./samples { plain, triangle }

fn new_draft(name: Str) -> Draft {
  page = plain(name, "A.....")
  Draft { original: page, is_new: true, page }
}

fn refusal_of(name: Str) -> Refusal? {
  if new_draft(name).kept_in(triangle()) is :refused(refusal) { refusal } else { none }
}

test refusal_of {
  " \u{a0}"                => :no_name
  " Dusk"                  => :taken_name
  " Twenty letters, just " => none
  "Twenty-one letters, O"  => :long_name
}

// Another tab can fill the book while a new page is being written.
test "a full book takes no new page, though its own can be rewritten" {
  full = Manuscript { pages: List.filled_by(64, index => plain("{index}", "A.....")) }
  draft = new_draft("Owl")
  expect draft.kept_in(full) == :refused(:no_room)
  expect Draft { ..draft, original: full.pages[63], is_new: false }.kept_in(full)
    == :kept(full.with_page(63, draft.page))
}
