// A page that's being written, and what keeping it would make of the book.
import unicode
import ./manuscript { Manuscript, Page, most_pages }
import ./names { are_well_named, is_name }

// `original` is the page as the editor opened, and `is_new` says that the book didn't have it.
pub data Draft { original: Page, is_new: Bool, page: Page }

pub table Refusal | reason: Str {
  no_room         | "The book has no room for another page."
  no_name         | "Give the page a name."
  long_name       | "Give the page a shorter name."
  taken_name      | "Another page has that name."
}

pub type Verdict = kept(Manuscript) | refused(Refusal)

// Where the page that was opened is now. It has to be just as it was, since keeping the draft or
// tearing it out would otherwise destroy another tab's work. `Manuscript.guess_index_in` and
// `rewritten_as` follow a page through a rewrite, as nothing that's written depends on them.
pub fn Draft.find_original(self, manuscript: Manuscript) -> Int? {
  claim if result is some(index) { 0 <= index < manuscript.pages.size }

  // It finds the very page that was opened, and never another.
  claim if are_well_named(manuscript.pages) {
    every index, page in manuscript.pages {
      (result == index) == (page == @original and not @is_new)
    }
  }

  if @is_new { return none }
  try manuscript.pages.find(@original)
}

// The index that the draft would have if it were kept. If another tab has changed the original or
// torn it out, the draft goes in as a new page.
pub fn Draft.place_in(self, manuscript: Manuscript) -> Int {
  claim 0 <= result <= manuscript.pages.size
  claim if are_well_named(manuscript.pages) {
    every index, page in manuscript.pages {
      (result == index) == (page == @original and not @is_new)
    }
  }

  @find_original(manuscript) else manuscript.pages.size
}

pub fn Draft.kept_in(self, manuscript: Manuscript) -> Verdict {
  spec place = @place_in(manuscript)
  spec typed = unicode.trim(@page.name)
  claim (result is :kept(_))
    == (place < 64
      and is_name(typed)
      and every other, page in manuscript.pages { other == place or page.name != typed })
  claim if result is :kept(revision) {
    revision == manuscript.with_page(place, Page { ..@page, name: typed })
  }

  // So the book never has to rename a page that the editor let through.
  claim if result is :kept(revision) and are_well_named(manuscript.pages) {
    are_well_named(revision.pages)
  }

  index = @place_in(manuscript)
  name = unicode.trim(@page.name)
  if index == most_pages { return :refused(:no_room) }
  if name.is_empty() { return :refused(:no_name) }
  if not is_name(name) { return :refused(:long_name) }
  for other, page in manuscript.pages {
    if other != index and page.name == name { return :refused(:taken_name) }
  }

  :kept(manuscript.with_page(index, Page { ..@page, name }))
}
