// How a page of a remembered waltz is known again, after the book has been edited.
import ./manuscript { Manuscript, Page }
import ./names { are_well_named }

// A page as it was last written. Once it has left the book, another may be rewritten into its twin,
// and mustn't be taken for it. `twins` has the edition of each such twin, with the latest last.
pub data Likeness { page: Page, twins: List<Int> = [] }

// Whether a page that looks like this one, in this edition, is known to be another.
pub fn Likeness.has_twin_in(self, edition: Int) -> Bool { @twins.last() == edition }

// The likeness once the book has changed. The reverse change gives it back, so Undo and Redo need
// no care of their own, in this tab or another.
pub fn Likeness.after_edit(self, before: Manuscript, after: Manuscript) -> Likeness {
  proved require are_well_named(before.pages) and are_well_named(after.pages)

  // Opening another book never rewrites a page.
  claim if before.edition != after.edition { result == self }

  // Nor does an edit that only adds pages, only takes them away, or leaves them alone.
  claim if before.pages.all(page => after.pages.has(page)) { result == self }
  claim if after.pages.all(page => before.pages.has(page)) { result == self }

  // A page that had gone never takes another's writing, even if that was its twin.
  claim if not before.pages.has(@page) or @has_twin_in(before.edition) { result.page == @page }

  // When one page is rewritten, its likeness follows it, and no other becomes it.
  claim every index in 0..before.pages.size {
    if is_one_rewrite(before, after, index) {
      if @page == before.pages[index] and not @has_twin_in(before.edition) {
        result == Likeness { ..self, page: after.pages[index] }
      } else {
        result.page == @page
          and if @page == after.pages[index] { result.has_twin_in(after.edition) }
      }
    }
  }

  if before.edition != after.edition { return self }
  if rewritten_as(before.pages, after.pages, @page) is some(page) {
    if not @has_twin_in(before.edition) { return Likeness { ..self, page } }

    // It was the twin that was rewritten, and not this page. So that's no longer a twin.
    return Likeness { ..self, twins: @twins[..@twins.size - 1] }
  }

  // Another page has just become this one's twin if the edit, read backward, rewrites a page like
  // this one. That's also what the reverse edit asks above, so it's sure to drop the twin again.
  if rewritten_as(after.pages, before.pages, @page) is none { return self }
  Likeness { ..self, twins: @twins + [after.edition] }
}

spec fn is_one_rewrite(before: Manuscript, after: Manuscript, index: Int) -> Bool {
  before.edition == after.edition
    and before.pages.size == after.pages.size
    and every at in 0..before.pages.size { (before.pages[at] != after.pages[at]) == (at == index) }
}

// What a page has become, if it was renamed or rewritten. A tab that has slept finds several edits
// at once, so a page is known by its name, or else by its place if little else has changed there.
// A wrong answer would bring back a waltz that never was, so it's warier than
// `Manuscript.guess_index_in`. It can't ask for the very same page, as `Draft.find_original` does,
// or every rewrite would lose the waltzes that have that page.
fn rewritten_as(before: [Page], after: [Page], page: Page) -> Page? {
  index = try before.find(page)
  if after.first_where(other => other.name == page.name) is some(namesake) {
    return if namesake == page { none } else { namesake }
  }

  heir = try after.get(index)
  if before.any(other => other.name == heir.name) { return none }
  if heir.bar == page.bar or differ_only_at(before, after, index) { heir } else { none }
}

fn differ_only_at(before: [Page], after: [Page], index: Int) -> Bool {
  require 0 <= index < before.size

  before.size == after.size
    and before[..index] == after[..index]
    and before[index + 1..] == after[index + 1..]
}

pub proof fn likeness_comes_back(likeness: Likeness, before: Manuscript, after: Manuscript) {
  require are_well_named(before.pages) and are_well_named(after.pages)
  claim likeness.after_edit(before, after).after_edit(after, before) == likeness
}
