// The page that's being written. The book doesn't change until it's kept.
import unicode
import widgets/dialog
import ../book/conjuring { conjure_neighbor }
import ../book/lacks { Side }
import ../book/manuscript { Manuscript, Page, most_pages }
import ../book/names { spare_name }
import ../music/bars { written }
import ./desk
import ./player

// `original` is the page as the editor opened, and `is_new` says that the book didn't have it.
pub data Draft { original: Page, is_new: Bool, page: Page }

pub var current: Draft? = none

pub fn open_page(page: Page, is_new: Bool = false) {
  player.stop()
  @current = Draft { original: page, is_new, page }
}

pub fn open_blank_page() {
  name = spare_name(desk.manuscript.pages)
  open_page(Page { name, bar: written(:a_minor, "A.....") }, is_new: true)
}

pub fn open_neighbor(page: Int, side: Side) {
  open_page(conjure_neighbor(desk.manuscript, page, side, desk.new_seed()), is_new: true)
}

pub fn rewrite(take page: Page) {
  if edit @current is some(draft) { draft.page = page }
}

// If another tab has changed the original or torn it out, the draft goes in as a new page.
pub fn Draft.index_in(self, manuscript: Manuscript) -> Int {
  if @is_new {
    manuscript.pages.size
  } else {
    manuscript.pages.find(@original) else manuscript.pages.size
  }
}

pub type Verdict = kept(Manuscript) | refused(reason: Text)

pub fn Draft.kept_in(self, manuscript: Manuscript) -> Verdict {
  index = @index_in(manuscript)
  name = unicode.trim(@page.name)
  if index == most_pages { return :refused("The book has no room for another page.") }
  if name.is_empty() { return :refused("Give the page a name.") }
  for other, page in manuscript.pages {
    if other != index and page.name == name { return :refused("Another page has that name.") }
  }

  :kept(manuscript.with_page(index, Page { ..@page, name }))
}

pub fn keep() {
  draft = @current else return
  :kept(revision) = draft.kept_in(desk.manuscript) else return
  desk.revise(revision)
  @current = none
}

pub fn tear_out() {
  index = @current?.index_in(desk.manuscript) else return
  if index < desk.manuscript.pages.size { desk.tear_out(index) }
  @current = none
}

pub action abandon() {
  skip if running

  draft = @current else return
  if draft.page == draft.original
      or await dialog.confirm("Discard your changes?", accept: "Discard", decline: "Keep writing") {
    @current = none
  }
}
