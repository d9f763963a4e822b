// The page that's being written. The book doesn't change until it's kept.
import router
import widgets/dialog
import ../book/conjuring { conjure_neighbor }
import ../book/drafts { Draft }
import ../book/manuscript { Page }
import ../book/names { spare_name }
import ../music/bars { written }
import ../music/edges { Side }
import ./desk
import ./edits
import ./player
import ./saving

pub var current: Draft? = none

live has_changes = @current is some(draft) and draft.page != draft.original

task guard_unsaved_work {
  run while @has_changes or saving.has_failed

  await router.ask_before_leaving("Leave without saving?")
}

pub fn open_page(page: Page, is_new: Bool = false) {
  player.stop()
  @current = Draft { original: page, is_new, page }
}

pub fn open_blank_page() {
  name = spare_name(desk.manuscript.pages)
  open_page(Page { name, bar: written(:a_minor, "A.....") }, is_new: true)
}

pub fn open_neighbor(page: Int, side: Side) {
  open_page(conjure_neighbor(desk.manuscript, page, side, desk.new_seed()), is_new: true)
}

pub fn rewrite(take page: Page) {
  if edit @current is some(draft) { draft.page = page }
}

pub fn keep() {
  draft = @current else return
  :kept(revision) = draft.kept_in(desk.manuscript) else return
  if edits.set_manuscript(revision) { @current = none }
}

pub fn tear_out() {
  index = @current?.find_original(desk.manuscript) else return
  if edits.set_manuscript(desk.manuscript.without_page(index)) { @current = none }
}

pub action abandon() {
  skip if running

  if not @has_changes
      or await dialog.confirm("Discard your changes?", accept: "Discard", decline: "Keep writing") {
    @current = none
  }
}
