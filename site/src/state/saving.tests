// Saving and reloading. Nothing that the composer has made may be lost without a word.
import json
import test_tabs { css, open_blank_tab, open_tab, wait }
import ../book/form { Form }
import ../book/samples { mended_names, misnamed, triangle, with_stray }
import ../sound/band { Band }
import ../visits { Edit, Silence, form_in, make, open_with, pages_in, waltz_in, work_in }

with test_tabs, Band = Silence {}

test "the waltz and the dial outlast a reload" {
  tab = open_tab("/")
  tab.type("Nervousness", "9")
  tab.click("Shuffle now")
  before = waltz_in(tab)
  tab.reload()
  expect waltz_in(tab) == before and tab.value("Nervousness") == "9"
}

test "a newcomer's first waltz outlasts a reload" {
  tab = open_tab("/")
  first = waltz_in(tab)
  tab.reload()
  expect waltz_in(tab) == first and waltz_in(open_tab("/")) == first
  tab.click("Shuffle now")
  expect waltz_in(tab) != first and waltz_in(open_tab("/")) == waltz_in(tab)
}

test "a waltz that an edit has mended is the one that comes back after a reload" {
  tab = open_tab("/")
  tab.type("Widest leap", "1")
  tab.type("Widest leap", "9")
  mended = waltz_in(tab)
  tab.reload()
  expect waltz_in(tab) == mended
}

test "a reload keeps the waltz even if the pages were renumbered without this tab hearing" {
  tab = open_with(with_stray())
  tab.click("Shuffle now")
  shown = waltz_in(tab)
  tab.store(:local, "manuscript", json.encode(triangle()), is_heard: false)
  tab.reload()
  expect waltz_in(tab) == shown and not pages_in(tab).has("Stray")
}

test "a tab that was open before tabs kept their own waltzes reloads at the saved one" {
  tab = open_tab("/")
  tab.click("Shuffle now")
  shown = waltz_in(tab)
  tab.store(:session, "open book", none)
  tab.reload()
  expect waltz_in(tab) == shown
}

test "the browser asks before a half-written page is left" {
  tab = open_with(triangle())
  tab.click("Write a page")
  tab.click("E5 on beat 3")
  tab.reload()
  expect tab.browser_messages() == ["Leave site?"]
}

test "the browser asks before a book that couldn't be saved is left" {
  tab = open_with(triangle())
  tab.set_storage_full(true)
  make(tab, :add_page)
  tab.reload()
  expect tab.browser_messages() == ["Leave site?"]
}

test "a reload asks first just when it would lose an edit" {
  tab = open_with(triangle())
  tab.set_storage_full(each(false, true))
  make(tab, each(Edit.all))
  work = work_in(tab)
  tab.reload()
  expect tab.browser_messages().has("Leave site?") == (work_in(tab) != work)
}

type Stroke = nothing | name | note | chord | tag

test "a reload asks first just when it would lose something written in the editor" {
  tab = open_with(triangle())
  tab.click(each("Rewrite Dawn", "Write a page"))
  stroke = each(Stroke.all)
  match stroke {
    :nothing => {}
    :name => tab.type("Name", "Daybreak")
    :note => tab.click("E5 on beat 3")
    :chord => tab.click("E7")
    :tag => tab.click("Ending")
  }

  tab.reload()
  expect tab.browser_messages().has("Leave site?") == (stroke != :nothing)
}

test "a tab opens without a complaint while storage is full" {
  tab = open_blank_tab()
  tab.set_storage_full(true)
  tab.visit("/")
  expect waltz_in(tab).size == 16 and not tab.has_text(css("body"), "saved")
  tab.click("Shuffle now")
  expect tab.has_text(css("body"), "saved")
}

test "edits go on while storage is full, and the first that fits saves them all" {
  tab = open_with(triangle())
  tab.set_storage_full(true)
  for change in [Edit.add_page, :add_page, :bookmark] { make(tab, change) }
  tab.set_storage_full(false)
  make(tab, :set_rule)
  work = work_in(tab)
  tab.reload()
  expect work_in(tab) == work and pages_in(tab).size == 5 and tab.browser_messages() == []
}

test "damaged storage leaves a book that works" {
  tab = open_tab("/")
  tab.store(:local, "manuscript", `{"pages":[],"bookmarks":[7]}`)
  tab.store(:local, "order", each("[1,2]", "[-1,99,0,0,0,0,0,0,0,0,0,0,0,0,0,0]"))
  tab.store(:session, "open book", "e30")
  tab.reload()
  expect waltz_in(tab).size == 16
}

const unreadable_notice = "Your saved book couldn't be read, so this is the first book again."

test "the composer is told that their saved book couldn't be read" {
  tab = open_with(triangle())
  expect not tab.has_text(css("body"), unreadable_notice)
  tab.store(:local, "manuscript", json.encode(triangle())[..200], is_heard: false)
  tab.reload()
  expect tab.has_text(css("body"), unreadable_notice)
}

test "however and whenever a saved book is damaged, the page says so and keeps its text" {
  (part, by) = each(
    (`{"pages"`, `"pages"`),
    (`"melody":[5,`, `"melody":[null,`),
    (`"a_minor"`, `"a_major"`),
    (`"leap":4`, `"leap":22`),
    (`"bookmarks":[null,`, `"bookmarks":[3,`),
    (`"form":{`, `"form":{"reprise":{"length":4,"start":13},`),
  )
  damaged = json.encode(triangle()).replace_first(part, by)
  tab = open_with(triangle())
  is_heard = each(true, false)
  tab.store(:local, "manuscript", damaged, is_heard: is_heard)
  if not is_heard { tab.reload() }
  wait(1m)
  expect tab.has_text(css("body"), unreadable_notice)
  make(tab, :bookmark)
  expect tab.stored(:local, "manuscript.unread") == damaged
}

test "a book that was saved with bad names opens with all of its pages" {
  expect pages_in(open_with(misnamed())) == mended_names
}

test "a book that was saved before there were forms opens with none" {
  tab = open_tab("/")
  older = json.encode(triangle()).replace(`,"form":` + json.encode(Form {}), "")
  expect not older.contains("form")
  tab.store(:local, "manuscript", older, is_heard: false)
  tab.reload()
  expect pages_in(tab) == ["Dawn", "Noon", "Dusk"] and form_in(tab) == ["No reprise"]
}

test "a book that was saved before there were editions opens, and is rewritten as any other" {
  tab = open_tab("/")
  older = json.encode(triangle()).replace(`,"edition":0`, "")
  expect not older.contains("edition")
  tab.store(:local, "manuscript", older)
  first = waltz_in(tab)
  tab.click("Shuffle now")
  tab.store(:local, "manuscript", older.replace("Noon", "Midday"))
  tab.click("Previous waltz")
  expect waltz_in(tab) == first.map(name => name.replace("Noon", "Midday"))
}
