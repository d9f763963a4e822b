// Nothing that the composer has made may be lost without a word.
import json
import test_tabs { BrowserTab, css, open_tab, wait }
import ../book/samples { plain, triangle }
import ../sound/band { Band }
import ../visits {
  Silence, choose_chord, choose_reprise, follow_link, form_in, link_from, link_to, open_with,
  pages_in, place, press_all, press_times, tear_out, waltz_in,
}

with test_tabs, Band = Silence {}

type Edit =
  | add_page
  | tag_page
  | tear_out
  | bookmark
  | set_leap
  | set_rule
  | set_reprise
  | set_chord

// Each of these can be made in any book whose second page isn't an ending.
fn make(tab: BrowserTab, change: Edit) {
  second = tab.texts(css(".usable .name"))[1]
  match change {
    :add_page => press_all(tab, ["Write a page", "Keep this page"])
    :tag_page => press_all(tab, ["Rewrite {second}", "Ending", "Keep this page"])
    :tear_out => tear_out(tab, second)
    :bookmark => tab.click(place(2))
    :set_leap => tab.type("Widest leap", "9")
    :set_rule => tab.click("A page may follow itself")
    :set_reprise => choose_reprise(tab, 2, 9)
    :set_chord => choose_chord(tab, 3, "Am")
  }
}

// The pages, bookmarks, form and rules that a tab shows.
fn work_in(tab: BrowserTab) -> (List<Text>, List<Text>, List<Text>, Text, Bool) {
  (
    tab.texts(css("#pages .leaf")),
    tab.texts(css("#waltz [aria-pressed=true] .name")),
    form_in(tab),
    tab.value("Widest leap"),
    tab.is_checked("A page may follow itself"),
  )
}

test "the browser asks before a half-written page is left" {
  tab = open_with(triangle())
  tab.click("Write a page")
  tab.click("E5 on beat 3")
  tab.reload()
  expect tab.browser_messages() == ["Leave site?"]
}

test "the browser asks before a book that couldn't be saved is left" {
  tab = open_with(triangle())
  tab.set_storage_full(true)
  make(tab, :add_page)
  tab.reload()
  expect tab.browser_messages() == ["Leave site?"]
}

test "a reload asks first just when it would lose an edit" {
  tab = open_with(triangle())
  tab.set_storage_full(each(false, true))
  make(tab, each(Edit.all))
  work = work_in(tab)
  tab.reload()
  expect tab.browser_messages().has("Leave site?") == (work_in(tab) != work)
}

type Stroke = nothing | name | note | chord | tag

test "a reload asks first just when it would lose something written in the editor" {
  tab = open_with(triangle())
  tab.click(each("Rewrite Dawn", "Write a page"))
  stroke = each(Stroke.all)
  match stroke {
    :nothing => {}
    :name => tab.type("Name", "Daybreak")
    :note => tab.click("E5 on beat 3")
    :chord => tab.click("E7")
    :tag => tab.click("Ending")
  }

  tab.reload()
  expect tab.browser_messages().has("Leave site?") == (stroke != :nothing)
}

test "a tab whose save failed doesn't then save over a page that another tab wrote" {
  (first, second) = (open_with(triangle()), open_tab("/"))
  first.set_storage_full(true)
  first.click(place(1))
  first.set_storage_full(false)
  make(second, :add_page)
  first.click(place(2))
  expect pages_in(second) == ["Dawn", "Noon", "Dusk", "Bramble"]
}

test "no edit erases a book that this tab hasn't heard of, and it can then be made again" {
  tab = open_with(triangle())
  theirs = json.encode(triangle().with_page(3, plain("Owl", "A.....")))
  tab.store(:local, "manuscript", theirs, is_heard: false)
  change = each(Edit.all)
  make(tab, change)
  expect tab.stored(:local, "manuscript") == theirs and pages_in(tab).has("Owl")
  expect tab.is_visible("Another tab had changed the book, so nothing was done. Try again.")

  // The editor is still open, with what was written in it.
  work = work_in(tab)
  match change {
    :add_page | :tag_page => tab.click("Keep this page")
    :tear_out => tab.click("Tear out")
    else => make(tab, change)
  }

  tab.reload()
  expect work_in(tab) != work and pages_in(tab).has("Owl")
}

test "nor does Undo or Redo erase one" {
  tab = open_with(triangle())
  make(tab, :set_rule)
  make(tab, :bookmark)
  tab.click("Undo")
  theirs = json.encode(triangle().with_page(3, plain("Owl", "A.....")))
  tab.store(:local, "manuscript", theirs, is_heard: false)
  tab.click(each("Undo", "Redo"))
  expect tab.stored(:local, "manuscript") == theirs and pages_in(tab).has("Owl")
  expect tab.is_disabled("Undo") and tab.is_disabled("Redo")
}

test "edits go on while storage is full, and the first that fits saves them all" {
  tab = open_with(triangle())
  tab.set_storage_full(true)
  for change in [Edit.add_page, :add_page, :bookmark] { make(tab, change) }
  tab.set_storage_full(false)
  make(tab, :set_rule)
  work = work_in(tab)
  tab.reload()
  expect work_in(tab) == work and pages_in(tab).size == 5 and tab.browser_messages() == []
}

test "a link doesn't take a composer's bookmarks without asking" {
  tab = open_with(starter.with_bookmark(0, 1).with_bookmark(1, 5))
  follow_link(tab, link_to(Book.fresh(triangle(), 1)))
  expect tab.is_visible("waltzes with your 2 bookmarks")
}

test "after an edit of any kind, another book only comes in if the composer agrees" {
  tab = open_with(starter)
  make(tab, each(Edit.all))
  work = work_in(tab)
  if each(true, false) {
    follow_link(tab, link_to(Book.fresh(triangle(), 1)))
  } else {
    press_all(tab, ["Book", each("Start a blank book", "Bring back the first book")])
  }

  tab.click("Cancel")
  expect work_in(tab) == work
}

const unreadable_notice = "Your saved book couldn't be read, so this is the first book again."

test "the composer is told that their saved book couldn't be read" {
  tab = open_with(triangle())
  expect not tab.has_text(css("body"), unreadable_notice)
  tab.store(:local, "manuscript", json.encode(triangle())[..200], is_heard: false)
  tab.reload()
  expect tab.has_text(css("body"), unreadable_notice)
}

test "however and whenever a saved book is damaged, the page says so and keeps its text" {
  (part, by) = each(
    (`{"pages"`, `"pages"`),
    (`"melody":[5,`, `"melody":[null,`),
    (`"a_minor"`, `"a_major"`),
    (`"leap":4`, `"leap":22`),
    (`"bookmarks":[null,`, `"bookmarks":[3,`),
    (`"form":{`, `"form":{"reprise":{"length":4,"start":13},`),
  )
  damaged = json.encode(triangle()).replace_first(part, by)
  tab = open_with(triangle())
  is_heard = each(true, false)
  tab.store(:local, "manuscript", damaged, is_heard: is_heard)
  if not is_heard { tab.reload() }
  wait(1m)
  expect tab.has_text(css("body"), unreadable_notice)
  make(tab, :bookmark)
  expect tab.stored(:local, "manuscript.unread") == damaged
}

test "whatever another tab has done, Tear out is only offered if it takes the page that was opened" {
  (first, second) = (open_with(triangle()), open_tab("/"))
  first.click("Rewrite Noon")
  change = each(Edit.all)
  make(second, change)
  if change is :tag_page | :tear_out {
    expect not first.is_visible("Tear out")
  } else {
    others = pages_in(second).filter(name => name != "Noon")
    first.click("Tear out")
    expect pages_in(second) == others
  }
}

test "a book that was saved before there were forms opens with none" {
  tab = open_tab("/")
  older = json.encode(triangle()).replace(`,"form":` + json.encode(Form {}), "")
  expect not older.contains("form")
  tab.store(:local, "manuscript", older, is_heard: false)
  tab.reload()
  expect pages_in(tab) == ["Dawn", "Noon", "Dusk"] and form_in(tab) == ["No reprise"]
}

test "a book that was saved before there were editions opens, and is rewritten as any other" {
  tab = open_tab("/")
  older = json.encode(triangle()).replace(`,"edition":0`, "")
  expect not older.contains("edition")
  tab.store(:local, "manuscript", older)
  first = waltz_in(tab)
  tab.click("Shuffle now")
  tab.store(:local, "manuscript", older.replace("Noon", "Midday"))
  tab.click("Previous waltz")
  expect waltz_in(tab) == first.map(name => name.replace("Noon", "Midday"))
}

test "a book that came in and hasn't been edited is as spare as ever, and its link is no edit" {
  tab = open_tab("/")
  link = link_from(tab)
  press_all(tab, ["Book", "Start a blank book", "Book", "Bring back the first book"])
  for _ in 0..2 { follow_link(tab, link) }
  press_times(tab, "Undo", 3)
  expect tab.is_disabled("Undo")
}

test "the first book and a blank one come back with no form" {
  tab = open_tab("/")
  press_all(tab, ["Classic", "Book", each("Start a blank book", "Bring back the first book")])
  tab.click("Replace my book")
  expect form_in(tab) == ["No reprise"]
}
