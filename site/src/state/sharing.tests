import codec
import json
import test_tabs { open_tab, wait }
import ../book/book { Book }
import ../book/samples { back_at, mended_names, misnamed, starter_in, triangle }
import ../music/bars { written }
import ../visits {
  count_in, follow_link, link_from, open_link, open_with, pages_in, press_all, tear_out, waltz_in,
}

with test_tabs

test "a link opens the same book at the same waltz, and only once" {
  mine = open_with(triangle().with_bookmark(1, 1))
  theirs = open_link(link_from(mine), browser: "friend")
  expect count_in(theirs) == "5,461" and waltz_in(theirs) == waltz_in(mine)
  theirs.click("Lift all bookmarks")
  theirs.reload()
  wait(1s)
  expect count_in(theirs) == "10,923"
}

test "a link doesn't replace a composer's pages unless they agree" {
  link = link_from(open_tab("/", browser: "friend"))
  tab = open_with(triangle())
  follow_link(tab, link)
  (answer, count) = each(("Cancel", "10,923"), ("Replace my book", "14,619,984,946,324"))
  tab.click(answer)
  expect count_in(tab) == count
}

test "a link that was cut short changes nothing" {
  tab = open_with(triangle())
  follow_link(tab, link_from(tab)[..200])
  expect tab.is_visible("That link is damaged, so your book is as it was.")
  expect count_in(tab) == "10,923"
}

test "a link that has four bars back at bar 14 is damaged" {
  packed = pack(Book.fresh(starter_in(back_at(4, 13)), 1))
  parcel = codec.from_base64(packed) else panic("it isn't base64")
  tab = open_with(triangle())
  follow_link(tab, "/#book={codec.base64_url(parcel.replace(`"start":12`, `"start":13`))}")
  expect tab.is_visible("That link is damaged, so your book is as it was.")
  expect count_in(tab) == "10,923"
}

test "a link's pages get names of their own, so the one that's pressed is the one torn out" {
  manuscript = misnamed().with_bookmark(1, 1)
  parcel = `{"manuscript":`
    + json.encode(manuscript)
    + `,"order":`
    + json.encode(manuscript.bookmarks)
    + "}"
  tab = open_link("/#book={codec.base64_url(parcel)}")

  // Six pages all join, so (5^14 - 1) / 6 ways lead from the bookmark to the ending.
  expect pages_in(tab) == mended_names and count_in(tab) == "1,017,252,604"
  tear_out(tab, "Noon 2")
  expect pages_in(tab) == mended_names.filter(name => name != "Noon 2")
  expect tab.attribute("Bookmark Noon at bar 2", "aria-pressed") == "true"
}

test "the MIDI file has this waltz, at the chosen tempo" {
  tab = open_with(triangle().without_page(1))
  tab.type("Tempo", "100")
  press_all(tab, ["Book", "Save this waltz as MIDI"])
  waltz = List.filled_by(16, at => written(:a_minor, if at % 2 == 0 { "A....." } else { "c....." }))
  expect tab.downloads().map(file => file.body) == [midi_file(waltz, 100)]
}

test "the MIDI file has the form" {
  tab = open_tab("/")
  press_all(tab, ["Classic", "Book", "Save this waltz as MIDI"])
  pages = starter_in(back_at(4, 9)).pages
  waltz = waltz_in(tab).filter_map(name => pages.first_where(page => page.name == name)?.bar)
  expect waltz[8..12] == waltz[..4] and waltz[7].chord == :e_seventh
  expect tab.downloads().map(file => file.body) == [midi_file(waltz, 160)]
}
