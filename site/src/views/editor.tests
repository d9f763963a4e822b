import test_tabs { css, open_tab, role, wait }
import ../book/manuscript { most_pages }
import ../book/samples { plain, triangle, with_hermit }
import ../music/bars { written }
import ../sound/band { Band }
import ../visits {
  Edit, Silence, bars_heard, count_in, make, open_with, pages_in, press_all, tear_out, waltz_in,
}

with test_tabs, Band = Silence {}

test "a new page shows its neighbors and the count that it would bring, and is then kept" {
  tab = open_with(triangle())
  tab.click("Write a page")
  tab.click("E5 on beat 3")
  expect tab.texts(css(".outlook p"))[..2]
    == ["May come before it: Dawn, Noon, Dusk", "May come after it: Dusk"]

  // Four pages that all join make (3^15 + 1) / 4 waltzes.
  tab.click("B4 on beat 3")
  expect tab.is_visible("Waltzes if you keep it: 3,587,227")
  expect Band.chime.calls.map(call => call.args.pitch) == [76, 71]
  tab.click("Keep this page")
  tab.reload()
  expect count_in(tab) == "3,587,227"
  expect tab.texts(css("#pages .name")) == ["Dawn", "Noon", "Dusk", "Bramble"]
}

test "a page's chord and tags can be changed, and it can be heard by itself" {
  tab = open_with(triangle())
  tab.click("Perform")
  tab.click("Rewrite Noon")
  tab.click("E7")
  tab.click("Hear it")
  wait(5s)
  expect bars_heard()[1..] == [written(:e_seventh, "B....."), written(:e_seventh, "B.....")]
  tab.click(each("Opening", "Ending"))
  tab.click("Keep this page")
  expect count_in(tab) == "21,846"
}

test "a melody can be written with the keys, but its last note can't be rubbed out" {
  tab = open_with(triangle())
  tab.click("Rewrite Dawn")
  tab.click("A4 on beat 1")
  expect tab.is_visible("A bar needs a note. Write another first.")
  for key in ["left", "right", "up", "up", "enter"] { tab.press(key) }
  expect tab.attribute(css("dialog .staff"), "aria-label") == "A4 C5"
}

test "a page needs a name of its own" {
  (name, reason) = each((" ", "Give the page a name."), ("Dusk ", "Another page has that name."))
  tab = open_with(triangle())
  tab.click("Rewrite Noon")
  tab.type("Name", name)
  tab.click("Keep this page")
  expect tab.texts(role(:alert)) == [reason]
}

test "leaving a changed page asks first, and changes nothing" {
  tab = open_with(triangle())
  tab.click("Rewrite Noon")
  tab.click("Opening")
  tab.press("escape")
  tab.click("Keep writing")
  expect tab.is_checked("Opening")
  tab.click("Cancel")
  tab.click("Discard")
  expect tab.count(css(".editor")) == 0 and count_in(tab) == "10,923"
}

test "tearing out a page mends the waltz" {
  tab = open_with(triangle().with_bookmark(4, 1).with_bookmark(15, 2))
  tear_out(tab, "Noon")
  expect count_in(tab) == "1" and not waltz_in(tab).has("Noon")
  expect tab.is_visible("waltz with your 1 bookmark")
}

test "a draft is kept in the right place after another tab tears out a page" {
  (torn, left) = each(("Dawn", "Midday Dusk"), ("Noon", "Dawn Dusk Midday"))
  (first, second) = (open_with(triangle()), open_tab("/"))
  first.click("Rewrite Noon")
  first.type("Name", "Midday")
  tear_out(second, torn)
  first.click("Keep this page")
  expect first.texts(css("#pages .name")).join(" ") == left
}

test "Tear out isn't offered once another tab has rewritten the page" {
  (first, second) = (open_with(triangle()), open_tab("/"))
  first.click("Rewrite Noon")
  expect first.is_visible("Tear out")
  press_all(second, ["Rewrite Noon", "Opening", "Keep this page"])
  expect not first.is_visible("Tear out")
}

test "whatever another tab has done, Tear out is only offered if it takes the page that was opened" {
  (first, second) = (open_with(triangle()), open_tab("/"))
  first.click("Rewrite Noon")
  change = each(Edit.all)
  make(second, change)
  if change is :tag_page | :tear_out {
    expect not first.is_visible("Tear out")
  } else {
    others = pages_in(second).filter(name => name != "Noon")
    first.click("Tear out")
    expect pages_in(second) == others
  }
}

test "a full book is counted exactly, and takes no more pages" {
  var manuscript = triangle()
  for index in 3..most_pages {
    manuscript = manuscript.with_page(index, plain("{index}", "A....."))
  }

  tab = open_with(manuscript)

  // This is (63^15 + 1) / 64.
  expect count_in(tab) == "15,273,137,718,299,148,044,228,047"
  expect tab.is_disabled("The book is full")
}

test "keeping a conjured neighbor brings a wallflower into the book" {
  tab = open_tab("/")
  tab.click("Conjure one after Banshee")
  tab.click("Keep this page")
  expect tab.texts(css(".wallflowers .name")) == ["Mole"]
}

test "a page with both tags that nothing joins says so, and a conjured neighbor brings it in" {
  tab = open_with(with_hermit())
  expect tab.texts(css(".wallflowers li:last-child p")) == [
    "No page can come before it. It needs a page before it in Am or B7, ending on a note from C4 to D4.",
    "No page can follow it. It needs a page after it in E7 or B7, starting on a note from C4 to D4.",
  ]
  tab.click("Conjure one {each("before", "after")} Hermit")
  tab.click("Keep this page")
  expect tab.texts(css(".usable .name")).has("Hermit")
}

test "a page shows the tags that it was given" {
  (boxes, shown) =
    each(("Opening", "opening"), ("Ending", "ending"), ("Opening Ending", "opens, ends"))
  tab = open_with(triangle())
  tab.click("Rewrite Noon")
  for box in boxes.words() { tab.click(box) }
  tab.click("Keep this page")
  expect tab.texts(css("[aria-label='Rewrite Noon'] .tags")) == [shown]
}

test "the editor shows a bar's notes, and warns of a twin or of a page that no waltz could use" {
  tab = open_with(triangle())
  tab.click("Write a page")
  expect tab.is_visible("It sounds just like Dawn, but is counted as a different page.")
  expect tab.count(css(".complaint")) == 0
  tab.click("A5 on beat 2½")
  expect tab.attribute("A5 on beat 2½", "aria-pressed") == "true"
  expect tab.count(css(".note-grid [aria-pressed=true]")) == 2 and tab.count(css(".ringing")) == 4
  expect tab.texts(css(".complaint")) == [
    "No page can follow it. It needs a page after it in any chord, starting on a note from F5 to A5.",
  ]
}
