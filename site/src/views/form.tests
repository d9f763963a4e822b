import test_tabs { BrowserTab, css, open_blank_tab, open_tab, role }
import ../book/form { Form }
import ../book/manuscript { Manuscript }
import ../book/samples { back_at, fullest, starter_in, triangle, two_waltzes }
import ../music/joins { Rules }
import ../sound/band { Band }
import ../visits {
  Silence, choices_at, choose_chord, choose_reprise, count_in, differences, form_in, link_from,
  open_link, open_with, place, waltz_in,
}

with test_tabs, Band = Silence {}

test "four bars come back at bar 9, through every shuffle" {
  tab = open_tab("/")
  expect count_in(tab) == "14,619,984,946,324" and form_in(tab) == ["No reprise"]
  choose_reprise(tab, 4, 9)
  expect count_in(tab) == "1,414,697,185" and form_in(tab) == ["Bars 1 to 4 back at bar 9"]
  expect choices_at(tab, 9) == ["Candle (Am)", "Moth (Am)", "Key (Am)"]
  for nervousness in [1, 5, 11, 16] {
    expect waltz_in(tab)[8..12] == waltz_in(tab)[..4]
    tab.type("Nervousness", "{nervousness}")
    tab.click("Shuffle now")
  }

  expect waltz_in(tab)[8..12] == waltz_in(tab)[..4]
}

test "a chord that would leave no waltz is marked, and can be chosen" {
  tab = open_with(starter_in(back_at(4, 9)))
  tab.click("Chord for bar 15")
  marked = ["F", "G", "B°", "A7", "B7", "B♭"].map(symbol => "{symbol} (leaves no waltz)")
  expect tab.texts(role(:option))
    == ["Any chord", "Am", "Dm", "E7", marked[0], marked[1], "C"] + marked[2..]
  tab.click("G (leaves no waltz)")
  expect count_in(tab) == "0"
  choose_chord(tab, 15, "Any chord")
  expect count_in(tab) == "1,414,697,185"
}

// The pages that are marked "Not in this form".
fn misfits_in(tab: BrowserTab) -> List<Text> {
  names = tab.texts(css(".misfit .name"))
  expect tab.texts(css("#pages small")) == List<Text>.filled(names.size, "Not in this form")
  names
}

const classic_in_words: List<Text> = ["Bars 1 to 4 back at bar 9", "8 E7", "15 E7"]

test "Classic replaces the form, and a reload, a link and another tab all have it" {
  tab = open_with(starter_in(back_at(2, 5).with_chord(2, :d_minor)))
  other = open_tab("/")
  tab.click("Classic")
  expect count_in(other) == "104,802,422" and form_in(other) == classic_in_words
  tab.click("Shuffle now")
  waltz = waltz_in(tab)
  friend = open_link(link_from(tab), browser: "friend")
  tab.reload()
  for shown in [tab, friend] {
    expect count_in(shown) == "104,802,422" and form_in(shown) == classic_in_words
    expect waltz_in(shown) == waltz and misfits_in(shown) == []
  }
}

test "the form can be lifted whole or by the piece, which moves no page and can be undone" {
  tab = open_tab("/")
  tab.click("Classic")
  waltz = waltz_in(tab)
  tab.click(css("#reprise"))
  tab.click("None")
  expect count_in(tab) == "805,738,833,440" and form_in(tab) == ["No reprise", "8 E7", "15 E7"]
  tab.click("Undo")
  expect count_in(tab) == "104,802,422"
  tab.click("Lift the whole form")
  expect count_in(tab) == "14,619,984,946,324" and waltz_in(tab) == waltz
}

test "a bookmark in the reprise binds both places, but is only where it was put" {
  tab = open_with(starter_in(back_at(4, 9)))
  tab.click("Choose the page for bar 10")
  tab.click("Mist (F)")
  expect count_in(tab) == "22,801,904" and tab.is_visible("waltzes with your 1 bookmark")
  expect tab.is_visible("and 1,414,697,185 without")
  tab.type("Nervousness", "16")
  for _ in 0..4 {
    tab.click("Shuffle now")
    expect waltz_in(tab)[1] == "Mist" and waltz_in(tab)[9] == "Mist"
  }

  expect choices_at(tab, 2) == ["Mist (F)"] and choices_at(tab, 1) == ["Candle (Am)", "Moth (Am)"]
  expect choices_at(tab, 10).size > 1
  expect tab.attribute(place(2), "aria-pressed") == "false" and tab.count(css(".ribbon")) == 1

  // Bar 2's own bookmark comes and goes, and leaves bar 10's.
  tab.click(place(2))
  tab.click(place(2))
  expect count_in(tab) == "22,801,904"
  tab.click(each(place(10), "Lift all bookmarks"))
  expect count_in(tab) == "1,414,697,185"
}

test "only a reprise that ends by bar 16 can be chosen" {
  tab = open_tab("/")
  (bars, first, last) = each(("Bar 1", 2, 16), ("Bars 1 to 4", 5, 13), ("Bars 1 to 8", 9, 9))
  tab.click(css("#reprise"))
  expect tab.texts(role(:menuitem)).last() == "Bars 1 to 8"
  tab.click(bars)
  expect tab.texts(role(:menuitemradio))[1..]
    == List.filled_by(last - first + 1, later => "back at bar {first + later}")
}

test "a changed page in the reprise counts twice on the dial" {
  tab = open_with(two_waltzes())
  expect count_in(tab) == "2"
  tab.type("Nervousness", "1")
  for _ in 0..3 {
    before = waltz_in(tab)
    tab.click("Shuffle now")
    expect differences(before, waltz_in(tab)) == ["1", "9"]
    expect tab.is_visible("The last shuffle changed 2 pages, as no waltz differed by just 1.")
  }
}

test "the count of a full book is exact under a form" {
  expect count_in(open_with(Manuscript { ..fullest(), form: back_at(4, 9) }))
    == "4,722,366,482,869,645,213,696"
}

test "the editor counts only the waltzes that have the form" {
  tab = open_with(starter_in(classic))
  tab.click("Rewrite Owl")
  expect tab.has_text(css(".outlook"), "Waltzes if you keep it: 104,802,422")
}

fn marks_in(tab: BrowserTab) -> List<Text> {
  List.filled_by(16, at => tab.texts(css("#waltz li:nth-child({at + 1}) .marks > *")).join(", "))
}

test "the waltz shows its reprise and the chords that are asked of it, on a phone too" {
  tab = open_with(starter_in(classic.with_chord(9, :d_minor)))
  tab.resize(each(1280, 360), 740)
  expect marks_in(tab) == [
    "theme", "theme", "theme", "theme", "", "", "", "must be E7",
    "reprise", "reprise, must be Dm", "reprise", "reprise", "", "", "must be E7", "",
  ]
  expect not tab.overflows_horizontally(css("html"))
  expect not tab.overflows_horizontally(css("#waltz li:nth-child(10) .marks"))
  tab.click("Lift the whole form")
  expect marks_in(tab).all(marks => marks.is_empty())
}

test "bookmarks that clash with a new reprise are kept, and blamed" {
  tab = open_with(starter_in(Form {}).with_bookmark(0, 0).with_bookmark(8, 2))
  expect count_in(tab) == "519,770,007,744"
  choose_reprise(tab, 4, 9)
  expect count_in(tab) == "0" and form_in(tab) == ["Bars 1 to 4 back at bar 9"]
  expect tab.has_text(role(:alert), "No waltz fits these bookmarks.")
  expect tab.texts(css(".stumped button"))
    == ["Lift Candle from bar 1", "Lift Key from bar 9", "Lift the reprise"]
  tab.click("Lift Key from bar 9")
  expect count_in(tab) == "213,584,857"
}

test "a form that allows no waltz is blamed, even beside a bookmark that allows none" {
  form = each(
    Form {}.with_chord(3, :b_seventh),
    back_at(1, 16),
    back_at(1, 2),
    back_at(4, 9).with_chord(1, :d_minor).with_chord(9, :e_seventh),
  )
  tab = open_with(starter_in(form).with_bookmark(0, each(none, some(20))))
  expect count_in(tab) == "0" and tab.has_text(role(:alert), "No waltz has this form.")
  expect misfits_in(tab) == [] and tab.texts(css(".wallflowers .name")) == ["Banshee", "Mole"]
}

test "pages and rules that allow no waltz are blamed before the form" {
  tab = open_with(Manuscript { ..triangle(), rules: Rules { leap: 2 }, form: classic })
  expect tab.has_text(role(:alert), "No sixteen bars lead from an opening to an ending.")
}

test "with no waltz left, each piece of the form can be lifted by itself" {
  tab = open_with(starter_in(back_at(4, 9).with_chord(1, :d_minor).with_chord(9, :e_seventh)))
  (lift, left) = each<(Text, List<Text>)>(
    ("Lift the reprise", ["No reprise", "2 Dm", "10 E7"]),
    ("Lift the chord Dm from bar 2", ["Bars 1 to 4 back at bar 9", "10 E7"]),
    ("Lift the chord E7 from bar 10", ["Bars 1 to 4 back at bar 9", "2 Dm"]),
    ("Lift the whole form", ["No reprise"]),
  )
  tab.click(lift)
  expect form_in(tab) == left and waltz_in(tab).size == 16
}

test "a page that the form keeps out is marked, and isn't a wallflower" {
  tab = open_tab("/")
  wallflowers = tab.texts(css(".wallflowers li"))
  choose_reprise(tab, 8, 9)
  expect count_in(tab) == "322,792" and choices_at(tab, 8) == ["Ember (Am)", "Hush (Am)"]
  choose_chord(tab, 4, "E7")
  expect count_in(tab) == "61,257" and misfits_in(tab) == ["Fern"]
  expect tab.texts(css(".wallflowers li")) == wallflowers

  // Bookmarks keep out more pages, but mark none.
  for bar in 1..=8 { tab.click(place(bar)) }
  expect count_in(tab) == "1" and misfits_in(tab) == ["Fern"]
  tab.click("Lift the whole form")
  expect misfits_in(tab) == []
}

test "a form can be chosen by touch, on a phone" {
  tab = open_blank_tab()
  tab.add_touch_screen()
  tab.visit("/")
  tab.resize(360, 740)
  for target in [css("#reprise"), "Bars 1 to 8", "back at bar 9", "Chord for bar 4"] {
    tab.tap(target)
  }

  tab.tap(role(:option, "E7"))
  expect count_in(tab) == "61,257" and tab.bounding_box("Chord for bar 4").height >= 32.0
}
