// Puts into words what the book has worked out: its counts, joins, shuffles, form and advice.
import ../book/lacks { Lack, MissingTags, missing_tags }
import ../book/manuscript { Manuscript }
import ../book/prospects { blame_for }
import ../music/bars { Bar }
import ../music/chords { Chord }
import ../music/edges { Side, want_beside }
import ../music/joins { Rules, leap_between }
import ../orders/puzzle { Reprise }

// Puts commas in a run of digits, which may be too long for an Int.
pub fn grouped(digits: Str) -> Text {
  require digits.bytes.all(byte => byte.is_digit())

  if digits.size <= 3 { return digits }
  "{grouped(digits[..digits.size - 3])},{digits[digits.size - 3..]}"
}

expect grouped("0") == "0"
expect grouped("123456") == "123,456"
expect grouped("6132610415680998648961") == "6,132,610,415,680,998,648,961"

test "digits are grouped as an Int's are" (count: Size) {
  expect grouped("{count}") == count.with_commas()
}

pub table mood(nervousness: Int) -> Str {
  0       => "Serene"
  1..=3   => "Uneasy"
  4..=7   => "Fidgety"
  8..=11  => "Jittery"
  12..=15 => "Frantic"
  else    => "Beside itself"
}

pub fn shuffle_report(changed: Int, wanted: Int) -> Text {
  pages = changed.with_noun("page", "pages")
  if changed == wanted {
    "The last shuffle changed {pages}."
  } else if changed == 0 {
    "The last shuffle changed nothing, as there was no other waltz."
  } else {
    "The last shuffle changed {pages}, as no waltz differed by just {wanted}."
  }
}

pub fn join_in_words(from: Bar, to: Bar) -> Text {
  leap = leap_between(from, to)
  size = leap.abs().with_noun("semitone", "semitones")
  move = if leap == 0 { "on the same note" } else if leap > 0 { "up {size}" } else { "down {size}" }
  "from {from.chord.symbol}, {move}"
}

pub fn first_bars(length: Int) -> Text {
  if length == 1 { "Bar 1" } else { "Bars 1 to {length}" }
}

pub fn reprise_in_words(chosen: Reprise?) -> Text {
  reprise = chosen else return "No reprise"
  "{first_bars(reprise.length)} back at bar {reprise.start + 1}"
}

pub fn why_no_waltz(manuscript: Manuscript) -> Str {
  if manuscript.pages.is_empty() {
    return "The book is blank. Write some pages, and tag an opening and an ending."
  }

  if missing_tags(manuscript.pages) is some(missing) {
    return match missing {
      :opening | :both => "The book can't begin. Tag a page as an opening."
      :ending => "The book can't finish. Tag a page as an ending."
    }
  }

  match blame_for(manuscript) {
    :pages_and_rules =>
      "No sixteen bars lead from an opening to an ending. Loosen the rules, or write more pages."
    :form => "No waltz has this form. Lift some of it, or take back your last change."
    :bookmarks => "No waltz fits these bookmarks. Lift some, or take back your last change."
  }
}

pub table tag_advice(missing: MissingTags) -> Str {
  :opening => "No page is tagged as an opening. Press one to tag it."
  :ending  => "No page is tagged as an ending. Press one to tag it."
  :both    => "No page is tagged as an opening, and none as an ending. Press one to tag it."
}

pub fn complaint(lack: Lack) -> Str {
  match lack {
    :neighbor(:before) => "No page can come before it."
    :neighbor(:after) => "No page can follow it."
    :way_through(:before) => "No opening leads to it in time."
    :way_through(:after) => "It can't reach an ending in time."
    :detour => "It's on the way from an opening to an ending, but never in just sixteen bars."
  }
}

pub fn remedy(lack: Lack, rules: Rules, bar: Bar) -> Text {
  match lack {
    :neighbor(side) => "It needs {wanted(rules, bar, side)}."
    :way_through(:before) => "It needs {wanted(rules, bar, :before)}, that an opening leads to."
    :way_through(:after) => "It needs {wanted(rules, bar, :after)}, that leads to an ending."
    :detour => "It needs a way of another length: {wanted(rules, bar, :after)}, or {wanted(rules, bar, :before)}."
  }
}

// Such as "a page after it in E7 or B7, starting on a note from F5 to A5".
fn wanted(rules: Rules, bar: Bar, side: Side) -> Text {
  want = want_beside(rules, bar, side)
  (lowest, highest) = (want.lowest.note(), want.highest.note())
  notes = if lowest == highest { "on {lowest}" } else { "on a note from {lowest} to {highest}" }
  verb = if side == :before { "ending" } else { "starting" }
  "a page {side.name} it in {either(want.chords)}, {verb} {notes}"
}

pub fn either(chords: [Chord]) -> Text {
  if chords.size == Chord.all.size { return "any chord" }
  symbols = chords.map(chord => chord.symbol)
  last = symbols.size - 1
  if last == 0 { symbols[0] } else { "{symbols[..last].join(", ")} or {symbols[last]}" }
}
