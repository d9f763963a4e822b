// Numbers put into words.
import ../music/bars { Bar }
import ../music/joins { leap_between }
import ../orders/puzzle { Reprise }

// Puts commas in a run of digits, which may be too long for an Int.
pub fn grouped(digits: Str) -> Text {
  require digits.bytes.all(byte => byte.is_digit())

  if digits.size <= 3 { return digits }
  "{grouped(digits[..digits.size - 3])},{digits[digits.size - 3..]}"
}

expect grouped("0") == "0"
expect grouped("123456") == "123,456"
expect grouped("6132610415680998648961") == "6,132,610,415,680,998,648,961"

test "digits are grouped as an Int's are" (count: Size) {
  expect grouped("{count}") == count.with_commas()
}

pub table mood(nervousness: Int) -> Str {
  0       => "Serene"
  1..=3   => "Uneasy"
  4..=7   => "Fidgety"
  8..=11  => "Jittery"
  12..=15 => "Frantic"
  else    => "Beside itself"
}

pub fn shuffle_report(changed: Int, wanted: Int) -> Text {
  pages = changed.with_noun("page", "pages")
  if changed == wanted {
    "The last shuffle changed {pages}."
  } else if changed == 0 {
    "The last shuffle changed nothing, as there was no other waltz."
  } else {
    "The last shuffle changed {pages}, as no waltz differed by just {wanted}."
  }
}

pub fn join_in_words(from: Bar, to: Bar) -> Text {
  leap = leap_between(from, to)
  size = leap.abs().with_noun("semitone", "semitones")
  move = if leap == 0 { "on the same note" } else if leap > 0 { "up {size}" } else { "down {size}" }
  "from {from.chord.symbol}, {move}"
}

pub fn first_bars(length: Int) -> Text {
  if length == 1 { "Bar 1" } else { "Bars 1 to {length}" }
}

pub fn reprise_in_words(chosen: Reprise?) -> Text {
  reprise = chosen else return "No reprise"
  "{first_bars(reprise.length)} back at bar {reprise.start + 1}"
}
