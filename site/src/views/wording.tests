import ../music/bars { written }

test "a remedy names the chords and the notes that would join" {
  bar = written(:e_seventh, "G...B.")
  expect remedy(:neighbor(:after), Rules { leap: 2 }, bar)
    == "It needs a page after it in Am, E7 or F, starting on a note from A4 to C5."

  // Only E7 has a G sharp.
  expect remedy(:neighbor(:before), Rules { leap: 0, harmony: :wild }, bar)
    == "It needs a page before it in E7, ending on G♯4."
}

test "each lack has its own words, and offers to conjure on the side that they name" {
  before = "a page before it in Am or B7, ending on a note from E4 to G4"
  after = "a page after it in E7 or B7, starting on a note from D5 to F5"
  cases: List<(Lack, List<Side>, Text)> = [
    (:neighbor(:before), [:before], "No page can come before it. It needs {before}."),
    (:neighbor(:after), [:after], "No page can follow it. It needs {after}."),
    (
      :way_through(:before),
      [:before],
      "No opening leads to it in time. It needs {before}, that an opening leads to.",
    ),
    (
      :way_through(:after),
      [:after],
      "It can't reach an ending in time. It needs {after}, that leads to an ending.",
    ),
    (
      :detour,
      [:before, :after],
      "It's on the way from an opening to an ending, but never in just sixteen bars. "
        + "It needs a way of another length: {after}, or {before}.",
    ),
  ]
  for (lack, sides, words) in cases {
    advice = remedy(lack, Rules { leap: 2 }, written(:b_seventh, "F...d."))
    expect "{complaint(lack)} {advice}" == words and lack.sides() == sides
  }
}
