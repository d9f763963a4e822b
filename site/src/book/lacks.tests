import ../music/bars { written }
import ./samples { plain, triangle }
import ./starter { starter }

test "the starter's Banshee lacks a follower, and its Mole a page to come before" {
  lacks = lacks_of(starter)
  expect lacks[..20].all(lack => lack.is_empty())
  expect lacks[20] == [:neighbor(:after)]
  expect lacks[21] == [:neighbor(:before)]
}

test "a page may lack a neighbor on both sides, even if it can follow itself" {
  manuscript = Manuscript { ..triangle(), rules: Rules { may_repeat: true } }
  lacks = lacks_of(manuscript.with_page(3, plain("Lark", "a.....")))
  expect lacks[3] == [:neighbor(:before), :neighbor(:after)]
}

test "a page whose only follower is a dead end lacks a way through" {
  manuscript =
    triangle().with_page(3, plain("Stair", "A.a...")).with_page(4, plain("Drop", "a.C..."))
  expect lacks_of(manuscript)[3..] == [[:way_through(:after)], [:neighbor(:after)]]
}

test "pages that only make waltzes of an odd length lack a detour" {
  lacks = lacks_of(Manuscript { ..triangle(), rules: Rules { leap: 2 } })
  expect lacks == [[:detour], [:detour], [:detour]]
}

test "an impossible bookmark doesn't make a page unusable" {
  expect lacks_of(triangle().with_bookmark(0, 1)).all(lack => lack.is_empty())
}

test "a remedy names the chords and the notes that would join" {
  bar = written(:e_seventh, "G...B.")
  expect Lack.neighbor(:after).remedy(Rules { leap: 2 }, bar)
    == "It needs a page after it in Am, E7 or F, starting on a note from A4 to C5."

  // Only E7 has a G sharp.
  expect Lack.neighbor(:before).remedy(Rules { leap: 0, harmony: :wild }, bar)
    == "It needs a page before it in E7, ending on G♯4."
}

test "some neighbor fits any bar under any rules" (rules: Rules, bar: Bar, side: Side) {
  expect not fitting_edges(rules, bar, side).is_empty()
}
