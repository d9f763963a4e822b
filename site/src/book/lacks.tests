import ../music/joins { Rules }
import ./samples { ending, opening, plain, triangle, with_hermit }
import ./starter { starter }

test "the starter's Banshee lacks a follower, and its Mole a page to come before" {
  lacks = lacks_of(starter)
  expect lacks[..20].all(lack => lack.is_empty())
  expect lacks[20] == [:neighbor(:after)]
  expect lacks[21] == [:neighbor(:before)]
}

test "a page may lack a neighbor on both sides, even if it can follow itself" {
  manuscript = Manuscript { ..triangle(), rules: Rules { may_repeat: true } }
  lacks = lacks_of(manuscript.with_page(3, plain("Lark", "a.....")))
  expect lacks[3] == [:neighbor(:before), :neighbor(:after)]
}

test "a page whose only follower is a dead end lacks a way through" {
  manuscript =
    triangle().with_page(3, plain("Stair", "A.a...")).with_page(4, plain("Drop", "a.C..."))
  expect lacks_of(manuscript)[3..] == [[:way_through(:after)], [:neighbor(:after)]]
}

test "pages that only make waltzes of an odd length lack a detour" {
  lacks = lacks_of(Manuscript { ..triangle(), rules: Rules { leap: 2 } })
  expect lacks == [[:detour], [:detour], [:detour]]
}

test "a page with both tags still needs a neighbor, unless it may follow itself" {
  expect lacks_of(with_hermit())[22] == [:neighbor(:before), :neighbor(:after)]
  expect lacks_of(Manuscript { ..with_hermit(), rules: Rules { leap: 2, may_repeat: true } })[22]
    == []
}

test "a page with both tags isn't on the way to an ending just by being one" {
  both = Page { ..opening("Both", "C.A..."), is_ending: true }
  expect lacks_of(Manuscript { pages: [both, plain("Stair", "A.a...")] })[0]
    == [:neighbor(:before), :way_through(:after)]
  expect lacks_of(Manuscript { pages: [both, plain("Drop", "e.C...")] })[0]
    == [:way_through(:before), :neighbor(:after)]
  expect lacks_of(Manuscript { pages: [both, ending("Stair", "A.a...")] })[0] == [:detour]
  expect lacks_of(Manuscript { pages: [both, opening("Drop", "e.C...")] })[0] == [:detour]
}

test "an opening needs nothing before it, and an ending nothing after it" {
  lacks = lacks_of(Manuscript { pages: [opening("Lark", "a....."), ending("Mole", "C.....")] })
  expect lacks == [[:neighbor(:after)], [:neighbor(:before)]]
}

test "an impossible bookmark doesn't make a page unusable" {
  expect lacks_of(triangle().with_bookmark(0, 1)).all(lack => lack.is_empty())
}
