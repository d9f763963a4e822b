import ./manuscript { most_pages }
import ./samples { plain }
import ./starter { starter }

fn mended(given: [Text]) -> List<Text> {
  manuscript = Manuscript { pages: given.map(name => plain(name, "A.....")) }
  with_good_names(manuscript).pages.map(page => page.name)
}

expect with_good_names(starter) == starter

test "a repeated name is numbered, without taking a later page's" {
  expect mended(["Owl", "Owl", "Owl"]) == ["Owl", "Owl 2", "Owl 3"]
  expect mended(["Owl", "Owl", "Owl 2"]) == ["Owl", "Owl 3", "Owl 2"]
  expect mended([" Owl", "Owl", "Toad\u{a0}"]) == ["Owl 2", "Owl", "Toad"]
}

test "a blank name is replaced by a spare one" {
  expect mended(["", "\u{3000}\t\u{feff}", "Bramble"]) == ["Cinder", "Wisp", "Bramble"]
}

test "a long name is cut to what the editor's field holds" {
  expect mended(["w".repeat(20), "w".repeat(21)]) == ["w".repeat(20), "{"w".repeat(18)} 2"]
  expect mended(["a{"🦉".repeat(10)}"]) == ["a{"🦉".repeat(9)}"]
  expect mended(["Owl{" ".repeat(30)}Toad"]) == ["Owl"]
}

// The claims say nothing of a call that panics, so these show that a name is always found.
test "a full book of one name is mended" {
  name = each("", "Owl", "w".repeat(300), "{"w".repeat(18)} 2", "🦉".repeat(300))
  expect Set.of(mended(List.filled(most_pages, name))).size == most_pages
}

test "any name can be mended, and then stays as it is" (name: Text) {
  once = mended([name, name, name.repeat(21), name.repeat(21)])
  expect Set.of(once).size == 4 and mended(once) == once
}
