// The names of pages. The editor and the player know a page by its value, so no two may be alike.
import unicode
import ./manuscript { Manuscript, Page }

// This is in UTF-16 units, as a browser counts the length of a field.
pub const longest_name = 20

// Names for new pages, so that nobody has to think of one before they can write a bar.
const names: List<Text> = [
  "Bramble", "Cinder", "Wisp", "Hemlock", "Quill", "Acorn", "Frost", "Adder", "Thimble", "Rowan",
  "Beetle", "Omen", "Juniper", "Smoke", "Wren", "Mandrake",
]

pub fn is_name(name: Str) -> Bool {
  claim result == (name != "" and name.utf16_size() <= 20 and unicode.trim(name) == name)

  not name.is_empty() and name.utf16_size() <= longest_name and unicode.trim(name) == name
}

pub spec fn are_well_named(pages: [Page]) -> Bool {
  every index in 0..pages.size { may_keep_name(pages, index) }
}

// Of two pages with one name, the first keeps it.
pub spec fn may_keep_name(pages: [Page], index: Int) -> Bool {
  require 0 <= index < pages.size

  is_name(pages[index].name)
    and every earlier in 0..index { pages[earlier].name != pages[index].name }
}

// Renames the pages that the editor would have refused, and changes nothing else.
pub fn with_good_names(manuscript: Manuscript) -> Manuscript {
  spec given = manuscript.pages
  claim are_well_named(result.pages)
  claim result.rules == manuscript.rules and result.bookmarks == manuscript.bookmarks
  claim result.form == manuscript.form and result.edition == manuscript.edition
  claim result.pages.size == given.size and every index, page in result.pages {
    page == Page { ..given[index], name: page.name }
      and if may_keep_name(given, index) { page.name == given[index].name }
  }

  claim if are_well_named(given) { identical(result, manuscript) }

  var pages = copy manuscript.pages
  for index in 0..pages.size {
    // A new name is never one that a later page already has.
    invariant every later in index..given.size { pages[later].name == given[later].name }
    invariant every done in 0..index {
      if pages[done].name != given[done].name {
        not may_keep_name(given, done)
          and every later in index..given.size { pages[done].name != given[later].name }
      }
    }

    name = pages[index].name
    if not is_free(name, pages[..index]) { pages[index].name = name_like(name, pages) }
  }

  Manuscript { ..copy manuscript, pages }
}

pub fn spare_name(pages: [Page]) -> Text { first_free(names, pages) }

fn name_like(name: Str, pages: [Page]) -> Text {
  stem: Text = unicode.trim(name)
  if stem.is_empty() { spare_name(pages) } else { first_free([stem], pages) }
}

// Tries each stem by itself, then each with a 2 after it, and so on.
fn first_free(stems: [Text], pages: [Page]) -> Text {
  claim is_name(result) and every page in pages { page.name != result }

  // From the second on, each round that fails has used up the name of another page.
  for round in 1..=pages.size + 2 {
    suffix = if round == 1 { "" } else { " {round}" }
    for stem in stems {
      numbered = "{shortened(stem, longest_name - suffix.size)}{suffix}"
      if is_free(numbered, pages) { return numbered }
    }
  }

  panic("there are more numbers than pages")
}

fn is_free(name: Str, pages: [Page]) -> Bool {
  is_name(name) and pages.all(page => page.name != name)
}

fn shortened(name: Str, room: Int) -> Str {
  var chars = room
  while name.first_chars(chars).utf16_size() > room { chars -= 1 }
  unicode.trim(name.first_chars(chars))
}
