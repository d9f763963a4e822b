// Names for new pages, so that nobody has to think of one before they can write a bar.
import ./manuscript { Page }

const names: List<Text> = [
  "Bramble", "Cinder", "Wisp", "Hemlock", "Quill", "Acorn", "Frost", "Adder", "Thimble", "Rowan",
  "Beetle", "Omen", "Juniper", "Smoke", "Wren", "Mandrake",
]

pub fn spare_name(pages: [Page]) -> Text {
  var round = 1
  loop {
    for name in names {
      numbered = if round == 1 { name } else { "{name} {round}" }
      if pages.all(page => page.name != numbered) { return numbered }
    }

    round += 1
  }
}
