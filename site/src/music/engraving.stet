// Lays a bar out as notation, in units where the staff's lines are 8 apart and y grows downward.
import ./bars { Bar, Note, bend }

// The start and the length are in eighths. A head that's tied carries on the one before it.
pub data Head {
  key start: Int,
  length: Int,
  step: Int,
  accidental: Int = 0,
  is_tied: Bool = false,
  is_stem_up: Bool,
  stem_end: Int,
  tail: Tail = :plain,
}

pub type Tail = plain | flag | beam(to_x: Int, to_y: Int)

const middle_line = 6
const stem_length = 25

pub fn x_of(eighth: Int) -> Int { 43 + 22 * eighth }
pub fn y_of(step: Int) -> Int { 68 - 4 * step }

pub fn Head.x(self) -> Int { x_of(@start) }
pub fn Head.y(self) -> Int { y_of(@step) }

pub fn Head.stem_x(self) -> Int {
  if @is_stem_up { @x() + 4 } else { @x() - 4 }
}

pub fn Head.is_hollow(self) -> Bool { @length >= 4 }
pub fn Head.is_dotted(self) -> Bool { @length % 3 == 0 }
pub fn Head.has_ledger_line(self) -> Bool { @step is 0 | 12 }

pub fn engrave(bar: Bar) -> List<Head> {
  var heads = List<Head>()
  for note in bar.notes() {
    // An accidental lasts for the rest of its bar.
    is_first = heads.all(earlier => earlier.step != note.step)
    head = Head {
      ..head_for(note),
      accidental: if is_first { bend(bar.chord, note.step) } else { 0 },
    }

    // No single note is five eighths long.
    if note.length == 5 {
      heads.push(Head { ..head, length: 3 })
      heads.push(Head { ..head, start: note.start + 3, length: 2, accidental: 0, is_tied: true })
    } else {
      heads.push(head)
    }
  }

  for at in 1..heads.size {
    if heads[at - 1].length == 1 and heads[at].length == 1 and heads[at].start % 2 == 1 {
      (first, second) = beamed(heads[at - 1], heads[at])
      heads[at - 1] = first
      heads[at] = second
    }
  }

  heads
}

fn head_for(note: Note) -> Head {
  is_stem_up = note.step < middle_line
  Head {
    start: note.start,
    length: note.length,
    step: note.step,
    is_stem_up,
    stem_end: y_of(note.step) + if is_stem_up { -stem_length } else { stem_length },
    tail: if note.length == 1 { :flag } else { :plain },
  }
}

// Joins the two eighths of a beat by a beam, which slopes a little in the way that they move.
fn beamed(first: Head, second: Head) -> (Head, Head) {
  is_stem_up = first.step + second.step < 2 * middle_line
  level = if is_stem_up { min(first.y(), second.y()) - 21 } else { max(first.y(), second.y()) + 21 }
  slope = (second.y() - first.y()).clamp(-2, 2)
  end = Head { ..second, is_stem_up, stem_end: level + slope, tail: :plain }
  (
    Head { ..first, is_stem_up, stem_end: level - slope, tail: :beam(end.stem_x(), end.stem_end) },
    end,
  )
}
