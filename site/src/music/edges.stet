// What a bar wants of a neighbor: which chords it may have, and which notes at its nearer edge.
import ./bars { Bar, Step, note_name, pitch, top_step }
import ./chords { Chord }
import ./joins { Rules }

pub type Side = before | after

pub fn fits_beside(rules: Rules, bar: Bar, neighbor: Bar, side: Side) -> Bool {
  claim if side == :before { result == rules.can_join(neighbor, bar) }
  claim if side == :after { result == rules.can_join(bar, neighbor) }
  claim result == facing(neighbor, side).fits(rules, bar, side)

  if side == :before { rules.can_join(neighbor, bar) } else { rules.can_join(bar, neighbor) }
}

// A chord, and the note at the edge that faces a bar.
pub data Edge { chord: Chord, step: Step }

pub fn Edge.key(self) -> Int { pitch(@chord, @step) }
pub fn Edge.note(self) -> Text { note_name(@chord, @step) }

pub fn Edge.bar(self) -> Bar {
  claim result.chord == @chord and result.first_step() == @step and result.last_step() == @step

  Bar { chord: @chord, melody: [@step, none, none, none, none, none] }
}

pub spec fn Edge.fits(self, rules: Rules, bar: Bar, side: Side) -> Bool {
  match side {
    :before =>
      rules.harmony.allows(@chord, bar.chord) and (@key() - bar.first_pitch()).abs() <= rules.leap
    :after =>
      rules.harmony.allows(bar.chord, @chord) and (@key() - bar.last_pitch()).abs() <= rules.leap
  }
}

// Every edge that a neighbor on one side of a bar could have.
pub fn fitting_edges(rules: Rules, bar: Bar, side: Side) -> List<Edge> {
  claim every edge: Edge { result.has(edge) == edge.fits(rules, bar, side) }

  all_edges().filter(edge => fits_beside(rules, bar, edge.bar(), side))
}

fn all_edges() -> List<Edge> {
  claim every edge: Edge { result.has(edge) }

  steps = top_step + 1
  edges = List.filled_by(Chord.all.size * steps, at => Edge {
    chord: Chord.all[at / steps],
    step: at % steps,
  })

  prove every edge: Edge { edges[Int(edge.chord) * steps + edge.step] == edge }
  edges
}

pub data Want { chords: List<Chord>, lowest: Edge, highest: Edge }

pub fn want_beside(rules: Rules, bar: Bar, side: Side) -> Want {
  // Any bar that's written to this description joins, and no other does.
  claim every neighbor: Bar {
    fits_beside(rules, bar, neighbor, side)
      == (result.chords.has(neighbor.chord)
        and result.lowest.key() <= facing(neighbor, side).key() <= result.highest.key())
  }

  // Nor is a chord or an end of the range named in vain.
  claim result.lowest.fits(rules, bar, side) and result.highest.fits(rules, bar, side)
  claim every chord in result.chords {
    any edge: Edge { edge.chord == chord and edge.fits(rules, bar, side) }
  }

  // There's always an edge, since every rule lets a chord and a note stay as they are.
  span_of(fitting_edges(rules, bar, side))
}

fn span_of(edges: [Edge]) -> Want {
  require not edges.is_empty()
  claim edges.has(result.lowest) and edges.has(result.highest)
  claim every edge in edges {
    result.chords.has(edge.chord) and result.lowest.key() <= edge.key() <= result.highest.key()
  }

  claim every chord in result.chords {
    any edge in edges { edge.chord == chord }
  }

  rising = edges.sorted_by(edge => edge.key())
  Want {
    chords: Chord.all.filter(chord => edges.any(edge => edge.chord == chord)),
    lowest: rising[0],
    highest: rising[rising.size - 1],
  }
}

// The edge of a neighbor that's on this side of a bar.
pub spec fn facing(neighbor: Bar, side: Side) -> Edge {
  Edge {
    chord: neighbor.chord,
    step: if side == :before { neighbor.last_step() } else { neighbor.first_step() },
  }
}
