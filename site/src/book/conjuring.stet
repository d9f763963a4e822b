// Drafts the neighbor that an unusable page lacks. It always joins that page, and if it can, it
// also joins the rest of the book.
import random
import ../music/bars { Bar, Step, pitch, top_step }
import ../music/chords { Chord }
import ../music/edges { Side, fits_beside, fitting_edges }
import ../orders/reach { Reach, reach_of }
import ./lacks { leads_out }
import ./manuscript { Manuscript, Page, all_positions, bars_in_waltz }
import ./names { spare_name }

const all_steps = List<Step>.filled_by(top_step + 1, step => step)

pub fn conjure_neighbor(manuscript: Manuscript, page: Int, side: Side, seed: Int) -> Page {
  links = links_for(manuscript, page, side)
  var rng = random.new(seed)
  scored = candidates(manuscript, page, side).map(bar => {
    (bar, 100 * worth(manuscript, links, bar, side) + grace(bar) + rng.below(4))
  })

  (bar, _) = scored.max_by(((_, score)) => score) else panic("some neighbor fits any bar")
  name = spare_name(manuscript.pages)
  if worth(manuscript, links, bar, side) > 0 { return Page { name, bar } }

  // With nothing useful to lead on to, the new page has to be the opening or the ending itself. It
  // joins the page on both sides, so that the two can take turns for as many bars as are needed.
  own = manuscript.pages[page].bar
  Page {
    name,
    bar: arch(own.chord, own.last_step(), own.first_step()),
    is_opening: side == :before,
    is_ending: side == :after,
  }
}

// A bar that the new page might join at its far edge, and what that would be worth.
data Link { bar: Bar, worth: Int }

// A link has to complete a waltz, or else give the page its first way out on that side.
fn links_for(manuscript: Manuscript, page: Int, side: Side) -> List<Link> {
  reach = reach_of(manuscript.bare().puzzle())
  var links = List<Link>()
  for index, other in manuscript.pages {
    (first, third) = if side == :before { (Int(index), page) } else { (page, Int(index)) }
    if is_one_bar_short(reach, first, third) {
      links.push(Link { bar: other.bar, worth: 2 })
    } else if not leads_out(reach, page, side) and has_two_bars_to_spare(reach, index, side) {
      links.push(Link { bar: other.bar, worth: 1 })
    }
  }

  links
}

// Whether a page leads out on this side, with room on its other for two more bars.
fn has_two_bars_to_spare(reach: Reach, page: Int, side: Side) -> Bool {
  match side {
    :before => reach.from_start[..bars_in_waltz - 2].any(row => row[page])
    :after => reach.to_end[2..].any(row => row[page])
  }
}

// Whether a bar between these two pages would complete a waltz.
fn is_one_bar_short(reach: Reach, first: Int, third: Int) -> Bool {
  all_positions[2..].any(at => reach.from_start[at - 2][first] and reach.to_end[at][third])
}

fn worth(manuscript: Manuscript, links: [Link], bar: Bar, side: Side) -> Int {
  joined = links.filter(link => fits_beside(manuscript.rules, bar, link.bar, side))
  joined.map(link => link.worth).max() else 0
}

fn candidates(manuscript: Manuscript, page: Int, side: Side) -> List<Bar> {
  fitting_edges(manuscript.rules, manuscript.pages[page].bar, side).flat_map(near => {
    all_steps.map(far => {
      if side == :before {
        arch(near.chord, far, near.step)
      } else {
        arch(near.chord, near.step, far)
      }
    })
  })
}

// Three beats that go from one note to another, by way of a note of the chord.
fn arch(chord: Chord, first: Step, last: Step) -> Bar {
  middle = all_steps
    .filter(step => step != first and step != last and chord.has_pitch(pitch(chord, step)))
    .min_by(step => (2 * step - first - last).abs())
  Bar { chord, melody: [first, none, middle, none, last, none] }
}

// A bar sings better if its edges belong to its chord, and aren't far apart.
fn grace(bar: Bar) -> Int {
  in_chord = [bar.first_pitch(), bar.last_pitch()].count(edge => bar.chord.has_pitch(edge))
  20 * in_chord - (bar.first_step() - bar.last_step()).abs()
}
