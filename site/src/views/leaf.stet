// The marks that a page has wherever it's drawn.
import math { tau }
import ../book/manuscript { Page }
import ../music/bars { Bar, top_step }
import ./staff { Staff }

// A small page, whose sigil and chord have the color of that chord.
pub view Leaf(page: Page) {
  <span class="leaf chord-{page.bar.chord.name}">
    <span class="title"><Sigil bar={page.bar}/><span class="name">{page.name}</span></span>
    <Staff bar={page.bar}/>
    <span class="foot">
      <b class="chord">{page.bar.chord.symbol}</b>
      <i class="tags">{tags(page)}</i>
    </span>
  </span>
}

pub fn tags(page: Page) -> Str {
  match (page.is_opening, page.is_ending) {
    (true, true) => "opens, ends"
    (true, false) => "opening"
    (false, true) => "ending"
    (false, false) => ""
  }
}

// The melody traced between points on a circle, so that a page can be known at a glance.
pub view Sigil(bar: Bar) {
  points = bar.notes().map(note => point_for(note.step, note.start))
  trace = points.map(((x, y)) => "{x.to_fixed(1)},{y.to_fixed(1)}").join(" ")

  <svg class="sigil" viewBox="-24 -24 48 48" aria-hidden="true">
    <circle r="22"/>
    <circle class="dotted" r="18.5"/>
    <polygon points="0,0 {trace}"/>
    <polygon points="0,0 {trace}" transform="scale(-1 1)"/>
    for at, (x, y) in points key at {
      <circle class="star" cx={x} cy={y} r="1.6"/>
      <circle class="star" cx={-x} cy={y} r="1.6"/>
    }
  </svg>
}

// Steps that are next to each other are set far apart, so that even a scale makes a star.
fn point_for(step: Int, start: Int) -> (F64, F64) {
  angle = tau * F64(step * 5) / F64(top_step + 1)
  radius = 15.5 - F64(start) * 0.6
  (radius * angle.sin(), -radius * angle.cos())
}
