// A bar in notation. The signs are paths, since few devices have a font for music.
import ../music/bars { Bar, note_name }
import ../music/engraving { Head, engrave, x_of, y_of }

pub view Staff(bar: Bar) {
  names = bar.notes().map(note => note_name(bar.chord, note.step))
  heads = engrave(bar)

  <svg class="staff" viewBox="0 10 172 70" role="img" aria-label={names.join(" ")}>
    <path class="lines" d="M0 28H172M0 36H172M0 44H172M0 52H172M0 60H172M171.5 28V60"/>
    <path
      class="clef"
      d="M15 56C10 54 11 46 17 46C25 46 26 60 16 60C5 60 3 48 10 41C16 35 22 30 20 21C19 16 14 19 13 27C12 34 19 58 19 67C19 73 11 73 11 68"
    />
    <Rests eighths={heads[0].start}/>
    for head in heads { <Note head={head}/> }
  </svg>
}

view Rests(eighths: Int) {
  for beat in 0..eighths / 2 {
    <path class="rest" d="M{x_of(2 * beat) - 2} 33l5 6l-4 5l4 6q-7 -2 -3 6"/>
  }
  if eighths % 2 == 1 {
    <path class="rest" d="M{x_of(eighths - 1) - 4} 39q2 5 7 0l-4 13"/>
  }
}

view Note(head: Head) {
  (x, y) = (head.x(), head.y())
  turn = if head.is_stem_up { 1 } else { -1 }

  <g class="note" style.--start={head.start}>
    if head.has_ledger_line() { <path d="M{x - 8} {y}h16"/> }
    if head.accidental > 0 {
      <path class="sharp" d="M{x - 12} {y - 7}v15m3 -16v15m-5 -8l7 -2m-7 7l7 -2"/>
    }
    if head.accidental < 0 { <path class="flat" d="M{x - 12} {y - 12}v16q9 -8 0 -6"/> }
    <ellipse
      class.hollow={head.is_hollow()}
      cx={x}
      cy={y}
      rx="4.4"
      ry="3"
      transform="rotate(-22 {x} {y})"
    />
    <path d="M{head.stem_x()} {y - turn}V{head.stem_end}"/>

    // A dot goes in a space, even if its note is on a line.
    if head.is_dotted() { <circle cx={x + 10} cy={y_of(head.step | 1)} r="1.1"/> }
    if head.is_tied { <path d="M{x - 7} {y + 5 * turn}q-26 {9 * turn} -52 0"/> }
    match head.tail {
      :plain => {}
      :flag => <path
        class="flag"
        d="M{head.stem_x()} {head.stem_end}c1 {7 * turn} 10 {8 * turn} 6 {17 * turn}"
      />
      :beam(to_x, to_y) => <path class="beam" d="M{head.stem_x()} {head.stem_end}L{to_x} {to_y}"/>
    }
  </g>
}
