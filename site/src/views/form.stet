// The controls for the waltz's form. They stay when there's no waltz, so that it can be changed.
import icons { Icon }
import widgets/menus
import ../book/form { Form, classic }
import ../book/manuscript { Position, bars_in_waltz }
import ../book/prospects { chords_for }
import ../music/chords { Chord }
import ../orders/puzzle { Reprise }
import ../state/desk
import ../state/edits
import ./wording { first_bars, reprise_in_words }

pub view FormPanel() {
  <section id="form" aria-labelledby="form-title">
    <header class="heading">
      <h2 id="form-title">"The form"</h2>
      <p>"Bring the first bars back, or ask a bar for a chord."</p>
    </header>
    <div class="row">
      <RepriseMenu/>
      <button
        title="Four bars back at bar 9, with E7 at bars 8 and 15"
        on.click={edits.set_form(classic)}
      >
        "Classic"
      </button>
      if desk.manuscript.form != Form {} {
        <button class="link" on.click={edits.set_form(Form {})}>"Lift the whole form"</button>
      }
    </div>
    <ol>
      for at in 0..bars_in_waltz { <li><ChordSelect at={at}/></li> }
    </ol>
    if desk.manuscript.form.reprise is not none {
      <small>"A chord or a bookmark on a repeated bar binds both of its places."</small>
    }
  </section>
}

// A reprise is chosen whole, so that it's one edit, and can't be an impossible one on the way.
view RepriseMenu() {
  live chosen = desk.manuscript.form.reprise

  <menus.Menu id="reprise">
    view label() {
      <Icon name={icons.repeat}/>{reprise_in_words(@chosen)}<Icon name={icons.chevron_down}/>
    }
    <menus.RadioItem checked={@chosen is none} on.click={edits.set_reprise(none)}>
      "None"
    </menus.RadioItem>
    for length in 1..=bars_in_waltz / 2 {
      <menus.Submenu>
        view label() { {first_bars(length)} }
        for start in length..=bars_in_waltz - length {
          reprise = Reprise { length, start }
          <menus.RadioItem checked={@chosen == reprise} on.click={edits.set_reprise(reprise)}>
            "back at bar {start + 1}"
          </menus.RadioItem>
        }
      </menus.Submenu>
    }
  </menus.Menu>
}

view ChordSelect(at: Position) {
  asked = desk.manuscript.form.chords[at]

  <menus.Select
    class="small plan"
    class.asked={asked is not none}
    aria-label="Chord for bar {at + 1}"
  >
    view label() {
      <span class="bar">"{at + 1}"</span>{asked?.symbol else "any"}
    }
    <ChordOptions at={at}/>
  </menus.Select>
}

view ChordOptions(at: Position) {
  live asked = desk.manuscript.form.chords[at]
  live possible = chords_for(desk.manuscript, at)

  <menus.Option selected={@asked is none} on.click={edits.set_chord(at, none)}>
    "Any chord"
  </menus.Option>
  for chord in Chord.all {
    <menus.Option selected={@asked == chord} on.click={edits.set_chord(at, chord)}>
      {chord.symbol}
      if not @possible.has(chord) { <i class="hopeless">" (leaves no waltz)"</i> }
    </menus.Option>
  }
}
