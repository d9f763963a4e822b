// The controls for the rules that every join obeys.
import ../music/chords { Chord }
import ../music/joins { Harmony, Rules, widest_leap }
import ../state/desk
import ../state/edits
import ./wording { either, grouped }

pub view RulesPanel() {
  live rules = desk.manuscript.rules

  <section id="rules" aria-labelledby="rules-title">
    <h2 id="rules-title">"Rules for every join"</h2>
    <label>
      <span>"Widest leap: {@rules.leap.with_noun("semitone", "semitones")}"</span>
      <input
        type="range"
        aria-label="Widest leap"
        min="0"
        max={widest_leap}
        value={@rules.leap}
        on.input={edits.set_leap(value)}
      />
      <small>"From one bar's last note to the next bar's first."</small>
    </label>
    <fieldset>
      <legend>"Chords"</legend>
      for harmony in Harmony.all {
        <label>
          <input
            type="radio"
            name="harmony"
            aria-label={harmony.title}
            checked={@rules.harmony == harmony}
            on.change={edits.set_rules(Rules { ..@rules, harmony })}
          />
          <span><b>"{harmony.title}. "</b>{harmony.summary}</span>
        </label>
      }
    </fieldset>
    <ChordMoves harmony={@rules.harmony}/>
    <label>
      <input
        type="checkbox"
        role="switch"
        checked={@rules.may_repeat}
        on.change={edits.set_rules(Rules { ..@rules, may_repeat: checked })}
      />
      "A page may follow itself"
    </label>
    <p class="outcome">"Possible waltzes: " <b>{grouped(desk.count.decimal())}</b></p>
  </section>
}

view ChordMoves(harmony: Harmony) {
  <details>
    <summary>"Which chord may follow which?"</summary>
    <ul>
      for from in Chord.all {
        <li><b>{from.symbol}</b>" → {either(Chord.all.filter(to => harmony.allows(from, to)))}"</li>
      }
    </ul>
  </details>
}
