// A grid for writing a melody, with a row for each note and a column for each eighth.
import ../music/bars { Bar, Eighth, Step, eighths_in_bar, note_name, pitch, top_step }
import ../sound/band { Band }

pub view NoteGrid(bar: Bar, on.write: Bar) {
  // Tab stops at this one cell, and the arrow keys move it.
  var cursor: (Eighth, Step) = (0, 5)
  var is_refused = false

  fn press(eighth: Eighth, step: Step) {
    @cursor = (eighth, step)
    changed = bar.toggled(eighth, step)
    @is_refused = changed is none
    written = changed else return
    Band.wake()
    if written.melody[eighth] is not none { Band.chime(pitch(bar.chord, step)) }
    on.write(written)
  }

  fn move_cursor(across: Int, up: Int) {
    @cursor =
      ((@cursor.0 + across).clamp(0, eighths_in_bar - 1), (@cursor.1 + up).clamp(0, top_step))
    Window.focus("cell-{@cursor.0}-{@cursor.1}")
  }

  <div
    class="note-grid"
    role="group"
    aria-label="Melody"
    on.keydown.left.prevent={move_cursor(-1, 0)}
    on.keydown.right.prevent={move_cursor(1, 0)}
    on.keydown.up.prevent={move_cursor(0, 1)}
    on.keydown.down.prevent={move_cursor(0, -1)}
  >
    <span></span>
    for eighth in 0..eighths_in_bar { <span class="beat">{beat_name(eighth)}</span> }
    for step in reverse 0..top_step + 1 {
      name = note_name(bar.chord, step)
      <span>{name}</span>
      for eighth in 0..eighths_in_bar {
        <button
          type="button"
          id="cell-{eighth}-{step}"
          class="plain"
          class.in-chord={bar.chord.has_pitch(pitch(bar.chord, step))}
          class.ringing={is_ringing(bar, eighth, step)}
          tabindex={if @cursor == (eighth, step) { 0 } else { -1 }}
          aria-label="{name} on beat {beat_name(eighth)}"
          aria-pressed={bar.melody[eighth] == step}
          on.click={press(eighth, step)}
        ></button>
      }
    }
  </div>
  <small role="status" class.refused={@is_refused}>
    if @is_refused {
      "A bar needs a note. Write another first."
    } else {
      "Press to write or rub out. Tinted rows suit the chord."
    }
  </small>
}

fn beat_name(eighth: Int) -> Text { "{eighth / 2 + 1}{if eighth % 2 == 1 { "½" } else { "" }}" }

fn is_ringing(bar: Bar, eighth: Int, step: Int) -> Bool {
  bar.notes().any(note => note.step == step and note.start < eighth < note.start + note.length)
}
