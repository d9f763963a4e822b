// The nervousness dial. A pointer turns its needle, and a hidden slider serves the keyboard.
import math { tau }
import ../book/manuscript { bars_in_waltz }
import ../state/settings
import ./wording { mood }

const degrees_per_mark = 15

pub view Dial() {
  var is_held = false
  live nervousness = settings.chosen.nervousness

  <div class="dial">
    <label for="nervousness">"Nervousness"</label>
    <input
      id="nervousness"
      class="sr-only"
      type="range"
      min="0"
      max={bars_in_waltz}
      value={@nervousness}
      on.input={settings.set_nervousness(value)}
    />
    <svg
      viewBox="-80 -80 160 130"
      aria-hidden="true"
      on.pointerdown={
        @is_held = event.button == 0
        if @is_held { turn_to(event) }
      }
      on.pointermove={if @is_held { turn_to(event) }}
      on.pointerup={@is_held = false}
      on.pointercancel={@is_held = false}
    >
      for mark in 0..=bars_in_waltz {
        <g class="mark" class.lit={mark <= @nervousness} transform="rotate({degrees(mark)})">
          <path
            d="M0 -50V{if mark % 4 == 0 { -61 } else { -57 }}"
            stroke="hsl({48 - 3 * mark} 85% 65%)"
          />
          if mark % 4 == 0 {
            <text y="-67" transform="rotate({-degrees(mark)} 0 -71)">"{mark}"</text>
          }
        </g>
      }
      <g class="knob" style.rotate="{degrees(@nervousness)}deg">
        <circle class="grip" r="41"/>
        <circle class="face" r="34"/>
        <path d="M0 -39L7 0L0 12L-7 0Z"/>
        <circle class="pin" r="3"/>
      </g>
    </svg>
    <p>
      <strong>{mood(@nervousness)}</strong>
      <span>"{@nervousness.with_noun("page changes", "pages change")} between waltzes"</span>
    </p>
  </div>
}

fn degrees(mark: Int) -> Int { (mark - bars_in_waltz / 2) * degrees_per_mark }

fn turn_to(event: PointerEvent) {
  center = event.width / 2.0
  angle = (event.x - center).atan2(center - event.y) * 360.0 / tau
  mark = angle / F64(degrees_per_mark) + F64(bars_in_waltz / 2)
  settings.set_nervousness(mark.round().to_int_clamped(0, bars_in_waltz))
}
