// The eyes that peer over the top of the book. They widen with the dial, and follow the music.
import ../state/desk
import ../state/player
import ../state/settings

pub view Face() {
  live is_alarmed = desk.waltz.is_empty() or player.phase is :turning | :startled
  live worry = if @is_alarmed { 1.0 } else { settings.tremble }

  <svg
    viewBox="-100 -52 200 72"
    aria-hidden="true"
    class.darting={player.sounding is none}
    style.--worry={@worry}
    style.--glance={if player.sounding is some(at) { at % 2 * 2 - 1 } else { 0 }}
  >
    <path class="leather" d="M-96 21C-66 20 -78 -46 -30 -46Q0 -42 30 -46C78 -46 66 20 96 21Z"/>
    <Eye side={-1} worry={@worry}/>
    <Eye side={1} worry={@worry}/>
    if @worry >= 0.5 { <path class="sweat" d="M62 -34q9 14 0 15q-9 -1 0 -15"/> }
    if @worry >= 0.75 {
      <path class="sweat second" d="M-63 -28q8 12 0 13q-8 -1 0 -13"/>
    }
  </svg>
}

view Eye(side: Int, worry: F64) {
  radius = 19.0

  // The lid is the part of the eye above this height, so a calm eye is half shut.
  lid = -1.0 - 17.5 * worry.sqrt()
  reach = (radius * radius - lid * lid).sqrt()

  <g transform="translate({27 * side} -3)">
    <circle class="white" r={radius}/>
    <g class="pupil">
      <circle class="iris" cy="4" r={10.5 - 4.0 * worry}/>
      <circle cy="4" r={6.5 - 3.5 * worry}/>
      <circle class="glint" cx="-3" cy="1" r="1.8"/>
    </g>
    <path class="lid" d="M{-reach} {lid}A{radius} {radius} 0 0 1 {reach} {lid}Z"/>
    <circle class="rim" r={radius}/>
    <path class="brow" d="M{-13 * side} {-25.0 - 11.0 * worry.sqrt()}Q0 -28 {17 * side} -24"/>
  </g>
}
