// The band that's really heard, which plays through Web Audio.
import browser
import ../music/arrangement { Stroke, arrange }
import ../music/bars { Bar, eighths_in_bar }
import ./band { Band, Manner }
import ./instruments { Sounding, dying_noise, flick, pluck, ring }

// Bars are scheduled this many seconds ahead, so that a timer can be late without being heard.
const lead = 0.15

// Notes go through the fader, which is thrown away to silence those that are already scheduled.
data Room { context: AudioContext, noise: AudioBuffer, hall: AudioNode, fader: GainNode }

var room: Room? = none
var next_bar_start = 0.0
var last_cue_time: F64? = none

pub data Synth {}

pub Synth is Band {
  fn wake(self) { open_room() }
  fn play(self, bar: Bar, manner: Manner) { play_bar(bar, manner) }
  fn chime(self, pitch: Int) { ring(sounding_soon(0.0) else return, pitch, 0.2, 0.0) }
  fn rustle(self, pages: Int) { flick_pages(pages) }
  fn hush(self) { replace_fader() }
}

fn open_room() {
  if @room is none and window.supports("AudioContext") { @room = build_room(AudioContext()) }
  if @room is some(room) { resume(room.context) }
}

// A phone suspends the sound for a call, or when its screen locks.
action resume(context: AudioContext) {
  overlap if running

  await context.resume() catch _ {}
}

fn build_room(context: AudioContext) -> Room {
  noise = dying_noise(context)
  (fader, hall) = (GainNode(context), GainNode(context))
  echo = ConvolverNode(context, buffer: noise)
  echo_level = GainNode(context, gain: 0.45)
  limiter = DynamicsCompressorNode(context, threshold: -10, knee: 10)
  fader.connect(hall)
  hall.connect(limiter)
  hall.connect(echo)
  echo.connect(echo_level)
  echo_level.connect(limiter)
  limiter.connect(context.destination)
  Room { context, noise, hall, fader }
}

fn play_bar(bar: Bar, manner: Manner) {
  // While the audio clock stands still, bars would pile up. Once it's moving they wait their turn,
  // since cutting one short would make a join that no rule has judged.
  time = @room?.context.current_time else return
  if @last_cue_time == time { replace_fader() }
  @last_cue_time = time
  now = sounding_soon(0.0) else return

  // A bar that comes in time carries straight on from the one before.
  start = if now.start < @next_bar_start { @next_bar_start } else { now.start + lead }
  seconds = F64(manner.length.ms()) / 1000.0
  eighth = seconds / F64(eighths_in_bar)
  for stroke in arrange(bar, manner.is_last) {
    note = Sounding {
      ..now,
      start: start + eighth * F64(stroke.start),
      length: eighth * F64(stroke.length),
    }

    strike(note, stroke, manner.tremble)
  }

  // The sound may be behind the player, so it keeps its own bar of rest between waltzes.
  @next_bar_start = start + if manner.is_last { 2.0 * seconds } else { seconds }
}

fn strike(note: Sounding, stroke: Stroke, tremble: F64) {
  // A waltz leans on its first beat, and is lightest on its third.
  weight = 1.0 - 0.06 * F64(stroke.start)
  match stroke.voice {
    :melody => ring(note, stroke.pitch, 0.22 * weight, tremble)
    :bass => pluck(note, stroke.pitch, 0.24)
    :chord => pluck(note, stroke.pitch, 0.08 * weight)
  }
}

fn flick_pages(pages: Int) {
  noise = @room?.noise else return
  for page in 0..pages {
    note = sounding_soon(0.06 * F64(page)) else return
    flick(note, noise, 1800.0 + 500.0 * F64(page * 3 % 5))
  }
}

fn replace_fader() {
  old_room = @room else return
  old_room.fader.gain.set_target_at_time(0, old_room.context.current_time, 0.03)
  fader = GainNode(old_room.context)
  fader.connect(old_room.hall)
  @room = Room { ..old_room, fader }
  @next_bar_start = 0.0
}

// A short note some seconds from now. It's none if this browser has no sound.
fn sounding_soon(delay: F64) -> Sounding? {
  Room { context, fader, .. } = try @room
  Sounding { context, out: fader, start: context.current_time + delay + 0.01, length: 0.25 }
}
