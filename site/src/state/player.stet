// Performs one waltz after another, with a shuffle between them.
import ../book/cues { next_cue }
import ../book/manuscript { Page, bars_in_waltz }
import ../music/bars { Bar }
import ../sound/band { Band, Manner }
import ./desk
import ./settings
import ./shuffles

pub type Phase =
  | resting
  | playing(at: Int)
  | turning   // It pauses before another waltz, which a shuffle or going back has given.
  | startled  // It pauses because an edit has cut the waltz short.

const flutter_time = 1200ms

pub var phase = Phase.resting

pub live is_performing = @phase != :resting
pub live sounding: Int? = if @phase is :playing(at) { at } else { none }

pub fn play_or_stop() {
  if @is_performing { return stop() }
  if desk.waltz.is_empty() { return }
  start(pauses_first: false)
}

pub fn stop() {
  perform.stop()
  Band.hush()
  @phase = :resting
}

// If the book is playing, it breaks off and goes on with the new waltz.
pub fn shuffle_now() {
  if desk.waltz.is_empty() { return }
  if @is_performing { start(pauses_first: true) } else { clear_the_air() }
  shuffle_aloud()
}

// If the book is playing, it breaks off and goes on with the waltz that came back.
pub fn go_back() {
  if shuffles.go_back() and @is_performing { start(pauses_first: true) }
}

// Plays one bar by itself, for the editor.
pub fn audition(bar: Bar) {
  clear_the_air()
  Band.play(bar, Manner { length: settings.bar_length })
}

// Every performance starts here, in place of any that's under way.
fn start(pauses_first: Bool) {
  clear_the_air()
  perform(pauses_first)
}

// Gets the band ready for a new sound, and cuts off any old one.
fn clear_the_air() {
  Band.wake()
  Band.hush()
}

action perform(pauses_first: Bool) {
  restart if running

  if pauses_first {
    @phase = :turning
    await sleep(flutter_time)
  }

  while not desk.waltz.is_empty() {
    if await play_waltz() {
      // The last chord dies away first, so that one waltz is never joined to the next.
      await sleep(settings.bar_length)
      @phase = :turning
      shuffle_aloud()
    } else {
      @phase = :startled
      Band.hush()
    }

    await sleep(flutter_time)
  }

  @phase = :resting
}

// Returns false if an edit cut the waltz short.
fn play_waltz() -> Bool {
  claim before Band.play(bar, _) { last next_cue returned :play(page) and bar == page.bar }

  // Each cue is asked for with just the bars that have been played.
  claim before next_cue(_, pages) {
    Band.play.calls.map(call => call.args.bar) == pages.map(page => page.bar)
  }

  claim if succeeds { result == (Band.play.calls.size == 16) }

  var heard = List<Page>(), due = Clock.monotonic()
  loop {
    invariant Band.play.calls.map(call => call.args.bar) == heard.map(page => page.bar)

    cue = next_cue(desk.open_book, heard)
    :play(page) = cue else return cue == :finished
    @phase = :playing(heard.size)
    heard.push(page)
    Band.play(page.bar, Manner {
      length: settings.bar_length,
      tremble: settings.tremble,
      is_last: heard.size == bars_in_waltz,
    })

    // Timing each bar from when the last was due keeps late timers from slowing the tempo. After a
    // long stall, though, catching up would play several bars at once.
    now = Clock.monotonic()
    if now - due > 100ms { due = now }
    due += settings.bar_length
    await sleep(due - now)
  }
}

fn shuffle_aloud() {
  shuffles.shuffle()
  Band.rustle(shuffles.report?.changed.size else 0)
}
