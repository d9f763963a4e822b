// All sound goes through this port, so that a test can listen to what's performed.
import ../music/bars { Bar }

// The tremble runs from 0, which is steady, to 1.
pub data Manner { length: Duration, tremble: F64 = 0.0, is_last: Bool = false }

pub port Band {
  // A browser only allows sound to start from a click or a key press, so call this in one.
  wake()
  play(bar: Bar, manner: Manner)
  chime(pitch: Int)
  rustle(pages: Int)
  hush()
}
