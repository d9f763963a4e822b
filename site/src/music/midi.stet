// Writes a waltz as a Standard MIDI File with one track, for a notation program or a sequencer.
import ./arrangement { Voice, arrange }
import ./bars { Bar, eighths_in_bar }

// Something sounds in every bar, so at this rate the time between events always fits in one byte.
const ticks_in_eighth = 12

data Event { tick: Int, is_on: Bool, voice: Voice, pitch: Int }

// These are General MIDI's celesta, acoustic bass and pizzicato strings.
table program(voice: Voice) -> u8 {
  :melody => 8
  :bass   => 32
  :chord  => 45
}

pub fn midi_file(waltz: [Bar], beats_a_minute: Int) -> List<u8> {
  track = track_of(waltz, beats_a_minute)
  var file = List<u8>()
  file.extend("MThd")
  file.extend([0, 0, 0, 6, 0, 0, 0, 1, 0, 2 * ticks_in_eighth])
  file.extend("MTrk")
  file.put_be32(u32(track.size))
  file.extend(track)
  file
}

fn track_of(waltz: [Bar], beats_a_minute: Int) -> List<u8> {
  // The time signature comes first, and then the microseconds in a beat, which take three bytes.
  var track: List<u8> = [0, 0xff, 0x58, 4, 3, 2, 24, 8]
  beat = 60_000_000 / beats_a_minute
  track.extend([0, 0xff, 0x51, 3, u8(beat >> 16), u8.wrap(beat >> 8), u8.wrap(beat)])
  for voice in Voice.all { track.extend([0, u8(0xc0 + Int(voice)), program(voice)]) }

  var now = 0
  for event in events_of(waltz) {
    status = if event.is_on { 0x90 } else { 0x80 }
    loudness: u8 = if event.voice == :chord { 60 } else { 90 }
    track.extend([u8(event.tick - now), u8(status + Int(event.voice)), u8(event.pitch), loudness])
    now = event.tick
  }

  track.extend([0, 0xff, 0x2f, 0])
  track
}

fn events_of(waltz: [Bar]) -> List<Event> {
  var events = List<Event>()
  for at, bar in waltz {
    for stroke in arrange(bar, at == waltz.size - 1) {
      tick = (at * eighths_in_bar + stroke.start) * ticks_in_eighth
      start = Event { tick, is_on: true, voice: stroke.voice, pitch: stroke.pitch }
      events.push(start)
      events.push(Event { ..start, tick: tick + stroke.length * ticks_in_eighth, is_on: false })
    }
  }

  // A repeated note has to end before it starts again.
  events.sorted_by(event => (event.tick, event.is_on))
}
