// How the book is played. None of this changes which waltzes are possible.
import json { Json }
import storage
import ../book/book { Nervousness }
import ../book/manuscript { bars_in_waltz }

pub const slowest = 90
pub const fastest = 240

// Beats a minute.
pub type Tempo = Int where slowest <= it <= fastest

pub data Settings is Json { nervousness: Nervousness = 5, tempo: Tempo = 160 }

live saved = storage.slot("settings", Settings {})

pub live chosen = @saved.value
pub live bar_length = 3m / @chosen.tempo
pub live tremble = F64(@chosen.nervousness) / F64(bars_in_waltz)

pub fn set_tempo(tempo: Tempo) { @saved.change(it => it.tempo = tempo) }

pub fn set_nervousness(nervousness: Nervousness) {
  @saved.change(it => it.nervousness = nervousness)
}
