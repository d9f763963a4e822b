// How the book is played. None of this changes which waltzes are possible.
import json { Json }
import storage
import ../book/book { Nervousness }

pub data Settings is Json { nervousness: Nervousness = 5 }

live saved = storage.slot("settings", Settings {})

pub live chosen = @saved.value

pub fn set_nervousness(nervousness: Nervousness) {
  @saved.change(it => it.nervousness = nervousness)
}
