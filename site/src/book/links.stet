// A whole book, with the waltz that it's open at, as text that can go in a link.
import codec
import json { Json }
import ./book { Book }
import ./manuscript { Manuscript, bars_in_waltz }

data Parcel is Json { manuscript: Manuscript, order: List<Int?> }

pub fn pack(open_book: Book) -> Text {
  codec.base64_url(json.encode(Parcel {
    manuscript: open_book.manuscript,
    order: open_book.positions(),
  }))
}

// Anyone can write a link, so its order is only a suggestion, which is mended if it breaks a rule.
pub fn unpack(text: Str, seed: Int) -> Book? {
  bytes = try codec.from_base64(text)
  parcel = try json.try_decode<Parcel>(try bytes.utf8())
  if parcel.order.size != bars_in_waltz { return none }
  Book(parcel.manuscript, parcel.order, 0, seed)
}
