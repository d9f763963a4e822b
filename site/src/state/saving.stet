// What the browser keeps of the book: the manuscript and the order that all tabs share, and this
// tab's own copy.
import json
import storage
import widgets/toasts
import ../book/book { Book }
import ../book/links { pack, unpack }
import ../book/manuscript { Manuscript, bars_in_waltz }
import ../book/starter { starter }
import ./desk { new_seed }

type SavedOrder = List<Int?> where it.size == bars_in_waltz

const no_order: SavedOrder = List.filled(bars_in_waltz, none)

const order_key = "order"
const own_book_key = "open book"

// Tabs share the manuscript, but each shuffles by itself. The order is only read by a new tab.
live saved = storage.slot("manuscript", starter, on.outside_change: desk.follow_other_tab())
live saved_order = storage.slot(order_key, no_order)

pub live manuscript = @saved.value
pub live has_failed = @saved.has_failed

// The saved manuscript, open at the waltz that this tab had before a reload, or else at the one
// that was saved last.
pub fn book_to_open() -> Book {
  reopened() else Book(@saved.value, @saved_order.value, 0, new_seed())
}

fn reopened() -> Book? {
  own = try unpack(try Storage.get(:session, own_book_key), new_seed())
  own.revised(@saved.value, new_seed())
}

// Returns false in place of saving over a manuscript that this tab hasn't heard of.
pub fn save(revision: Manuscript) -> Bool {
  known = copy @saved.value
  @saved.change(it => {
    if it != known { return false }
    it = copy revision
    true
  })
}

pub fn save_order(book: Book) { @saved_order.set(book.positions()) }

task report_unreadable_book {
  run while @saved.is_unreadable

  toasts.show(
    "Your saved book couldn't be read, so this is the first book again. "
      + "The damaged one is still in this browser's storage.",
    kind: :error,
    duration: 0s,
  )
}

// The whole book is kept, since another tab may renumber the pages before this one reloads.
task keep_for_reload {
  restart on desk.open_book

  if not Storage.set(:session, own_book_key, pack(desk.open_book)) {
    // The order that the tabs share is a better guess than a waltz that this one has left.
    _ = Storage.set(:session, own_book_key, none)
  }
}

// Opening a tab is no reason to save over another's waltz, or to complain that storage is full.
task save_first_order {
  _ = Storage.set_if_unchanged(:local, order_key, none, json.encode(desk.open_book.positions()))
}
