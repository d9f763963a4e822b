// The book that's on the desk, and every way to change it.
import ../book/book { Book }
import ../book/starter { starter }

pub var open_book = Book.fresh(starter, new_seed())

pub live manuscript = @open_book.manuscript
pub live waltz = @open_book.pages_in_order()

fn new_seed() -> Int { Random.below(1 << 31) }
