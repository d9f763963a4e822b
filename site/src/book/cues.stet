// What to play next. The book may be edited in the middle of a waltz, so this is asked at each bar.
import ./book { Book }
import ./manuscript { Page, bars_in_waltz }

pub type Cue = play(Page) | finished | start_over

// A performance goes on only while all that has been heard is how the book's waltz begins.
pub fn next_cue(open_book: Book, heard: [Page]) -> Cue {
  spec manuscript = open_book.manuscript
  spec is_on_course = open_book.waltz is some(order)
    and heard.size < 16
    and every at, page in heard { page == manuscript.pages[order[at]] }
  claim (result is :finished) == (heard.size >= 16)
  claim (result is :play(_)) == is_on_course
  claim if result is :play(page) {
    open_book.waltz is some(order) and page == manuscript.pages[order[heard.size]]
  }

  // Whatever the book's waltz is, what's heard next never breaks a rule.
  claim if result is :play(page) {
    heard.size < 16
      and (if heard.size == 0 { page.is_opening })
      and (if heard.size == 15 { page.is_ending })
      and (if heard.last() is some(last) { manuscript.rules.can_join(last.bar, page.bar) })
      and (if heard.last() is some(last) { manuscript.rules.may_repeat or page != last })
      and (if manuscript.bookmarks[heard.size] is some(held) { page == manuscript.pages[held] })
      and (if manuscript.form.chords[heard.size] is some(chord) { page.bar.chord == chord })
      and (if manuscript.form.reprise is some(reprise) and reprise.is_echo(heard.size) {
        page == heard[heard.size - reprise.start]
      })
  }

  if heard.size >= bars_in_waltz { return :finished }
  order = open_book.waltz else return :start_over
  for at, page in heard {
    if page != open_book.manuscript.pages[order[at]] { return :start_over }
  }

  :play(open_book.manuscript.pages[order[heard.size]])
}
