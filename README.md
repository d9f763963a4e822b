# The Nervous Spellbook Waltz

This is a web page on which you write single bars, one to a page, in a book that shuffles itself. It
works out which bar may follow which, counts the sixteen-bar waltzes that they can make, and plays
one after another on a celesta and plucked strings that it synthesizes.

It's written in Stet, whose pages are experimental, and has only been tried in Chromium.

    stet run --watch     # serves it on port 8080
    stet prove           # proves its claims
    stet test            # runs its tests, a few of which need Chromium
    stet test --scripts  # also records the synthesizer and times edits, with Python 3.10
    stet release         # writes the site to site/dist

## An example

1. Run `stet run --watch`, and open http://127.0.0.1:8080. A newcomer finds the first book, whose 22
   pages make 14,619,984,946,324 waltzes.
2. Under **The pages**, press **Write a page**. It opens as Bramble, a single A4 over Am.
3. In the grid, press C5 on beat 2 and E5 on beat 3, and tick **Opening**. The editor says "Waltzes
   if you keep it: 53,650,695,558,407". Press **Keep this page**.
4. Under **This waltz**, press the number of bar 1 and choose **Bramble (Am)**. That bookmarks it
   there, and leaves 11,403,950,660,029 waltzes.
5. Press **Perform**. You hear a waltz that opens with your bar. Then five pages change, and the
   next waltz opens with it too, and so on until you press **Stop**.

## What's proved

These are the main things that are proved for any book. The rules below mark each that's proved.

- Every waltz, and every bar that's played in one, keeps to the tags, the rules for joins, the
  bookmarks and the form.
- The count is exact, and the book has a waltz whenever one exists.
- A shuffle changes as near to the dial's number of bars as it can, and an edit as few as it can.
- Going back straight after a shuffle that changed something gives the very same book as before.
- The book is right about which pages no waltz can use, and about what each of them lacks.

The proofs are about the answers that the rules give. The one about the player assumes that Stet's
runtime doesn't slip in a bar of its own. The one about names rests on a check, made on every call,
that each name which the book makes up is good and free.

## What's only tested

Any rule that isn't marked as proved is only tested, and so are these things that the proofs rely on
or leave out.

- **The page.** Tests check that an answer always comes, that the controls and the player ask about
  the current book and dial, and that the page shows the answer. They read back what it draws and
  does, including the count's digits, the notation, a lack's wording and the MIDI file.
- **The tables.** Each note's pitch and name, each chord's notes and Courtly's moves are read back
  row by row. So are the other three chord rules.
- **The extremes.** The count doesn't overflow for 64 pages that all join, and a bad name can be
  mended without a panic.
- **Editing.** Tests check how a renamed or torn page counts toward the fewest bars moved, and that
  a change to the form or the rules leaves the rest of the book alone.
- **Going back.** Tests check that every shuffle and edit reaches the book's memory, that Undo and
  Redo make just the reverse change, and that a twin, or two pages that have become one, are
  noticed. Drawn edits, Undo and Redo are compared with a model that numbers each page for life.
  Knowing pages again after several edits at once is only tried on chosen cases.
- **The sound.** test/listen.py renders the built page's audio to samples, and checks each note's
  pitch and eighth in a waltz that has all ten chords. It also checks Stop, a tried bar that's cut
  off, stalled and suspended audio, clipping, the quiver, the rustle and the chime. It can't tell
  whether any of that is pleasant, and uses no real audio device.
- **Keeping time.** Page tests check the player's tempo. test/keep_time.py times the built page's
  scripts with 64 pages, a reprise and twenty remembered waltzes, against the 0.15 s of sound that's
  scheduled ahead. The slowest took 0.04 to 0.09 s. It leaves out painting, and no real phone has
  been timed.

## The rules

### Pages

- Everything is in A minor, and a bar's chord supplies its sharps and flats. A bar has at least one
  note, and a book has at most 64 pages. Two pages with the same notes count as two.
- Press a page under **The pages** to rewrite it, tag it or tear it out. You see its neighbors, and
  what it would do to the count, before you keep it.
- A name has 1 to 20 characters, where an emoji may count as two or more. Names go by their
  spelling, so two that only look alike are different, and an invisible character isn't blank.
- Keeping a page replaces the one that you opened, or else adds it, and changes nothing else. It's
  accepted just when there's room, and its name is good and free. Tearing out a page takes only that
  page and its bookmarks. *(Proved)*
- An open book has no blank, long or repeated name, wherever it came from, and mending bad names
  changes nothing else. *(Proved)*
- A bad name in a link or a saved book is trimmed, cut, numbered or replaced, without a notice.

### Waltzes

- A waltz is an order of sixteen pages that begins with an opening, closes with an ending, and keeps
  to the bookmarks and the form. Every join obeys the **widest leap**, from one bar's last note to
  the next one's first, and one of four **chord rules**. *(Proved)*
- A page may come back, but it only follows itself if you allow that. An opening or an ending may
  also stand in the middle. *(Proved)*
- The count is what trying every order of sixteen pages against those rules would give. *(Proved)*
- Kindred, Spiral and Wild are as the page describes them, given the chords' notes. Spiral counts F
  to B° as a fifth, as the key's own circle of fifths does. *(Proved)*

### Bookmarks and the form

- Press a page of the waltz to **bookmark** it, or its bar's number to choose what stands there.
  Only a bookmarked page wears a ribbon.
- Under **The form**, ask any bar for a **chord**, or choose a **reprise**, which brings the first N
  bars back at bar B as the very same pages. N is 1 to 8, B is above N, and it ends by bar 16.
- **Classic** replaces the form with four bars back at bar 9, and E7 at bars 8 and 15. The first
  book, a blank one, and older books and links have no form.
- A bookmark or a chord on a repeated bar binds both of its places. It's set, shown and lifted only
  where it was put.
- Setting a bookmark changes only that bookmark, and asking for a chord leaves the rest of the form.
  *(Proved)*
- A bar's menu has just the pages that some waltz has there, given the other bookmarks. A chord is
  marked just when asking for it would leave no waltz, with all else as it is. *(Proved)*
- A marked chord can still be chosen. If an edit leaves no waltz, nothing is dropped, and the book
  won't play until you lift something or undo it.
- The page then blames the pages and rules if they alone allow no waltz, else the form if it allows
  none without bookmarks, and else the bookmarks. *(Proved)*

### Wallflowers

- A page is a **wallflower** just when no waltz can use it, leaving out the bookmarks and the form.
  Any other page that no waltz of this form can use, bookmarks aside, is marked "Not in this form",
  unless the form allows none. *(Proved)*
- A wallflower is told what it lacks, and on which side. *(Proved)*
  - A side is at fault if no run of pages leads that way to an opening or an ending within sixteen
    bars. An opening needs none before it and an ending none after it, but a page with both tags
    needs one or the other.
  - On such a side it lacks a neighbor if no other page joins it there, and otherwise a way through.
    One that no other page joins at all always lacks a neighbor.
  - With neither side at fault, it lacks a way of another length.
- A bar joins it on that side just when it has one of the chords that it asks for, and its nearer
  note is in the range. Some bar joins with each chord, and at each end of the range. *(Proved)*
- If the book has no opening or no ending, the wallflowers' advice says so, once.
- **Conjure** drafts a neighbor, and takes no notice of the form. It tags the page as an opening or
  an ending if no plain one would complete a waltz or give a first way out. Five conjured pages
  rescue any wallflower, if the offered sides are taken in turn.

### Shuffling

- The **nervousness dial** sets how many bars a shuffle changes, so a page in the reprise counts
  twice. If no waltz differs by just that many, the book takes the nearest number that it can. Above
  0, it only changes nothing if there's no other waltz. *(Proved)*
- A shuffle never moves a bookmarked page, at either of its places in a reprise. *(Proved)*
- The page marks the bars that changed, and says so if their number isn't the dial's.
- Waltzes aren't equally likely. The book prefers variety, in the reprise too, and a breath at every
  fourth bar.

### Performing

- **Perform** plays until you stop it, and shuffles between waltzes. A pause parts each waltz from
  the next, so that isn't a join.
- Each bar that's played keeps the rules of a waltz and may follow the one just heard, even if the
  book was edited meanwhile. It's the book's own next bar, as long as its waltz begins with the bars
  heard so far. Otherwise no bar is chosen, even if some other waltz begins that way. *(Proved)*
- During a waltz, the player gives the synthesizer only those bars, and takes the waltz to be
  finished just when it has played sixteen. *(Proved)*
- If an edit moves a bar that's been heard, the waltz breaks off and starts over. Stop, Shuffle now,
  Previous waltz and opening a page break it off too.
- Whatever starts a performance first tells the synthesizer to fall silent. *(Proved)*
- That cuts off whatever is sounding, such as a bar that you tried in the editor, and the opening
  comes as promptly as it does from silence.
- If the sound stalls, its bars wait their turn, and it's behind the page until the pauses between
  waltzes make that up. If it stands still from one bar line to the next, it skips ahead.
- With 64 pages and any form, an edit or a shuffle mustn't make a performance stumble. Even so, one
  has been seen to, rarely, while the leap was being dragged, and a slow device may do so more
  often.

### Edits and Undo

- An edit is any change to the pages, rules, form or bookmarks. Shuffling and going back aren't
  edits, and leave the steps of Undo and Redo alone.
- An edit leaves the waltz alone if the same pages in the same order are still one, and otherwise
  moves as few bars as it can. *(Proved)*
- Renaming a page leaves the waltz alone too. Undo, Redo and opening another book are different,
  since each brings its own waltz.
- **Undo** takes back one edit, and gives the waltz that you had just before it. It holds 200 steps.
- Moves of the leap's slider are one step while nothing else changes the book or its waltz between
  them. So going back ends the run, as does a shuffle that changes something, even in a performance.

### Going back

- The book remembers the latest twenty waltzes that shuffles replaced, and no others. A shuffle that
  changed nothing isn't remembered. *(Proved)*
- **Previous waltz** gives the latest of those that isn't the one shown and still fits, which means
  that the book has all its pages, with no twin standing in, and that it keeps today's tags, rules,
  form and bookmarks. It changes no page, rule, form or bookmark. There's no way forward, so that
  waltz and any later ones are forgotten, while the earlier ones stay. It's refused just when
  there's none. *(Proved)*
- So a waltz comes back whole or not at all. One that's passed over gets no notice, and can come
  back once it fits, unless you've gone back past it. With none to go back to, the button is
  disabled.
- A performance pauses, plays the waltz that came back from its first bar, and shuffles on from
  there. A book at rest stays silent. The last shuffle's report and marks go.
- In the bar of rest after a waltz, the book hasn't yet shuffled, so going back gives the waltz
  before that one.
- Shuffles between performances are remembered as those of **Shuffle now** are. Each tab has its own
  memory, and a reload empties it.

Going back only gives a waltz that this tab really had, with its pages as they're now written, and
never gives two of them as one. After an edit in any tab, it knows a page like this.

- When an edit rewrites or renames one page, the remembered waltzes take the new writing in its
  place, but a torn page never takes that of its twin. Adding pages, tearing them out and changing
  to a book of another edition alter no remembered waltz. Nor does any change that's followed by its
  reverse. *(Proved)*
- So undone edits leave no trace, and Redo treats a waltz as the edits did.
- A page that's added, or that's in another book, stands for a remembered one if it's just like it
  in name, notes, chord and tags, and not otherwise. One that's rewritten to be just like a torn
  page is its twin, and never stands for it.
- A tab that has slept finds all of another's edits at once. It knows a page by its name, or else by
  its place, if that's the only page to have changed or it has the same bar. So it may take a new
  page for a rewrite of one that was torn out meanwhile. It takes any other page as torn out.
- The edition is a number in the saved book, which opening another book changes. A tab that's still
  running an older version of this page doesn't keep it, so its new book may be taken as a rewrite,
  or the reverse.

### Saving and links

- Your book is kept in the browser, though a crash may lose the latest edits: a few seconds of them,
  or at worst a minute. The browser asks before you leave a half-written page, or a book that
  couldn't be saved.
- Whenever the book could be saved, a reload opens at the waltz that this tab was showing, however
  it came by it.
- **Book** copies a link that holds the whole book at this waltz, saves this waltz as MIDI, or
  starts a blank book. The page asks before another book replaces your own pages, rules, form or
  bookmarks. A book that was replaced is only in the Undo of the tab that replaced it.
- Each link and saved book is checked as it opens. It's refused if it has a silent bar, a note or a
  leap that's out of range, a bookmark on no page, an impossible reprise, or over 64 pages. The page
  says so, and at the next edit a saved book's text is set aside in storage, as "manuscript.unread".

### Several tabs

- Tabs share one book, with its form, and the tempo and the dial. Another tab's edit empties this
  one's Undo and Redo.
- Each tab shuffles and goes back by itself. A new one opens at the waltz that was saved last, by a
  shuffle, an edit or going back in any tab, or else at the first that this browser showed.
- An edit is turned away, with a notice, if another tab has saved a change that this one hadn't
  heard of. If this tab's own save had failed, it stays unsaved instead.

### Keys

- P performs or stops, S shuffles, and B goes back if it can. Holding P or B counts as one press,
  but each repeat of a held S is a shuffle.
- While a chord's menu has the focus, letters go to that menu.

## The code

| In site/src | |
|-|-|
| music/ | Chords, bars, joins and edges, and their notation, arrangement and MIDI |
| orders/ | Counting and shuffling, with the music left out, and most of the proofs. folding.stet explains the reprise |
| book/ | The book's rules. Start at `is_waltz` in manuscript.stet, and then read book.stet |
| state/ | The vars and the player, with page tests by subject. Every change of the book goes through `show` in desk.stet |
| sound/ | The synthesizer, behind a port that tests can listen to |
| views/ | What's drawn and its wording, with its styles and page tests |

The page tests share their helpers in visits.tests, and their books in book/samples.tests.

It uses Stet's look, icons, dialog, menus, toasts, shortcuts and extra/undo, though not that for
going back, which has no way forward and has to pass over some waltzes. It leaves out
extra/sortable, because the book chooses the order and most drags would break a join, and
extra/data_table, because the pages are cards of notation with no columns to sort. Stet has no dial,
so that's an SVG over the browser's own slider.
