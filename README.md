# The Nervous Spellbook Waltz

A web page on which you write single bars, one to a page, in a book that shuffles itself. It works
out which bar may follow which, counts the sixteen-bar waltzes that they can make, and plays one
after another on a celesta and plucked strings that it synthesizes.

It's written in Stet, whose pages are experimental. It has only been tried in Chromium.

    stet run --watch     # serves it on port 8080
    stet prove           # proves its claims
    stet test            # runs its tests, a few of which need Chromium
    stet test --scripts  # also records the synthesizer and times edits, with Python 3.10
    stet release         # writes the site to site/dist

## Using it

- **Perform** plays until you stop it. The **nervousness dial** sets how many pages change between
  waltzes.
- **Previous waltz**, or the key B, brings back the waltz that the last shuffle replaced.
- Press a page of the waltz to **bookmark** it, or its bar's number to choose what stands there.
  Only a bookmarked page wears a ribbon.
- Under **The form**, bring the first bars back as a **reprise**, or ask any bar for a **chord**.
  **Classic** replaces the form with four bars back at bar 9, and E7 at bars 8 and 15.
- Choose the **widest leap** across a bar line, and one of four **chord rules**.
- Under **The pages**, write or rewrite a bar, and tag it as an opening or an ending. You see its
  neighbors, and what it would do to the count, before you keep it.
- **Wallflowers** are the pages that no waltz can use. Each says what neighbor it lacks, and
  **Conjure** drafts one. Some wallflowers need several, and a conjured page is tagged as an
  opening or an ending if no plain one would complete a waltz or give a first way out. If the
  book has no opening or no ending, their advice says so, once.
- **Book** copies a link that holds the whole book, saves the waltz as MIDI, or starts a blank book.
  Your book is kept in the browser. The page asks before another book replaces your work, and the
  browser asks before you leave a half-written page, or a book that couldn't be saved.

## The form

- A reprise brings the first N bars back at bar B, as the very same pages in the same order. N is 1
  to 8, B is above N, and it ends by bar 16. Any other makes a link or a saved book damaged.
- Only orders that have the form are waltzes. Every count and every bar's menu goes by that, and
  the joins into and out of the reprise obey the rules as any other does.
- A bookmark or a chord on a repeated bar binds both of its places. It's set, shown and lifted only
  where it was put.
- A chord is marked if asking for it would leave no waltz, with the bookmarks and the rest of the
  form as they are. It can still be chosen.
- The dial counts bars, so a changed page in the reprise counts twice.
- Changing the form is an edit like any other. The form is saved, shared between tabs and carried in
  links, and the page asks before replacing it. Older books and links, the first book and a blank
  one have none.
- If no waltz is left, nothing is dropped. The page blames the pages and rules if they alone allow
  none, else the form if it allows none without bookmarks, and else the bookmarks.
- The form never makes a wallflower, and Conjure takes no notice of it. Any other page that no waltz
  of this form can use, bookmarks aside, is marked "Not in this form", unless the form allows none.
- With 64 pages and any form, an edit or a shuffle mustn't make a performance stumble. Even so, one
  has been seen to, rarely, while the leap was being dragged, and a slow device may do so more often.

## Going back

- The book remembers the latest twenty waltzes that shuffles replaced, whether you pressed Shuffle
  now or it shuffled between performances. A shuffle that changed nothing isn't remembered, and nor
  is a waltz that an edit or Undo replaced. Each tab has its own, and a reload forgets them.
- Each press goes further back, and holding B counts as one. There's no way forward, so the waltz
  that you leave is forgotten. With none to go back to, the button is disabled and B does nothing.
- Straight after a shuffle that changed something, it gives the very same sixteen pages as before.
- Going back isn't an edit. It changes no page, rule, form, bookmark or count, and no step of Undo
  or Redo. Those still bring back the waltz that went with their step.
- It only gives a waltz that this tab really had, with those pages as they're now written.
- A remembered waltz comes back whole or not at all. It's passed over if it has a page that the book
  no longer has, if it doesn't fit today's tags, rules, form and bookmarks, or if it's already
  shown. There's no notice of that. It stays among the twenty, and can come back once it fits,
  unless you've gone back past it.
- A page that's renamed or rewritten, in any tab, is still the same page, and comes back as it's now
  written.
- A tab that has slept finds all of another's edits at once, and can't always tell what they were.
  It knows a page by its name, or else by its place, if that's the only page to have changed or it
  has the same bar. So it may take a new page for a rewrite of one that was torn out meanwhile. It
  takes any other page as torn out, and passes over the waltzes that have it.
- A page that's rewritten to be just like a torn one is still itself, and doesn't stand for that
  one. A page that's added is taken for a torn one if it's just like it. Two pages of a waltz never
  come back as one.
- Once edits are undone, every remembered waltz is as it was before them, and Redo treats it as the
  edits did.
- Opening another book, in any tab, never rewrites a page. Only a page that's just like the
  remembered one, in name, notes, chord and tags, may stand for it there. The saved book has a
  number that tells the tabs which book it is. A tab that's still running an older version of this
  page doesn't keep that number, so its new book may be taken as a rewrite, or the reverse.
- A performance breaks off, pauses, plays the waltz that came back from its first bar, and shuffles
  on from there. A book at rest stays silent.
- In the bar of rest after a waltz, the book hasn't yet shuffled, so B goes to the waltz before that
  one.
- The last shuffle's report and marks go. A reload, a link and a MIDI file have the waltz that came
  back.

## Other rules and limits

- A waltz is an order of sixteen pages. A page may come back, since a dozen have to fill sixteen
  bars, but it only follows itself if you allow that. Two pages with the same notes count as two.
- A tag permits and doesn't confine, so an opening or an ending may also stand in the middle.
- If no waltz differs by just the dial's number of pages, the book takes the nearest number that it
  can, and says so. Above 0, it only stays as it is if there's no other waltz.
- Waltzes aren't equally likely. The book prefers variety, and a breath at every fourth bar.
- If an edit leaves no waltz that fits the bookmarks, they stay, and the book won't play until you
  lift one or undo it. Tearing out a page takes its bookmarks too. Bookmarks never make a wallflower.
- An edit moves the fewest bars that it can, even if they've been heard. The waltz then breaks off
  and starts over. Stop, Shuffle now, Previous waltz and opening a page break it off too. A pause
  parts each waltz from the next, so that isn't a join.
- Undo takes back one edit, and gives the waltz that you had just before it. Moves of the leap's
  slider are one step while nothing else changes the book or its waltz between them. A shuffle that
  changes something ends the run, even in a performance, and so does going back. Neither is a step.
- Undo holds 200 steps, and a book that was replaced is only in the Undo of the tab that replaced it.
- Each repeat of a held S is a shuffle. While a chord's menu has the focus, letters go to that menu.
- A performance cuts off whatever is still sounding as it starts, such as a bar that you tried in
  the editor, and its opening comes as promptly as it does from silence.
- If the sound stalls, its bars wait their turn, and it's behind the page until the pauses between
  waltzes make that up. If it stands still from one bar line to the next, it skips ahead.
- Whenever the book could be saved, a reload opens at the waltz that this tab was showing, even if
  it has never shuffled. A new tab opens at the waltz that was saved last, by a shuffle, an edit or
  going back in any tab, or else at the first that this browser showed.
- Tabs share one book. An edit is turned away, with a notice, if another tab has saved a change that
  this one hadn't heard of. If this tab's own save had failed, it stays unsaved instead.
- A crash may lose the latest edits: a few seconds of them, or at worst a minute.
- Everything is in A minor, and a bar's chord supplies its sharps and flats. A bar has at least one
  note, and a book has at most 64 pages.
- Each page has a name of its own, of 1 to 20 characters, where an emoji may count as two or more.
  The editor refuses any other. In a link or a saved book, a bad name is trimmed, cut, numbered or
  replaced as the book opens, without a notice, so that no page is lost. Names go by their spelling,
  so two that only look alike are different, and an invisible character isn't blank.
- Spiral counts F to B° as a fifth, as the key's own circle of fifths does.

## What's proved

These hold for any book, but they're about the answers that the rules give. It's only tested that an
answer always comes, that the controls and the player ask about the current book and dial, and that
the page shows the answer.

### The waltz

- **The book's waltz keeps the rules.** It has sixteen bars, begins with an opening, closes with an
  ending and has each bookmarked page in its place, and every join obeys the leap and chord rules.
  A leap is measured from one bar's last note to the next one's first.
- **It has the form.** The reprise is the same pages as the first bars, and each bar has any chord
  that's asked of it.
- **The book has a waltz whenever one exists.**
- **The count is exact.** It's what trying every order of sixteen pages against those rules would
  give.
- **A shuffle never moves a bookmarked page,** at either of its places in a reprise.
- **A shuffle changes as near to the dial's number of bars as it can.** Above 0, it only changes
  nothing if there's no other waltz.

### Performing

- **Each bar that's played may follow the one just heard,** even if the book was edited in
  mid-waltz. A page only follows itself if that's allowed. The first bar is an opening and the
  sixteenth an ending, and each keeps to the bookmarks and the form.
- **The next bar is the book's own, as long as its waltz begins with the bars heard so far.**
  Otherwise no bar is chosen, even if some other waltz begins that way.
- **During a waltz, the player gives the synthesizer only those bars,** and takes the waltz to be
  finished just when it has played sixteen. This assumes that Stet's runtime doesn't slip in a bar
  of its own.
- **Whatever starts a performance first tells the synthesizer to fall silent.** That it then does,
  and that a pause parts one waltz from the next, are only tested.

### Editing

- **An edit leaves the waltz alone if the same pages in the same order are still one.** Otherwise it
  moves as few bars as it can. How a renamed or torn page counts toward that is only tested. Undo,
  Redo and opening another book are different, since each brings its own waltz.
- **Keeping a page replaces the one that you opened, or else adds it,** and changes nothing else.
  It's accepted just when there's room, and its name is good and free.
- **Setting a bookmark changes only that bookmark, and tearing out a page takes only that page and
  its bookmarks.** Asking for a chord leaves the rest of the form. That a change to the form or the
  rules leaves the rest of the book alone is only tested.
- **An open book has no blank, long or repeated name,** wherever it came from. Mending bad names
  changes nothing else.

### Previous waltz

- **Going back straight after a shuffle that changed something gives the very same book** as
  before it. Only such shuffles are remembered, and only the oldest of twenty gives way.
- **Going back changes no page, rule, form or bookmark.** It gives the latest remembered waltz that
  still fits the book, has no twin standing in and isn't the one shown, and is refused just when
  there's none. That waltz and any later ones are forgotten, and the earlier ones stay. The check
  for a twin, or for two pages that have become one, is only tested.
- **When an edit rewrites one page, the remembered waltzes take the new page in its place,** and
  their other pages stay as they were. A torn page never takes the writing of its twin. Adding or
  tearing out pages alters no remembered waltz, and nor does a change to a book with another number.
  That opening a book gives it another number is only tested.
- **Any change of the book, followed by its reverse, leaves every remembered waltz as it was.** That
  Undo and Redo make just the reverse change is only tested.

### Advice

- **A bar's menu has just the pages that some waltz has at that bar,** given the other bookmarks. A
  chord is marked just when asking for it would leave no waltz.
- **The blame for having no waltz goes as "The form" says,** and so does "Not in this form".
- **A page is a wallflower just when no waltz can use it,** leaving out the bookmarks and the form.
- **A wallflower is told the right thing that it lacks, on the right side.**
  - A side is at fault if no run of pages leads that way to an opening or an ending within sixteen
    bars. An opening needs none before it and an ending none after it, but a page with both tags
    needs one or the other.
  - On such a side it lacks a neighbor if no other page joins it there, and otherwise a way through.
    One that no other page joins at all always lacks a neighbor.
  - With neither side at fault, it lacks a way of another length.
- **The chords and notes that a wallflower asks for are exact.** A bar joins it on that side just
  when it has one of those chords and its nearer note is in that range. Some bar joins with each of
  the chords, and at each end of the range.

## What's checked as it runs

A link or a saved book is refused if it has a silent bar, a note or a leap that's out of range, a
bookmark on no page, an impossible reprise, or over 64 pages. The page says so, and at the next edit
a saved book's text is set aside in storage, as "manuscript.unread". Each name that the book makes
up is checked to be good and free on every call, and the proof about names rests on that check.

## What's only tested

- The tables that the rules stand on: each note's pitch and name, each chord's notes, and Courtly's
  moves. Every row is read back, as is every row of the other three chord rules, which are also
  proved to be as they're described, given the chords' notes.
- That the player keeps time, and goes on to the next waltz.
- That every shuffle and edit reaches the book's memory, and that going back breaks off a
  performance, clears the report, is saved, and leaves Undo, Redo and other tabs alone.
- That a waltz which comes back is one that the tab really had. Drawn edits, Undo and Redo are
  compared with a model that numbers each page for life. Knowing pages again after several edits at
  once is only tried on chosen cases.
- That Undo gives the waltz from just before each edit, and that a reload keeps each tab's own.
- That the count never overflows, which is tried on 64 pages that all join.
- That shuffles vary the reprise, and that a book without a form shuffles as it did before.
- That edits don't make a performance stumble. test/keep_time.py times the built page's scripts with
  64 pages, a reprise and twenty remembered waltzes, against the 0.15 s of sound that's scheduled
  ahead. The slowest took 0.04 to 0.09 s. It leaves out painting, and no real phone has been timed.
- A lack's wording, and conjuring, including that five conjured pages rescue any wallflower if the
  offered sides are taken in turn.
- That renaming a page leaves the waltz alone.
- That a bad name can always be mended without a panic, and what it becomes.
- All that the page draws and does, including the count's digits, the notation, the editor's
  controls, the form's controls and marks, Classic, undo, saving, asking before work is lost, two
  tabs at once, links and MIDI.
- The sound. test/listen.py runs the built page with its audio rendered to samples, and checks each
  note's pitch and eighth in a waltz that has all ten chords. It also checks Stop, a tried bar
  that's cut off, stalled and suspended audio, clipping, the quiver, the rustle and the chime. It
  can't tell whether any of that is pleasant, and uses no real audio device.

## The code

| In site/src | |
|-|-|
| music/ | Chords, bars, joins and edges, and their notation, arrangement and MIDI |
| orders/ | Counting and shuffling, with the music left out, and most of the proofs. folding.stet explains the reprise |
| book/ | The book's rules. Start at `is_waltz` in manuscript.stet, and then read book.stet |
| state/ | The vars, and the player |
| sound/ | The synthesizer, behind a port that tests can listen to |
| views/ | What's drawn, with its styles and page tests |

It uses Stet's look, icons, dialog, menus, toasts, shortcuts and extra/undo, though not that
for going back, which has no way forward and has to pass over some waltzes. It leaves out
extra/sortable, because the book chooses the order and most drags would break a join, and
extra/data_table, because the pages are cards of notation with no columns to sort. Stet has no
dial, so that's an SVG over the browser's own slider.
