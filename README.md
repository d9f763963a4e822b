# The Nervous Spellbook Waltz

A web page on which you write single bars, one to a page, in a book that shuffles itself. It works
out which bar may follow which, counts the sixteen-bar waltzes that they can make, and plays one
after another on a celesta and plucked strings that it synthesizes.

It's written in Stet, whose pages are experimental. It has only been tried in Chromium.

    stet run --watch    # serves it on port 8080
    stet prove          # proves its claims
    stet test           # runs its tests, a few of which need Chromium
    stet release        # writes the site to site/dist

## Using it

- **Perform** plays until you stop it. The **nervousness dial** sets how many pages change between
  waltzes.
- Press a page of the waltz to **bookmark** it, or its bar's number to choose what stands there.
- Choose the **widest leap** across a bar line, and one of four **chord rules**.
- Under **The pages**, write or rewrite a bar, and tag it as an opening or an ending. You see its
  neighbors, and what it would do to the count, before you keep it.
- **Wallflowers** are the pages that no waltz can use. Each says what neighbor it lacks, and
  **Conjure** drafts one. Some wallflowers need more than one.
- **Book** copies a link that holds the whole book, saves the waltz as MIDI, or starts a blank book.
  Your book is kept in the browser.

## Where the brief was silent

- A waltz is an order of sixteen pages. A page may come back, since a dozen have to fill sixteen
  bars, but it only follows itself if you allow that. Two pages with the same notes count as two.
- A tag permits and doesn't confine, so an opening or an ending may also stand in the middle.
- If no waltz differs by just the dial's number of pages, the book takes the nearest number that it
  can, and says so. Above 0, it only stays as it is if there's no other waltz.
- Waltzes aren't equally likely. The book prefers variety, and a breath at every fourth bar.
- If an edit leaves no waltz that fits the bookmarks, they stay, and the book won't play until you
  lift one or undo it. Tearing out a page takes its bookmarks too. Bookmarks never make a wallflower.
- An edit that changes bars already heard breaks off the waltz, which starts over. Stop, Shuffle now
  and opening a page break it off too. A pause parts each waltz from the next, so that isn't a join.
- Everything is in A minor, and a bar's chord supplies its sharps and flats. A bar has at least one
  note, and a book has at most 64 pages.

## What's proved

These hold for any book, in every call that returns.

- **The book's waltz keeps the rules.** It has sixteen bars, begins with an opening, closes with an
  ending and has each bookmarked page in its place, and every join obeys the leap and chord rules.
  A leap is measured from one bar's last note to the next one's first.
- **It has a waltz whenever one exists.**
- **The count is exact.** It's what trying every order of sixteen pages would give.
- **A shuffle never moves a bookmarked page,** and no other waltz comes nearer to the dial's number
  of changes, apart from changing nothing when some were wanted.
- **Each bar that's cued may follow the one just heard,** by the rules as they are at that moment,
  even if the book was edited in mid-waltz. The first is an opening and the sixteenth an ending.
- **A page is found to be unusable just when no waltz has it,** with the bookmarks left out.

## What's only tested

- The tables that the rules stand on: each note's pitch, and which chords each chord rule allows.
- That the player plays what's cued, gets to the end, and goes on to the next waltz.
- Which lack a wallflower is given, its wording, and conjuring.
- All that the page draws and does, including the count's digits, the notation, the editor, undo,
  saving, two tabs at once, links and MIDI.

The tests hear which bars the synthesizer is given, and check that it runs without an error. They
don't check how it sounds.

## The code

| In site/src | |
|-|-|
| music/ | Chords, bars and joins, and their notation, arrangement and MIDI |
| orders/ | Counting and shuffling, with the music left out, and most of the proofs |
| book/ | The book's rules. Start at `is_waltz` in manuscript.stet, and then read book.stet |
| state/ | The vars, and the player |
| sound/ | The synthesizer, behind a port that tests can listen to |
| views/ | What's drawn, with its styles and page tests |

It uses Stet's look, icons, dialog, menus, toasts, shortcuts and extra/undo. It leaves out
extra/sortable, because the book chooses the order and most drags would break a join, and
extra/data_table, because the pages are cards of notation with no columns to sort. Stet has no
dial, so that's an SVG over the browser's own slider.
