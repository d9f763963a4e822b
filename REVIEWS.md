# Reviews

## 2027-01-08, of commit 9400399

Three bugs, all about Previous waltz. None loses a page or breaks a join, a bookmark or the count.

### What was tried

All of it was in the built page, in Chromium. No real phone was tried, and nobody listened.

- 106 random books of 2 to 64 pages, with about 2,700 edits, shuffles, undos and goings back. After
  each, the count and the waltz were compared with a separate model. So were Previous waltz and the
  MIDI file's melody, and below 64 pages the wallflowers, "Not in this form" and both menus of a
  bar. None differed.
- Conjure, on 312 wallflowers under tight rules. Each was rescued by three pages at most.
- 45 seconds of a 64-page book with a reprise, at the fastest tempo, with an edit every two seconds.
  No note was scheduled late.
- Keys in menus and dialogs, double clicks, forged links, odd names, a link pasted over the editor,
  two tabs, storage that's full, blocked or cut short, and screens of 320 by 640 and 740 by 360.

### Bugs

1. **A reload loses the waltz that came back, if another tab has shuffled since.**
   - Input: open the first book in two tabs, and press Perform in the second. In the first, press
     Shuffle now and Previous waltz. Wait until the second has shuffled, and reload the first.
   - Right: the first tab has the waltz that came back. The ticket and README.md both say that a
     reload has it, and neither makes an exception for other tabs.
   - Seen: it has the second tab's waltz, and Previous waltz is disabled, so its own is gone for
     good, without a warning. One press of Shuffle now in the second tab does the same.

2. **Previous waltz can bring back a waltz that never was, with a page from another book.**
   - Input: in the first book, choose Wild and a leap of 21, and tear out Mole. Write a page, and
     keep it as it opens (Bramble). Shuffle until the waltz has Bramble, and then once more. Choose
     Bring back the first book, then Wild and 21 again, and press Previous waltz.
   - Right: that waltz is passed over, since "it has a page that the book no longer has". Nobody
     rewrote Bramble as Mole.
   - Seen: it came back with Mole (C4 E4 G4 over C) at bar 12, where Bramble (A4 over Am) had been.

3. **Two edits that are both undone can spoil a remembered waltz.**
   - Input: in the first book, write a page, tag it as an ending and keep it. That's Bramble, which
     is Hush's twin. Shuffle until the waltz has Hush, and then once more. Tear out Hush, rename
     Bramble to Hush, press Undo twice, and press Previous waltz.
   - Right: the waltz from before the last shuffle. The book is as it was, a waltz "comes back whole
     or not at all", and "two pages with the same notes count as two".
   - Seen: it came back with Bramble in place of Hush, in three tries of three.
   - It can be lost outright. Take just two pages, X and Y, each an A4 over Am and tagged both ways.
     Shuffle, tear out X, rename Y to X, and Undo twice. Previous waltz is then disabled.

### For the owner to decide

These look deliberate, but each lost something when it was tried.

- **A waltz that's passed over can be lost without a word.** Shuffle from W0 to W1 to W2, and
  bookmark a bar of W2 that W0 shares and W1 doesn't. Previous waltz shows W0, with no notice, and
  lifting the bookmark doesn't bring W1 back. Should the page say that it's skipping one?
- **Pressing B a moment early loses the waltz that you wanted.** For one bar after a waltz ends, the
  book hasn't yet shuffled. B then goes to the waltz before it, and forgets the one just heard.
  Should B replay that one, during the rest?
- **A replaced book is only kept in one tab's Undo.** Open a link in a new tab, agree to replace your
  book, and close that tab. Your first tab now has the link's book, with Undo disabled, and yours is
  nowhere. Undo also holds only 200 steps, which neither the question nor README.md says, and each
  bookmark is one. Should a replaced book be set aside in storage?
- **A tab whose save failed can stay unsaved for good.** Fill the storage, write a page, and tear out
  another in a second tab. Even once there's room, the first tab's edits still "couldn't be saved",
  with no hint why. The browser asks before a reload, which then loses the new page.
