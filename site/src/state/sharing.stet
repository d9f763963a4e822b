// Taking the book out of the page, and bringing one in.
import browser
import router
import widgets/toasts
import ../book/links { pack, unpack }
import ../music/midi { midi_file }
import ./desk
import ./edits
import ./settings

pub action copy_link() {
  skip if running

  (address, _) = window.location.href.cut('#')
  if await Clipboard.write("{address}#book={pack(desk.open_book)}") {
    toasts.show("Copied. The link holds this book, open at this waltz.", kind: :success)
  } else {
    toasts.show("This browser wouldn't copy the link.", kind: :error)
  }
}

pub fn download_waltz() {
  bytes = midi_file(desk.waltz.map(page => page.bar), settings.chosen.tempo)
  Files.download(File([Uint8Array(bytes)], "spellbook-waltz.mid", type: "audio/midi"))
}

task watch_for_link {
  restart on router.fragment()

  fragment = router.fragment()
  packed = fragment.strip_prefix("book=") else return

  // A link that's pasted over the open page is a move in the browser's history. That would decline
  // a question asked at the same moment, so let it pass.
  await sleep(100ms)
  if unpack(packed, desk.new_seed()) is some(shared) {
    await edits.offer(shared, "Open the book in this link?")
  } else {
    toasts.show("That link is damaged, so your book is as it was.", kind: :error)
  }

  // Otherwise a reload would open the link again, over any edits.
  router.replace("#")
}
