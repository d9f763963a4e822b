// Undo, the book's menu, and the keyboard's shortcuts.
import icons { Icon }
import widgets/menus
import widgets/shortcuts { Command }
import ../book/book { Book }
import ../book/manuscript { Manuscript }
import ../book/starter { starter }
import ../state/desk
import ../state/edits
import ../state/history
import ../state/player
import ../state/sharing

type Shortcut = perform | shuffle | go_back | undo | redo

const commands = [
  Command { id: Shortcut.perform, label: "Perform or stop", keys: "p" },
  Command { id: Shortcut.shuffle, label: "Shuffle", keys: "s" },
  Command { id: Shortcut.go_back, label: "Previous waltz", keys: "b" },
  Command { id: Shortcut.undo, label: "Undo an edit", keys: "mod+z" },
  Command { id: Shortcut.redo, label: "Redo an edit", keys: "mod+shift+z" },
]

var listener = shortcuts.Listener()

pub fn hear_key(event: KeyEvent) {
  shortcut = @listener.press(event, commands) else return
  match shortcut {
    :perform => if not event.repeat { player.play_or_stop() }
    :shuffle => player.shuffle_now()
    // There's no way forward, so a key that's held mustn't run through every waltz.
    :go_back => if not event.repeat { player.go_back() }
    :undo => edits.undo()
    :redo => edits.redo()
  }
}

pub view Toolbar() {
  <div class="row">
    <button class="ghost" disabled={not history.can_undo} on.click={edits.undo()}>
      <Icon name={icons.undo_2}/>"Undo"
    </button>
    <button class="ghost" disabled={not history.can_redo} on.click={edits.redo()}>
      <Icon name={icons.redo_2}/>"Redo"
    </button>
    <menus.Popover class="ghost wide-only" popup_label="Keys">
      view label() { <Icon name={icons.keyboard}/>"Keys" }
      <shortcuts.Sheet commands={commands}/>
    </menus.Popover>
    <menus.Menu class="ghost">
      view label() { <Icon name={icons.book_open}/>"Book" }
      <menus.MenuItem on.click={sharing.copy_link()}>"Copy a link to this book"</menus.MenuItem>
      <menus.MenuItem disabled={desk.waltz.is_empty()} on.click={sharing.download_waltz()}>
        "Save this waltz as MIDI"
      </menus.MenuItem>
      <menus.MenuItem on.click={start_from(Manuscript {})}>"Start a blank book"</menus.MenuItem>
      <menus.MenuItem on.click={start_from(starter)}>"Bring back the first book"</menus.MenuItem>
    </menus.Menu>
  </div>
}

action start_from(manuscript: Manuscript) {
  skip if running

  await edits.offer(Book.fresh(manuscript, desk.new_seed()), "Start again?")
}
