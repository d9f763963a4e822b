import widgets/dialog
import widgets/toasts
import ./sound/band { Band }
import ./sound/synth { Synth }
import ./state/drafting
import ./state/player
import ./views/editor { Editor }
import ./views/form { FormPanel }
import ./views/rules { RulesPanel }
import ./views/shelf { Shelf }
import ./views/stage { Stage }
import ./views/toolbar { Toolbar, hear_key }
import ./views/waltz { Waltz }

with Band = Synth {}

// Whatever starts a performance first cuts off all that may still be sounding.
claim before player.perform(_) { Synth.hush called }

view Page() {
  <main class="dark" on.keydown={hear_key(event)}>
    <header class="masthead">
      <hgroup>
        <h1>"The Nervous Spellbook Waltz"</h1>
        <p>"A bar on each page, in a book that can't keep them in order."</p>
      </hgroup>
      <Toolbar/>
    </header>
    <Stage/>
    <Waltz/>
    <FormPanel/>
    <div class="workshop"><RulesPanel/><Shelf/></div>
    if drafting.current is some(draft) { <Editor draft={draft}/> }
    <dialog.ConfirmDialog/>
    <toasts.ToastList/>
  </main>
}
