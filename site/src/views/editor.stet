// The dialog in which a page is written, which shows what keeping it would do to the book.
import icons { Icon }
import widgets/dialog
import ../book/drafts { Draft }
import ../book/lacks { lacks_of, neighbors }
import ../book/manuscript { Manuscript, Page }
import ../book/names { longest_name }
import ../music/bars { Bar }
import ../music/chords { Chord }
import ../music/edges { Side }
import ../state/desk
import ../state/drafting { rewrite }
import ../state/player
import ./note_grid { NoteGrid }
import ./staff { Staff }
import ./wording { complaint, grouped, remedy }

pub view Editor(draft: Draft) {
  page = draft.page

  <dialog.AlertDialog class="editor" aria-label="Write a page" on.close={drafting.abandon()}>
    <form on.submit={drafting.keep()}>
      <div class="paper chord-{page.bar.chord.name}">
        <Staff bar={page.bar}/>
        <NoteGrid bar={page.bar} on.write={rewrite(Page { ..page, bar: value })}/>
      </div>
      <div class="particulars"><Fields page={page}/><Outlook draft={draft}/></div>
      <footer>
        if draft.find_original(desk.manuscript) is not none {
          <button type="button" class="ghost tear" on.click={drafting.tear_out()}>
            <Icon name={icons.scissors}/>"Tear out"
          </button>
        }
        <button type="button" on.click={player.audition(page.bar)}>
          <Icon name={icons.play}/>"Hear it"
        </button>
        <button type="button" on.click={drafting.abandon()}>"Cancel"</button>
        <button class="primary">"Keep this page"</button>
      </footer>
    </form>
  </dialog.AlertDialog>
}

view Fields(page: Page) {
  fn choose(chord: Chord) {
    bar = Bar { ..page.bar, chord }
    rewrite(Page { ..page, bar })
    player.audition(bar)
  }

  <label>
    "Name"
    <input
      maxlength={longest_name}
      value={page.name}
      on.input={rewrite(Page { ..page, name: value })}
    />
  </label>
  <fieldset>
    <legend>"Chord"</legend>
    <div class="chords">
      for chord in Chord.all {
        <button
          type="button"
          class="chord-{chord.name}"
          aria-pressed={page.bar.chord == chord}
          on.click={choose(chord)}
        >
          {chord.symbol}
        </button>
      }
    </div>
  </fieldset>
  <div class="row">
    <label>
      <input
        type="checkbox"
        checked={page.is_opening}
        on.change={rewrite(Page { ..page, is_opening: checked })}
      />
      "Opening"
    </label>
    <label>
      <input
        type="checkbox"
        checked={page.is_ending}
        on.change={rewrite(Page { ..page, is_ending: checked })}
      />
      "Ending"
    </label>
  </div>
}

view Outlook(draft: Draft) {
  <div class="outlook">
    match draft.kept_in(desk.manuscript) {
      :kept(revision) => <Consequences revision={revision} index={draft.place_in(desk.manuscript)}/>
      :refused(refusal) => <p class="complaint" role="alert">{refusal.reason}</p>
    }
  </div>
}

view Consequences(revision: Manuscript, index: Int) {
  bar = revision.pages[index].bar

  for side in Side.all {
    names = neighbors(revision, index, side)
    <p>
      <b>"May come {side.name} it: "</b>
      if names.is_empty() { "no other page" } else { {names.join(", ")} }
    </p>
  }
  for at, lack in lacks_of(revision)[index] key at {
    <p class="complaint">"{complaint(lack)} {remedy(lack, revision.rules, bar)}"</p>
  }
  for other, twin in revision.pages key other {
    if other != index and twin.bar == bar {
      <p>"It sounds just like {twin.name}, but is counted as a different page."</p>
    }
  }
  <p><b>"Waltzes if you keep it: "</b>{grouped(revision.count_waltzes().decimal())}</p>
}
