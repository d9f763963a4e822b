// The sixteen pages of the waltz, in order, with their bookmarks and their form.
import icons { Icon }
import widgets/menus
import ../book/manuscript { Page, Position, bars_in_waltz }
import ../book/prospects { places_by_bar }
import ../state/desk
import ../state/edits
import ../state/player
import ../state/shuffles
import ./leaf { Leaf }
import ./wording { shuffle_report, why_no_waltz }

pub view Waltz() {
  <section id="waltz" aria-labelledby="waltz-title" tabindex="-1">
    <header class="heading">
      <h2 id="waltz-title">"This waltz"</h2>
      if not desk.waltz.is_empty() { <p>"Press a page to bookmark it, and it stays put."</p> }
      if shuffles.report is some(report) {
        <p><i>{shuffle_report(report.changed.size, report.wanted)}</i></p>
      }
      if desk.manuscript.bookmark_count() > 0 {
        <button class="link" on.click={edits.set_manuscript(desk.unmarked)}>
          "Lift all bookmarks"
        </button>
      }
    </header>
    if desk.waltz.is_empty() {
      <NoWaltz/>
    } else {
      <ol>
        for at, page in desk.waltz key at { <Place at={at} page={page}/> }
      </ol>
    }
  </section>
}

view Place(at: Position, page: Page) {
  is_bookmarked = desk.manuscript.bookmarks[at] is not none

  <li
    aria-current={player.sounding == at}
    class.changed={shuffles.report?.changed.has(at) else false}
  >
    <menus.Menu class="plain chooser" aria-label="Choose the page for bar {at + 1}">
      view label() {
        <span class="position">"{at + 1}"</span><Icon name={icons.chevron_down}/>
      }
      <Choices at={at}/>
    </menus.Menu>
    <button
      class="plain place"
      aria-label="Bookmark {page.name} at bar {at + 1}"
      aria-pressed={is_bookmarked}
      on.click={edits.toggle_bookmark(at)}
    >
      // The key makes a new element for a new page, which then flutters into place.
      <span class="flutter" key={page.name} style.--position={at}><Leaf page={page}/></span>
      if is_bookmarked { <span class="ribbon"></span> }
    </button>
    <FormMarks at={at}/>
  </li>
}

// What the form asks of a bar.
view FormMarks(at: Position) {
  form = desk.manuscript.form

  <p class="marks">
    if form.reprise is some(reprise) {
      if at < reprise.length {
        <i class="theme">"theme"</i>
      } else if reprise.is_echo(at) {
        <i class="reprise">"reprise"</i>
      }
    }
    if form.chords[at] is some(chord) {
      <b class="asked"><span class="sr-only">"must be "</span>{chord.symbol}</b>
    }
  </p>
}

// The pages that could be bookmarked at a position, given the other bookmarks.
view Choices(at: Position) {
  live places = places_by_bar(desk.manuscript.with_bookmark(at, none))

  for index, page in desk.manuscript.pages key index {
    if not @places[at][index] { continue }
    <menus.MenuItem on.click={edits.set_manuscript(desk.manuscript.with_bookmark(at, index))}>
      "{page.name} ({page.bar.chord.symbol})"
    </menus.MenuItem>
  }
}

view NoWaltz() {
  form = desk.manuscript.form

  <div class="stumped">
    <p role="alert">{why_no_waltz(desk.manuscript)}</p>
    <div class="row">
      for at in 0..bars_in_waltz {
        page = desk.manuscript.bookmarks[at] else continue
        <button on.click={edits.toggle_bookmark(at)}>
          <Icon name={icons.bookmark_x}/>"Lift {desk.manuscript.pages[page].name} from bar {at + 1}"
        </button>
      }
      if form.reprise is not none {
        <button on.click={edits.set_reprise(none)}><Icon name={icons.x}/>"Lift the reprise"</button>
      }
      for at in 0..bars_in_waltz {
        chord = form.chords[at] else continue
        <button on.click={edits.set_chord(at, none)}>
          <Icon name={icons.x}/>"Lift the chord {chord.symbol} from bar {at + 1}"
        </button>
      }
    </div>
  </div>
}
