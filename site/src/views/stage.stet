// The top of the page, where the book is counted, shuffled and played.
import icons { Icon }
import ../state/desk
import ../state/player
import ../state/settings
import ../state/shuffles
import ./dial { Dial }
import ./spellbook { Spellbook }
import ./wording { grouped }

pub view Stage() {
  <div class="stage">
    <div class="wing"><Tally/><Transport/></div>
    <div class="lectern"><Spellbook/></div>
    <div class="wing">
      <Dial/>
      <div class="shuffling">
        <button disabled={not shuffles.can_go_back} on.click={player.go_back()}>
          <Icon name={icons.skip_back}/>"Previous waltz"
        </button>
        <button disabled={desk.waltz.is_empty()} on.click={player.shuffle_now()}>
          <Icon name={icons.shuffle}/>"Shuffle now"
        </button>
      </div>
    </div>
  </div>
}

view Tally() {
  figure = grouped(desk.count.decimal())
  noun = if figure == "1" { "waltz" } else { "waltzes" }
  bookmarks = desk.manuscript.bookmark_count()

  <p class="tally" role="status">
    <span>"This book knows exactly"</span>
    <strong id="count" style.--figures={figure.size}>{figure}</strong>
    if bookmarks == 0 {
      <span>"{noun} of sixteen bars"</span>
    } else {
      <span>"{noun} with your {bookmarks.with_noun("bookmark", "bookmarks")}"</span>
      <small>"and {grouped(desk.unmarked_count.decimal())} without"</small>
    }
  </p>
}

view Transport() {
  <button
    class="primary perform"
    disabled={desk.waltz.is_empty() and not player.is_performing}
    on.click={player.play_or_stop()}
  >
    if player.is_performing {
      <Icon name={icons.square}/>"Stop"
    } else {
      <Icon name={icons.play}/>"Perform"
    }
  </button>
  <label class="tempo">
    <span>"{settings.chosen.tempo} beats a minute"</span>
    <input
      type="range"
      aria-label="Tempo"
      min={settings.slowest}
      max={settings.fastest}
      step="5"
      value={settings.chosen.tempo}
      on.input={settings.set_tempo(value)}
    />
  </label>
}
