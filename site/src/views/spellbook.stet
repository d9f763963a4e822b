// The book itself, which lies open at the bars being played and frets about it.
import ../book/manuscript { Page }
import ../music/bars { eighths_in_bar }
import ../state/desk
import ../state/player
import ../state/settings
import ../state/shuffles
import ./face { Face }
import ./leaf { Sigil }
import ./staff { Staff }
import ./wording { join_in_words }

pub view Spellbook() {
  live left = (player.sounding else 0) / 2 * 2

  <div
    class="spellbook"
    class.dancing={player.sounding is not none}
    style.--tremble={settings.tremble}
    style.--eighth="{settings.bar_length.ms() / eighths_in_bar}ms"
  >
    <Face/>
    <div class="cover">
      <div class="spread">
        <div class="folio left"><Writing at={@left}/></div>
        <div class="folio right"><Writing at={@left + 1}/></div>
        if desk.waltz.is_empty() {
          <p class="apology">
            <span>"Oh dear, oh dear."</span><span>"I can't find a waltz."</span>
          </p>
        }
        if @left > 0 { <PageTurn key={@left} left={@left}/> }
        <Riffle key={shuffles.count} pages={shuffles.report?.changed.size else 0}/>
      </div>
    </div>
  </div>
}

// The last spread's right page swings over its left one, and then both vanish.
view PageTurn(left: Int) {
  <div class="turn" aria-hidden="true">
    <div class="folio left"><Writing at={left - 2}/></div>
    <div class="turning">
      <div class="folio right"><Writing at={left - 1}/></div>
      <div class="folio left"><Writing at={left}/></div>
    </div>
  </div>
}

view Riffle(pages: Int) {
  for page in 0..pages { <div class="flicked" style.--order={page}></div> }
}

view Writing(at: Int) {
  page = desk.waltz.get(at) else return

  <div class="writing chord-{page.bar.chord.name}" class.sounding={player.sounding == at}>
    <span class="corners"><span>"Bar {at + 1}"</span><b>{page.bar.chord.symbol}</b></span>
    <Sigil bar={page.bar}/>
    <strong>{page.name}</strong>
    <Staff bar={page.bar}/>
    <i class="join">{caption(at, page)}</i>
  </div>
}

fn caption(at: Int, page: Page) -> Text {
  if at == 0 { "the opening" } else { join_in_words(desk.waltz[at - 1].bar, page.bar) }
}
