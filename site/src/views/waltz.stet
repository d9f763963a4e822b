// The sixteen pages of the waltz, in order.
import ../book/manuscript { Page, Position }
import ../state/desk
import ./leaf { Leaf }
import ./wording { shuffle_report }

pub view Waltz() {
  <section id="waltz" aria-labelledby="waltz-title">
    <header class="heading">
      <h2 id="waltz-title">"This waltz"</h2>
      if desk.last_shuffle is some(shuffle) {
        <p id="report">{shuffle_report(shuffle.changed.size, shuffle.wanted)}</p>
      }
    </header>
    <ol>
      for at, page in desk.waltz key at {
        <Place at={at} page={page}/>
      }
    </ol>
  </section>
}

view Place(at: Position, page: Page) {
  <li class.changed={desk.last_shuffle?.changed.has(at) else false}>
    <span class="position">"{at + 1}"</span>

    // The key makes a new element for a new page, which then flutters into place.
    <div class="flutter" key={page.name} style.--position={at}><Leaf page={page}/></div>
  </li>
}
