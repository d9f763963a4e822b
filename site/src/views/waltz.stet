// The sixteen pages of the waltz, in order.
import ../state/desk
import ./leaf { Leaf }

pub view Waltz() {
  <section id="waltz" aria-labelledby="waltz-title">
    <header class="heading"><h2 id="waltz-title">"This waltz"</h2></header>
    <ol>
      for at, page in desk.waltz key at {
        <li><span class="position">"{at + 1}"</span><Leaf page={page}/></li>
      }
    </ol>
  </section>
}
