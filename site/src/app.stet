import ./views/stage { Stage }
import ./views/waltz { Waltz }

view Page() {
  <main class="dark">
    <header class="masthead"><h1>"The Nervous Spellbook Waltz"</h1></header>
    <Stage/>
    <Waltz/>
  </main>
}
