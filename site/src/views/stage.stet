// The top of the page, where the book is counted, shuffled and played.
import icons { Icon }
import ../state/desk
import ./dial { Dial }
import ./wording { grouped }

pub view Stage() {
  <div class="stage">
    <div class="wing"><Tally/></div>
    <div class="wing">
      <Dial/>
      <button disabled={desk.waltz.is_empty()} on.click={desk.shuffle()}>
        <Icon name={icons.shuffle}/>"Shuffle now"
      </button>
    </div>
  </div>
}

view Tally() {
  figure = grouped(desk.count.decimal())

  <p class="tally" role="status">
    <span>"This book knows exactly"</span>
    <strong id="count" style.--figures={figure.size}>{figure}</strong>
    <span>
      if figure == "1" { "waltz" } else { "waltzes" }
    </span>
  </p>
}
