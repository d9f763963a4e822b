// Every page in the book, with those that can never be used set apart.
import ../book/lacks { Lack }
import ../book/manuscript { Page }
import ../state/desk
import ./leaf { Leaf }

pub view Shelf() {
  <section id="pages" aria-labelledby="pages-title" tabindex="-1">
    <header class="heading"><h2 id="pages-title">"The pages"</h2></header>
    <ul class="usable">
      for index, page in desk.manuscript.pages key index {
        if desk.lacks[index].is_empty() { <li><Leaf page={page}/></li> }
      }
    </ul>
    if desk.lacks.any(lacks => not lacks.is_empty()) { <Wallflowers/> }
  </section>
}

view Wallflowers() {
  <header class="heading">
    <h2>"Wallflowers"</h2>
    <p>"Under these rules, no waltz can use these pages."</p>
  </header>
  <ul class="wallflowers">
    for index, page in desk.manuscript.pages key index {
      if not desk.lacks[index].is_empty() { <Wallflower page={page} lacks={desk.lacks[index]}/> }
    }
  </ul>
}

view Wallflower(page: Page, lacks: [Lack]) {
  <li>
    <Leaf page={page}/>
    <div>
      for at, lack in lacks key at {
        <p><b>"{lack.complaint()} "</b>{lack.remedy(desk.manuscript.rules, page.bar)}</p>
      }
    </div>
  </li>
}
