// Every page in the book, with those that can never be used set apart.
import icons { Icon }
import ../book/lacks { Lack }
import ../book/manuscript { Page, most_pages }
import ../state/desk
import ../state/drafting
import ./leaf { Leaf }

live is_full = desk.manuscript.pages.size == most_pages

pub view Shelf() {
  <section id="pages" aria-labelledby="pages-title" tabindex="-1">
    <header class="heading">
      <h2 id="pages-title">"The pages"</h2><p>"Each holds one bar. Press one to rewrite it."</p>
    </header>
    <ul class="usable">
      <li><NewPageButton/></li>
      for index, page in desk.manuscript.pages key index {
        if desk.lacks[index].is_empty() { <li><PageButton page={page}/></li> }
      }
    </ul>
    if desk.lacks.any(lacks => not lacks.is_empty()) { <Wallflowers/> }
  </section>
}

view PageButton(page: Page) {
  <button class="plain page" aria-label="Rewrite {page.name}" on.click={drafting.open_page(page)}>
    <Leaf page={page}/>
  </button>
}

view NewPageButton() {
  <button class="plain blank" disabled={@is_full} on.click={drafting.open_blank_page()}>
    <Icon name={icons.feather}/>
    if @is_full { "The book is full" } else { "Write a page" }
  </button>
}

view Wallflowers() {
  <header class="heading">
    <h2>"Wallflowers"</h2>
    <p>"Under these rules, no waltz can use these pages."</p>
  </header>
  <ul class="wallflowers">
    for index, page in desk.manuscript.pages key index {
      if not desk.lacks[index].is_empty() {
        <Wallflower index={index} page={page} lacks={desk.lacks[index]}/>
      }
    }
  </ul>
}

view Wallflower(index: Int, page: Page, lacks: [Lack]) {
  <li>
    <PageButton page={page}/>
    <div>
      for at, lack in lacks key at {
        <p><b>"{lack.complaint()} "</b>{lack.remedy(desk.manuscript.rules, page.bar)}</p>
        for side in lack.sides() {
          <button class="small" disabled={@is_full} on.click={drafting.open_neighbor(index, side)}>
            <Icon name={icons.wand_sparkles}/>"Conjure one {side.name} {page.name}"
          </button>
        }
      }
    </div>
  </li>
}
