// Every page in the book, with those that can never be used set apart.
import icons { Icon }
import ../book/lacks { Lack, missing_tags }
import ../book/manuscript { Page, most_pages }
import ../state/desk
import ../state/drafting
import ./leaf { Leaf }
import ./wording { complaint, remedy, tag_advice }

var pointed_at: Page? = none

live pointed_index = desk.manuscript.pages.find_where(page => @pointed_at == page)
live is_full = desk.manuscript.pages.size == most_pages

pub view Shelf() {
  <section id="pages" aria-labelledby="pages-title" tabindex="-1">
    <header class="heading">
      <h2 id="pages-title">"The pages"</h2>
      <p>
        "Press one to rewrite its bar. "
        <span class="wide-only">"Point at one to see which may follow it."</span>
      </p>
    </header>
    <ul class="usable">
      <li><NewPageButton/></li>
      for index, page in desk.manuscript.pages key index {
        if not desk.lacks[index].is_empty() { continue }
        <li class.misfit={desk.misfits[index]}>
          <PageButton index={index} page={page}/>
          if desk.misfits[index] { <small>"Not in this form"</small> }
        </li>
      }
    </ul>
    if desk.lacks.any(lacks => not lacks.is_empty()) { <Wallflowers/> }
  </section>
}

view PageButton(index: Int, page: Page) {
  <button
    class="plain page"
    class.faded={
      @pointed_index is some(from) and from != index and not desk.manuscript.can_follow(from, index)
    }
    aria-label="Rewrite {page.name}"
    on.pointerenter={if not event.touch { @pointed_at = page }}
    on.pointerleave={@pointed_at = none}
    on.click={
      @pointed_at = none
      drafting.open_page(page)
    }
  >
    <Leaf page={page}/>
  </button>
}

view NewPageButton() {
  <button class="plain blank" disabled={@is_full} on.click={drafting.open_blank_page()}>
    <Icon name={icons.feather}/>
    if @is_full { "The book is full" } else { "Write a page" }
  </button>
}

view Wallflowers() {
  <header class="heading">
    <h2>"Wallflowers"</h2>
    <p>"Under these rules, no waltz can use these pages."</p>
  </header>
  if missing_tags(desk.manuscript.pages) is some(missing) {
    <p class="missing-tag">{tag_advice(missing)}</p>
  }
  <ul class="wallflowers">
    for index, page in desk.manuscript.pages key index {
      if not desk.lacks[index].is_empty() {
        <Wallflower index={index} page={page} lacks={desk.lacks[index]}/>
      }
    }
  </ul>
}

view Wallflower(index: Int, page: Page, lacks: [Lack]) {
  <li>
    <PageButton index={index} page={page}/>
    <div>
      for at, lack in lacks key at {
        <p><b>"{complaint(lack)} "</b>{remedy(lack, desk.manuscript.rules, page.bar)}</p>
        for side in lack.sides() {
          <button class="small" disabled={@is_full} on.click={drafting.open_neighbor(index, side)}>
            <Icon name={icons.wand_sparkles}/>"Conjure one {side.name} {page.name}"
          </button>
        }
      }
    </div>
  </li>
}
