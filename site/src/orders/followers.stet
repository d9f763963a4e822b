// The pages that may follow each page, in a shape that's quick to go through many times. Where
// joins are few the lists are short, and where they're many, most pages share theirs with others.
import ./puzzle { Puzzle }

pub data Followers {
  lists: List<List<Size>>,  // No two are the same.
  list_of: List<Size>,      // For each page, the index of its list.
}

pub spec fn Followers.are_for(self, puzzle: Puzzle) -> Bool {
  @list_of.size == puzzle.pages
    and (every list in @lists {
      every to in list { to < puzzle.pages }
    })
    and every page in 0..puzzle.pages {
      @list_of[page] < @lists.size and is_list_of(puzzle.joins[page], @lists[@list_of[page]])
    }
}

// Whether a list has just the marked indexes, once each and in order.
pub spec fn is_list_of(marks: [Bool], list: [Size]) -> Bool {
  list.map(index => Int(index)) == range_list(0, marks.size).filter(index => marks[index])
}

pub fn followers_in(puzzle: Puzzle) -> Followers {
  claim result.are_for(puzzle)

  var lists = List<List<Size>>(), list_of = List<Size>()
  for row in puzzle.joins {
    list = marked(row)
    index = lists.find(list) else lists.size
    if index == lists.size { lists.push(list) }
    list_of.push(index)
  }

  Followers { lists, list_of }
}

fn marked(marks: [Bool]) -> List<Size> {
  claim is_list_of(marks, result)

  var list = List<Size>()
  for index, is_marked in marks {
    if is_marked { list.push(index) }
  }

  list
}
