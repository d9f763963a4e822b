// Undo and Redo.
import random
import test_tabs { BrowserTab, open_tab, wait }
import ../book/samples { all_alike, triangle }
import ../sound/band { Band }
import ../visits {
  Silence, count_in, go_back, open_with, pages_in, place, press_all, press_times, shuffle, tear_out,
  waltz_in,
}

with test_tabs, Band = Silence {}

test "Undo brings back a torn page with its bookmark and its waltz, and Redo tears it again" {
  tab = open_with(triangle().with_bookmark(1, 1))
  before = waltz_in(tab)
  tear_out(tab, "Noon")
  tab.click("Undo")
  expect count_in(tab) == "5,461" and waltz_in(tab) == before
  tab.click("Redo")
  tab.reload()
  expect count_in(tab) == "1"
}

test "Undo holds 200 steps" {
  set_time_limit(120s)
  tab = open_with(all_alike(["X", "Y"]))
  press_times(tab, place(1), 201)
  press_times(tab, "Undo", 199)
  expect tab.is_enabled("Undo")
  tab.click("Undo")
  expect tab.is_disabled("Undo")
  expect tab.attribute(place(1), "aria-pressed") == "true" and count_in(tab) == "1"
}

test "an edit that changes nothing isn't a step, and doesn't drop one of Redo" {
  tab = open_tab("/")
  press_all(tab, ["Classic", "Wild", "Undo"])
  press_all(tab, ["Classic", "Rewrite Owl", "Keep this page"])
  expect tab.is_enabled("Redo")
  tab.click("Undo")
  expect count_in(tab) == "14,619,984,946,324" and tab.is_disabled("Undo")
}

test "a run of slider moves is one step to undo" {
  tab = open_tab("/")
  for leap in ["5", "6", "7"] { tab.type("Widest leap", leap) }
  tab.click(place(1))
  tab.type("Widest leap", "8")
  tab.press("ctrl+z")
  expect tab.value("Widest leap") == "7"
  press_times(tab, "Undo", 2)
  expect tab.value("Widest leap") == "4" and tab.is_disabled("Undo")
}

test "a shuffle ends a run of slider moves, even in a performance" {
  tab = open_tab("/")
  first = waltz_in(tab)
  tab.type("Widest leap", "12")
  if each(true, false) {
    press_times(tab, "Shuffle now", 3)
  } else {
    tab.type("Tempo", "240")
    tab.click("Perform")
    wait(43s)
  }

  loved = waltz_in(tab)
  expect Band.rustle.calls.size == 3 and loved != first
  tab.type("Widest leap", "3")
  tab.click("Undo")
  expect tab.value("Widest leap") == "12" and waltz_in(tab) == loved
  expect count_in(tab) == "53,011,983,383,337,462"
  tab.click("Undo")
  expect tab.value("Widest leap") == "4" and waltz_in(tab) == first
  expect count_in(tab) == "14,619,984,946,324" and tab.is_disabled("Undo")
}

test "going back ends a run of slider moves" {
  tab = open_tab("/")
  waltzes = shuffle(tab, 1)
  tab.type("Widest leap", "5")
  expect go_back(tab) == waltzes[0]
  tab.type("Widest leap", "2")
  tab.click("Undo")
  expect tab.value("Widest leap") == "5" and waltz_in(tab) == waltzes[0]
  tab.click("Undo")
  expect tab.value("Widest leap") == "4" and waltz_in(tab) == waltzes[1] and tab.is_disabled("Undo")
}

test "another tab's edit ends a run of slider moves, and its shuffle doesn't" {
  (first, second) = (open_tab("/"), open_tab("/"))
  first.type("Widest leap", "5")
  is_edit = each(false, true)
  if is_edit { tear_out(second, "Mole") } else { second.click("Shuffle now") }
  first.type("Widest leap", "12")
  first.click("Undo")
  expect first.value("Widest leap") == if is_edit { "5" } else { "4" }
  expect first.is_disabled("Undo") and pages_in(first).has("Mole") == not is_edit
}

test "going back leaves a later edit in place, for Undo to take back" {
  tab = open_tab("/")
  waltzes = shuffle(tab, 1)
  tab.type("Widest leap", "5")
  expect go_back(tab) == waltzes[0]
  expect tab.value("Widest leap") == "5" and count_in(tab) == "330,546,098,858,073"
  tab.click("Undo")
  expect tab.value("Widest leap") == "4" and tab.is_disabled("Undo")
}

test "going back doesn't drop a step of Redo" {
  tab = open_tab("/")
  _ = shuffle(tab, 3)
  tab.type("Widest leap", "6")
  tab.click("Undo")
  expect tab.value("Widest leap") == "4" and tab.is_disabled("Undo")
  _ = go_back(tab)
  tab.click("Redo")
  expect tab.value("Widest leap") == "6" and tab.is_disabled("Redo")
}

type Move = slide | switch | shuffle | idle_shuffle | go_back | undo | redo

data Sight { leap: Text, may_repeat: Bool, waltz: List<Text> }

fn sight_of(tab: BrowserTab) -> Sight {
  may_repeat = tab.is_checked("A page may follow itself")
  Sight { leap: tab.value("Widest leap"), may_repeat, waltz: waltz_in(tab) }
}

// Makes the moves between two of the slider, and then undoes all that it can. It keeps two plain
// stacks of what the page showed, to say what Undo and Redo should give.
fn check_undo(between: [Move]) {
  tab = open_with(triangle())
  var undos = List<Sight>(), redos = List<Sight>(), is_in_run = false
  for move in [Move.slide] + between + [Move.slide] {
    before = sight_of(tab)
    match move {
      :slide => tab.type("Widest leap", if before.leap == "5" { "6" } else { "5" })
      :switch => tab.click("A page may follow itself")
      :shuffle | :idle_shuffle => {
        tab.type("Nervousness", if move == :shuffle { "5" } else { "0" })
        tab.click("Shuffle now")
      }
      :go_back => tab.press("b")
      :undo => {
        tab.press("ctrl+z")
        if not undos.is_empty() { redos.push(before) }
        expect sight_of(tab) == (undos.pop() else before)
      }
      :redo => {
        tab.press("ctrl+shift+z")
        if not redos.is_empty() { undos.push(before) }
        expect sight_of(tab) == (redos.pop() else before)
      }
    }

    if move == :switch or (move == :slide and not is_in_run) {
      undos.push(before)
      redos.clear()
    }

    if sight_of(tab) != before { is_in_run = move == :slide }
  }

  for sight in reverse undos {
    tab.click("Undo")
    expect sight_of(tab) == sight
  }

  expect tab.is_disabled("Undo")
}

test "Undo gives what was there just before one edit, whatever came between" {
  set_time_limit(120s)
  var rng = random.new(each(0..4))
  check_undo(List.filled_by(40, _ => Move.all[rng.below(Move.all.size)]))
}

test "only what changes the book or its waltz ends a run of slider moves" {
  check_undo(each([], [Move.shuffle, :slide]) + [each(Move.all)])
}
