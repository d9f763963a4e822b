import test_tabs { css, wait }
import ../book/starter { starter }
import ../sound/band { Band }
import ../visits { Silence, open_with }

with test_tabs, Band = Silence {}

test "the book lies open at the bar that's playing, and tells how each joins the last" {
  // These are Candle, Cobweb, Raven and Sigh.
  tab = open_with(
    starter.with_bookmark(0, 0).with_bookmark(1, 5).with_bookmark(2, 8).with_bookmark(3, 10)
  )
  expect tab.texts(css(".spread > .folio strong")) == ["Candle", "Cobweb"]
  expect tab.texts(css(".spread > .folio .join")) == ["the opening", "from Am, up 2 semitones"]
  tab.click("Perform")
  wait(3.5s)
  expect tab.texts(css(".spread > .folio .sounding strong")) == ["Sigh"]
  expect tab.texts(css(".spread > .folio .join"))
    == ["from Dm, down 3 semitones", "from E7, on the same note"]
}

test "notes are drawn on their lines and spaces" {
  tab = open_with(starter.with_bookmark(1, 10))
  (first, second) = (".spread > .right .note:first-of-type", ".spread > .right .note:last-of-type")
  expect tab.attribute(css(".spread > .right .staff"), "aria-label") == "B4 G♯4"

  // The middle line is at 44, and the one below it is at 52.
  expect tab.attribute(css("{first} ellipse.hollow"), "cy") == "44"
  expect tab.attribute(css("{second} ellipse:not(.hollow)"), "cy") == "52"
  expect tab.count(css("{first} .sharp")) == 0 and tab.count(css("{second} .sharp")) == 1
}
