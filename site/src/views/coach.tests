import test_tabs { BrowserTab, css }
import ../playing { cross_the_column, draw, instruments, open_game, slide_to, true_column }

with test_tabs

fn says(tab: BrowserTab, words: Str) -> Bool { tab.has_text(css("#coach"), words) }

test "the coach leads from the first leg to the launch" {
  tab = open_game()
  expect says(tab, "An invisible column")
  cross_the_column(tab)
  expect says(tab, "Undo the lag")
  slide_to(tab, 4)
  expect says(tab, "Then choose Sketch")
  tab.click("Sketch")
  expect says(tab, "Drag from a column's foot")
  draw(tab, true_column)
  expect says(tab, "Then launch")
}

test "a landing, the winch and the last leg go as the coach says" {
  tab = open_game()
  there_and_back = [(504, 454), (504, 774)]
  draw(tab, there_and_back)
  expect says(tab, "No climb on the gauge yet")
  for _ in 0..2 { draw(tab, there_and_back) }
  expect says(tab, "winch to 150 m") and instruments(tab)[1..] == ["0 m", "7 of 10"]
  draw(tab, [(294, 704)])
  expect instruments(tab)[1..] == ["126 m", "5 of 10"]

  for x in [194, 394, 194, 394, 194] { draw(tab, [(x, 704)]) }
  expect says(tab, "its last leg")
  before = instruments(tab)
  draw(tab, [(394, 704)])
  expect instruments(tab) == before and before[2] == "0 of 10"
}

// This gauge is 7 seconds late, and the scout's only climb is in its last 7.
test "the coach counts a climb that came through after a landing, once it's in the log" {
  tab = open_game(address: "/?level=breeze&landscape=33")
  for end in [(127, 997), (127, 517), (365, 755), (65, 755)] { draw(tab, [end]) }
  expect says(tab, "The scout has landed")
  draw(tab, [(150, 747)])
  expect says(tab, "No climb on the gauge yet")
  slide_to(tab, 7)
  expect says(tab, "Cross each column from another side")
}

test "the help opens and closes" {
  tab = open_game()
  tab.click("How to play")
  expect tab.has_text(css("dialog"), "This is landscape 1 of First lift")
  expect tab.has_text(css("dialog"), "Read back any flight")
  tab.click("Got it")
  expect tab.count(css("dialog")) == 0
}

test "on a phone, the help opens at its top" {
  tab = open_game()
  tab.resize(360, 740)
  tab.click("How to play")
  expect tab.bounding_box(css("dialog h2")).y > 0.0 and tab.is_focused("Got it")
}
