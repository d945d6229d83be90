import test_tabs { BrowserTab, css, wait }
import ../playing {
  color_at, draw, instruments, launch, mark_bar, mark_text, open_game, open_saved, pixel,
  saved_text, sketch, true_column, wrong_column,
}
import ../rules/air { Column }
import ../rules/journal { Journal }
import ../rules/point { at_meters }

with test_tabs

test "the launch waits for a whole sketch, and says what the pilot expects of it" {
  tab = open_game()
  expect tab.is_disabled("Launch the mail")
  sketch(tab, true_column)
  expect tab.is_enabled("Launch the mail")
  expect tab.has_text(css("#forecast"), "it reaches the goal with 24 m of height to spare")

  // From 150 m, the glider is down after 32 ticks, 640 m east of the start.
  sketch(tab, wrong_column)
  expect tab.has_text(css("#forecast"), "it lands 748 m short of the goal")
}

test "a true sketch delivers the mail, and nothing tells until it's there" {
  tab = open_game(has_motion: true)
  sketch(tab, true_column)
  launch(tab)
  wait(2s)
  expect tab.is_visible("The mail is on its way") and not tab.is_visible("Mail delivered")
  expect tab.is_disabled("Fly") and tab.is_disabled("Sketch")
  wait(6s)
  expect tab.is_visible("Mail delivered") and instruments(tab)[..2] == ["−4.8 m/s", "24 m"]
  expect tab.texts(css("#verdict")) == ["It reached the goal with 24 m of height to spare."]
}

test "after a miss, the scout and the sketch are as they were left" {
  tab = open_game(has_motion: true)
  draw(tab, [(504, 554)])
  sketch(tab, wrong_column)
  launch(tab)
  tab.click("Skip to the end")

  // It brushes the true column on the way, and so stays up two ticks longer than was expected.
  expect tab.texts(css("#verdict")) == ["The mail landed 708 m short. You have 2 launches left."]

  tab.click("Revise the sketch")
  wait(1s)
  expect instruments(tab) == ["−2.4 m/s", "126 m", "9 of 10"]
  expect tab.texts(css("#launches")) == ["Launch 2 of 3"] and tab.is_visible("Leans 0°")
}

test "where the sketch would have landed the mail, it turns for the goal while it's still flying" {
  tab = open_game()
  sketch(tab, [(1300, 900), (1600, 880)])
  expect tab.has_text(css("#forecast"), "it lands 786 m short of the goal")
  launch(tab)
  expect tab.texts(css("#verdict")) == ["The mail landed 526 m short. You have 2 launches left."]
  expect tab.attribute(css("#chart"), "aria-valuemax") == "45"
  mark_bar(tab, 32)
  expect mark_text(tab).starts_with("Second 32: 62 m high.")

  // That second ends over (1138, 845), and the goal is 25° north of east from there.
  tab.click("Revise the sketch")
  color = color_at(tab, 1301, 769)
  expect (color.r, color.g, color.b) == (38, 74, 170)
}

test "a double click uses only one launch" {
  tab = open_game(has_motion: true)
  sketch(tab, wrong_column)
  tab.double_click("Launch the mail")
  wait(3s)
  expect tab.has_text(css("#verdict"), "2 launches left")
}

test "the third miss ends the round" {
  tab = open_game()
  sketch(tab, wrong_column)
  for _ in 0..2 {
    launch(tab)
    tab.click("Revise the sketch")
  }

  launch(tab)
  expect tab.is_visible("No mail today") and not tab.is_visible("Revise the sketch")
}

test "a mail glider that touches down on the goal's edge is told why it missed" {
  tab = open_game()
  sketch(tab, [(896, 970), (1235, 946)])
  launch(tab)
  expect tab.has_text(
    css("#verdict"),
    "The mail landed on the goal's edge, but has to arrive in the air.",
  )
}

test "a forecast of touching down on the goal's edge says why that would miss" {
  tab = open_game()
  sketch(tab, [(896, 909), (1087, 885)])
  expect tab.has_text(
    css("#forecast"),
    "it lands on the goal's edge, but has to arrive in the air.",
  )
}

test "a launch while a finger holds a column flies the sketch as it was before the hold" {
  tab = open_game()
  sketch(tab, true_column)
  tab.focus("Launch the mail")
  (top, away) = (pixel(tab, 1235, 885), pixel(tab, 300, 200))
  tab.finger_down(css("#map"), top.x, top.y)
  tab.finger_move(css("#map"), away.x, away.y)
  expect not tab.is_visible("Leans 60° east")
  tab.press("enter")
  tab.finger_up()
  expect tab.count(css("aside .earned")) == 3
}

// A pointer can't be trusted to the meter, so these two start from a saved sketch.
test "a forecast of arriving 48 cm up has 1 m to spare" {
  column = Column { foot: at_meters(896, 926), top: at_meters(1126, 902) }
  tab = open_saved(saved_text([Journal { columns: [column] }]))
  expect tab.has_text(css("#forecast"), "it reaches the goal with 1 m of height to spare")
}

test "a mail glider that arrives 12 cm up has 1 m to spare" {
  column = Column { foot: at_meters(896, 969), top: at_meters(1087, 945) }
  tab = open_saved(saved_text([Journal { columns: [column] }]))
  launch(tab)
  expect tab.texts(css("#verdict, #height"))
    == ["1 m", "It reached the goal with 1 m of height to spare."]
}

test "giving up or launching shows the whole land in 3D, and gives the map the focus" {
  (buttons, ending): (List<Text>, Text) = each(
    (["Give up", "Show the air"], "The round is over."),
    (["Launch the mail"], "The mail is delivered!"),
  )

  tab = open_game()
  if buttons.has("Launch the mail") { sketch(tab, true_column) }
  for _ in 0..2 { tab.click("Zoom in") }
  expect tab.is_enabled("Zoom out")
  for label in buttons { tab.click(label) }
  expect tab.is_disabled("Zoom out") and tab.attribute("3D", "aria-pressed") == "true"
  expect tab.is_focused(css("#map"))
  expect tab.texts(css("#coach")) == ["{ending} Orange is the true air, and violet is your sketch."]
}
