import test_tabs { BrowserTab, TestColor, css, wait }
import ../picture/spot { Spot }
import ../playing {
  chart_color, color_at, cross_the_column, draw, hold, instruments, miss_and_revise, near_fit,
  open_game, pixel, press, sketch, slide_to, true_column,
}

with test_tabs

fn listed(tab: BrowserTab) -> List<Text> { tab.texts(css(".sketched span")) }

fn is_violet(color: TestColor) -> Bool { (color.r, color.g, color.b) == (106, 53, 214) }

fn sketching() -> BrowserTab {
  tab = open_game()
  tab.click("Sketch")
  draw(tab, [(1000, 500), (1200, 500)])
  tab
}

test "a drag sketches a column from foot to top, and flies nothing" {
  tab = sketching()
  expect listed(tab) == ["Leans 45° east"] and instruments(tab)[2] == "10 of 10"
  expect is_violet(color_at(tab, 1075, 500))
}

test "a column's ends and line can be dragged, and each drag undone" {
  tab = sketching()
  draw(tab, [(1200, 500), (1000, 154)])
  expect listed(tab) == ["Leans 60° north"]
  draw(tab, [(1000, 370), (1300, 370)])
  expect listed(tab) == ["Leans 60° north"] and is_violet(color_at(tab, 1300, 370))
  tab.click("Undo")
  tab.click("Undo")
  expect listed(tab) == ["Leans 45° east"]
}

test "there's room for only as many columns as the landscape has" {
  tab = sketching()
  draw(tab, [(300, 300), (300, 600)])
  expect listed(tab) == ["Leans 45° east"]
  tab.click("Erase column A")
  expect listed(tab) == ["Not sketched yet"]
  draw(tab, [(300, 300), (300, 500)])
  expect listed(tab) == ["Leans 45° south"]
}

test "Escape puts a held column back" {
  tab = sketching()
  hold(tab, [(1200, 500), (800, 500)])
  expect listed(tab) == ["Leans 45° west"]
  tab.press("escape")
  tab.pointer_up()
  expect listed(tab) == ["Leans 45° east"]
}

test "opening the help puts a held column back" {
  tab = sketching()
  hold(tab, [(1200, 500), (1000, 154)])
  expect listed(tab) == ["Leans 60° north"]
  tab.press("?")
  expect tab.has_text(css("dialog"), "How to play")
  tab.pointer_up()
  tab.click("Got it")
  expect listed(tab) == ["Leans 45° east"]
}

test "the fit is complete only once both the sketch and the lag are right" {
  tab = open_game()
  expect tab.texts(css("#fit")) == ["No lift yet"]
  cross_the_column(tab)
  expect tab.texts(css("#fit")) == ["0%"]
  tab.click("Sketch")
  draw(tab, [(896, 909), (1235, 885)])
  expect tab.texts(css("#fit")) == ["64%"]
  slide_to(tab, 4)
  expect tab.texts(css("#fit"))[0] is "99%" | "100%"
}

test "the chart shows the climb that the sketch predicts" {
  tab = open_game()
  cross_the_column(tab)
  tab.click("Sketch")
  expect chart_color(tab, 36.5, 0.964).b < 200
  draw(tab, [(896, 909), (1235, 885)])
  expect chart_color(tab, 36.5, 0.964).b == 255
}

test "a missed launch counts toward the fit, beside the scout's flights" {
  tab = open_game()
  slide_to(tab, 4)
  cross_the_column(tab)
  sketch(tab, near_fit)
  expect tab.texts(css("#fit")) == ["97%"] and tab.is_visible("Fit to the log")
  miss_and_revise(tab)
  expect tab.texts(css("#fit")) == ["68%"] and tab.is_visible("Fit to all the logs")
  sketch(tab, true_column)
  expect tab.texts(css("#fit")) == ["100%"]
}

test "a missed launch gives a fit with no leg flown, and still does after a reload" {
  tab = open_game()
  slide_to(tab, 4)
  sketch(tab, near_fit)
  miss_and_revise(tab)
  expect tab.texts(css("#fit")) == ["41%"]
  tab.reload()
  expect tab.texts(css("#fit")) == ["41%"]
}

const three_columns = [
  [(500, 500), (700, 500)],
  [(1100, 500), (1100, 800)],
  [(1700, 900), (1700, 500)],
]

const three_leans: List<Text> = ["Leans 45° east", "Leans 56° south", "Leans 63° north"]

fn sketching_three() -> BrowserTab {
  tab = open_game(address: "/?level=cross_country&landscape=1")
  tab.click("Sketch")
  for column in three_columns { draw(tab, column) }
  tab
}

fn leans(tab: BrowserTab) -> List<Text> { listed(tab).filter(text => text != "Not sketched yet") }

test "a double click or tap on Erase erases one column, which one Undo brings back" {
  tab = sketching_three()
  if each(false, true) {
    tab.tap("Erase column A")
    wait(150ms)
    tab.tap("Erase column A")
  } else {
    tab.double_click("Erase column A")
  }

  expect leans(tab) == three_leans[1..]
  tab.click("Undo")
  expect leans(tab) == three_leans
}

test "a click or a tap a second later erases the next, and a double click on Undo undoes both" {
  is_finger = each(false, true)
  tab = sketching_three()
  for _ in 0..2 {
    if is_finger { tab.tap("Erase column A") } else { tab.click("Erase column A") }
    wait(1s)
  }

  expect leans(tab) == ["Leans 63° north"]
  tab.double_click("Undo")
  expect leans(tab) == three_leans
}

// Ways to press Erase just once, as the player sees it. A slip takes the later presses that many
// pixels down, and a drag is of the top of the column at that index.
type Erasing =
  | presses(count: Int, gap: Duration, slip: F64, is_finger: Bool)
  | held_key
  | during_drag(index: Size)

fn press_erase(tab: BrowserTab, button: Str, way: Erasing) {
  match way {
    :presses(count, gap, slip, is_finger) => {
      (list, box) = (tab.bounding_box(css(".sketched")), tab.bounding_box(button))
      for i in 0..count {
        x = box.x - list.x + box.width / 2.0
        y = box.y - list.y + box.height - 4.0 + (if i > 0 { slip } else { 0.0 })
        press(tab, css(".sketched"), Spot { x, y: min(y, list.height - 1.0) }, is_finger: is_finger)
        wait(gap)
      }
    }
    :held_key => {
      tab.focus(button)
      tab.key_down("enter")
      for _ in 0..2 { tab.key_repeat("enter") }
      tab.key_up("enter")
    }
    :during_drag(index) => {
      (x, y) = three_columns[index][1]
      (from, to) = (pixel(tab, x, y), pixel(tab, x, y + 200))
      tab.focus(button)
      tab.finger_down(css("#map"), from.x, from.y)
      tab.finger_move(css("#map"), to.x, to.y)
      tab.click(button)
      tab.finger_up()
    }
  }
}

test "however Erase is pressed, its column goes, and the others are just as they were" {
  set_time_limit(3m)

  way = each(
    Erasing.presses(2, 400ms, 0.0, false),
    :presses(3, 100ms, 0.0, false),
    :presses(2, 100ms, 16.0, false),
    :presses(3, 250ms, 0.0, true),
    :presses(2, 100ms, 16.0, true),
    :held_key,
    :during_drag(0),
    :during_drag(1),
    :during_drag(2),
  )

  tab = sketching_three()
  for index, name in ["A", "B", "C"] {
    press_erase(tab, "Erase column {name}", way)
    expect leans(tab) == three_leans[..index] + three_leans[index + 1..]
    wait(1s)
    tab.click("Undo")
    expect leans(tab) == three_leans
    wait(1s)
  }
}

test "an Undo in the middle of a drag only undoes" {
  tab = sketching_three()
  tab.click("Erase column A")
  (from, to) = (pixel(tab, 1100, 800), pixel(tab, 1100, 900))
  tab.finger_down(css("#map"), from.x, from.y)
  tab.finger_move(css("#map"), to.x, to.y)
  tab.click("Undo")
  tab.finger_up()
  expect leans(tab) == three_leans
}
