import test_tabs { BrowserTab, css }
import ../playing {
  draw, hold, instruments, launch, open_game, point_at, sketch, true_column, wrong_column,
}

with test_tabs

fn press_times(tab: BrowserTab, name: Str, times: Int) {
  for _ in 0..times { tab.press(name) }
}

test "the keys alone can fly a leg and sketch a column" {
  tab = open_game()
  tab.focus(css("#map"))
  press_times(tab, "up", 10)
  tab.press("enter")
  expect instruments(tab)[1..] == ["126 m", "9 of 10"]

  tab.press("s")
  tab.press("space")
  press_times(tab, "right", 10)
  tab.press("space")
  expect tab.is_visible("Leans 45° east")
  tab.press("ctrl+z")
  expect tab.is_visible("Not sketched yet")
  tab.press("ctrl+shift+z")
  expect tab.is_visible("Leans 45° east")
}

test "a hold is dropped when the map loses the focus" {
  tab = open_game()
  tab.focus(css("#map"))
  for name in ["s", "right", "space", "right"] { tab.press(name) }
  expect not tab.is_visible("Not sketched yet")
  tab.press("tab")
  expect tab.is_visible("Not sketched yet")
}

test "the brackets move the shift, and stop at its ends" {
  tab = open_game()
  tab.press("[")
  expect tab.texts(css("#shift")) == ["0 s"]
  press_times(tab, "]", 10)
  tab.press("[")
  expect tab.texts(css("#shift")) == ["7 s"]
}

test "undo does nothing while a column is held" {
  tab = open_game()
  sketch(tab, true_column)
  draw(tab, [(1235, 885), (896, 709)])
  hold(tab, [(896, 709), (1096, 909)])
  tab.press("ctrl+z")
  tab.press("escape")
  tab.pointer_up()
  expect tab.is_visible("Leans 45° north")
}

test "redo and the brackets do nothing while a column is held" {
  tab = open_game()
  sketch(tab, true_column)
  draw(tab, [(1235, 885), (896, 709)])
  tab.press("ctrl+z")
  hold(tab, [(1235, 885), (1096, 909)])
  for name in ["ctrl+shift+z", "]", "escape"] { tab.press(name) }
  tab.pointer_up()
  expect tab.is_visible("Leans 60° east") and tab.texts(css("#shift")) == ["0 s"]
}

test "no key changes a sketch once it's in the air" {
  tab = open_game(has_motion: true)
  sketch(tab, true_column)
  launch(tab)
  for name in ["ctrl+z", "s", "f"] { tab.press(name) }
  tab.click("Skip to the end")
  tab.press("ctrl+z")
  expect tab.count(css("aside .earned")) == 3
}

test "the keys leave the sketch and the shift alone until a miss is being revised" {
  tab = open_game(has_motion: true)
  sketch(tab, wrong_column)
  launch(tab)
  for name in ["ctrl+z", "]"] { tab.press(name) }
  tab.click("Skip to the end")
  for name in ["ctrl+z", "]"] { tab.press(name) }
  tab.click("Revise the sketch")
  expect tab.is_visible("Leans 0°") and tab.texts(css("#shift")) == ["0 s"]
}

test "a nudge of the mouse doesn't move what the keys are holding" {
  tab = open_game()
  tab.focus(css("#map"))
  for name in ["up", "space"] { tab.press(name) }
  press_times(tab, "up", 9)
  point_at(tab, 100, 100)
  tab.press("space")
  expect instruments(tab)[1..] == ["126 m", "9 of 10"]
}

test "Space in 3D doesn't lock the other keys" {
  tab = open_game()
  tab.focus(css("#map"))
  for name in ["right", "d", "space", "]"] { tab.press(name) }
  expect tab.texts(css("#shift")) == ["1 s"]
}

test "with any tool, the keys do the same whether or not the mouse wanders over the map" {
  set_time_limit(2m)

  tool = each("f", "s", "d")
  var outcomes = List<Text>()
  for is_wandering in [false, true] {
    tab = open_game()
    tab.focus(css("#map"))
    for name in ["up", tool, "space", "up", "up", "up", "up", "right", "right", "space", "]"] {
      tab.press(name)
      if is_wandering { point_at(tab, 100, 100) }
    }

    outcomes.push(tab.screen())
    tab.store(:local, "rounds", none)
    tab.close()
  }

  expect outcomes[0] == outcomes[1] and outcomes[0].contains("1 s")
}
