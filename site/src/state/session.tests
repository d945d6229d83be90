import test_tabs { BrowserTab, css, wait }
import ../playing {
  cross_the_column, draw, instruments, launch, open_game, sketch, true_column, wrong_column,
}

with test_tabs

fn lit_stars(tab: BrowserTab) -> Int { tab.count(css("nav .earned")) }

test "a reload keeps the flights, the sketch, the shift and the launches used" {
  tab = open_game()
  cross_the_column(tab)
  tab.type("Seconds of lag to undo", "3")
  sketch(tab, wrong_column)
  launch(tab)
  tab.reload()
  expect instruments(tab) == ["+1.5 m/s", "168 m", "7 of 10"] and tab.is_visible("Leans 0°")
  expect tab.texts(css("#shift, #launches")) == ["3 s", "Launch 2 of 3"]
}

test "the bare address resumes the last round, and a link to another landscape doesn't lose it" {
  tab = open_game(address: "/?level=breeze&landscape=1")
  draw(tab, [(144, 434)])
  tab.visit("/")
  expect instruments(tab)[1..] == ["126 m", "15 of 16"]
  tab.visit("/?level=breeze&landscape=2")
  expect instruments(tab)[1..] == ["150 m", "16 of 16"]
  tab.visit("/?level=breeze&landscape=1")
  expect instruments(tab)[1..] == ["126 m", "15 of 16"]
}

test "stars show once the mail has arrived, and outlast a reload and a worse round" {
  tab = open_game(has_motion: true)
  sketch(tab, true_column)
  launch(tab)
  wait(1s)
  expect lit_stars(tab) == 0
  tab.click("Skip to the end")
  expect lit_stars(tab) == 3

  tab.reload()
  expect tab.texts(css("#verdict")) == ["It reached the goal with 24 m of height to spare."]
  tab.click("Play another")
  tab.click("Give up")
  tab.click("Show the air")
  expect lit_stars(tab) == 3
}

test "saved text that makes no sense gives a fresh round" {
  tab = open_game()
  tab.store(:local, "rounds", `{"journals":[{"number":0,"moves":7}]}`, is_heard: false)
  tab.visit("/")
  expect instruments(tab) == ["−2.4 m/s", "150 m", "10 of 10"]
}

test "two tabs each keep their own round" {
  first = open_game()
  second = open_game(address: "/?level=breeze&landscape=1")
  draw(first, [(504, 554)])
  draw(second, [(144, 234)])
  first.reload()
  second.reload()
  expect instruments(first)[1..] == ["126 m", "9 of 10"]
  expect instruments(second)[1..] == ["102 m", "15 of 16"]
}
