import test_tabs { css }
import ../playing { draw, instruments, launch, open_game, sketch, slide_to, true_column }

with test_tabs

test "the address names the landscape, and a shared one can be solved" {
  tab = open_game(address: "/?level=breeze&landscape=1")
  expect instruments(tab)[2] == "16 of 16" and tab.count(css(".sketched li")) == 2
  expect tab.has_text(css("aside"), "lag is a secret")
  tab.click("Sketch")
  draw(tab, [(1235, 565), (1546, 633)])
  expect tab.is_disabled("Launch the mail")
  draw(tab, [(557, 843), (826, 944)])
  launch(tab)
  expect tab.count(css("aside .earned")) == 3 and tab.has_text(css(".findings"), "was 3 s late")
}

test "an address that makes no sense gives the first landscape" {
  tab = open_game(address: "/?level=gale&landscape=-3")
  expect tab.address() == "/?level=first&landscape=1"
}

test "a round that's under way isn't left without asking" {
  tab = open_game()
  draw(tab, [(504, 554)])
  tab.click("Fair breeze")
  tab.click("Stay")
  expect instruments(tab)[2] == "9 of 10"
  tab.click("New landscape")
  tab.click("Leave it")
  expect instruments(tab)[2] == "10 of 10" and tab.address() != "/?level=first&landscape=1"
}

test "a click on the level that's being played asks nothing, and changes nothing" {
  tab = open_game()
  for _ in 0..2 { draw(tab, [(1500, 300)]) }
  tab.click("First lift")
  expect tab.count(css("dialog")) == 0 and tab.address() == "/?level=first&landscape=1"
  expect instruments(tab) == ["−2.4 m/s", "20 m", "8 of 10"]
}

test "a sketch alone is enough to be asked before leaving" {
  tab = open_game()
  sketch(tab, true_column)
  tab.click("New landscape")
  tab.click("Stay")
  expect tab.address() == "/?level=first&landscape=1" and tab.is_enabled("Launch the mail")
}

test "the next level starts with nothing left over from the last" {
  tab = open_game()
  slide_to(tab, 4)
  sketch(tab, true_column)
  launch(tab)
  tab.click("Next level")
  expect instruments(tab) == ["−2.4 m/s", "150 m", "16 of 16"]
  expect tab.texts(css(".sketched span")) == ["Not sketched yet", "Not sketched yet"]
  expect tab.texts(css("#shift")) == ["0 s"] and tab.is_disabled("Undo")
  expect tab.attribute("Fly", "aria-pressed") == "true"
}

test "a win on the last level offers only another of its landscapes, which is dealt unasked" {
  tab = open_game(address: "/?level=fickle&landscape=1")
  tab.click("Sketch")
  draw(tab, [(635, 135), (692, 406)])
  draw(tab, [(1165, 674), (1277, 954)])
  draw(tab, [(1710, 464), (1679, 829)])
  launch(tab)
  expect tab.texts(css("#verdict")) == ["It reached the goal with 26 m of height to spare."]
  expect tab.count(css("aside .earned")) == 3 and tab.has_text(css(".findings"), "was 3 s late")
  expect tab.texts(css("aside button")) == ["Play another"]

  tab.click("Play another")
  expect tab.count(css("dialog")) == 0 and instruments(tab)[1..] == ["150 m", "20 of 20"]
  expect tab.address().starts_with("/?level=fickle&landscape=")
  expect tab.address() != "/?level=fickle&landscape=1"
}

test "leaving while the mail is in the air stops its flight" {
  tab = open_game(has_motion: true)
  sketch(tab, true_column)
  launch(tab)
  tab.click("Fickle wind")
  tab.click("Leave it")
  expect instruments(tab) == ["−2.4 m/s", "150 m", "20 of 20"] and tab.is_enabled("Sketch")
}
