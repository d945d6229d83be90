import random
import test_tabs { BrowserTab, css, wait }
import ../playing {
  cross_the_column, draw, has_mark, instruments, launch, mark_bar, open_game, open_saved, plant,
  saved_text, sketch, slide_to, true_column, wrong_column,
}

with test_tabs

fn lit_stars(tab: BrowserTab) -> Int { tab.count(css("nav .earned")) }

test "a reload keeps the flights, the sketch, the shift and the launches used" {
  tab = open_game()
  cross_the_column(tab)
  slide_to(tab, 3)
  sketch(tab, wrong_column)
  launch(tab)
  tab.reload()
  expect instruments(tab) == ["+1.5 m/s", "168 m", "7 of 10"] and tab.is_visible("Leans 0°")
  expect tab.texts(css("#shift, #launches")) == ["3 s", "Launch 2 of 3"]
}

test "the bare address resumes the last round, and a link to another landscape doesn't lose it" {
  tab = open_game(address: "/?level=breeze&landscape=1")
  draw(tab, [(144, 434)])
  tab.visit("/")
  expect instruments(tab)[1..] == ["126 m", "15 of 16"]
  tab.visit("/?level=breeze&landscape=2")
  expect instruments(tab)[1..] == ["150 m", "16 of 16"]
  tab.visit("/?level=breeze&landscape=1")
  expect instruments(tab)[1..] == ["126 m", "15 of 16"]
}

test "stars show once the mail has arrived, and outlast a reload and a worse round" {
  tab = open_game(has_motion: true)
  sketch(tab, true_column)
  launch(tab)
  wait(1s)
  expect lit_stars(tab) == 0
  tab.click("Skip to the end")
  expect lit_stars(tab) == 3

  tab.reload()
  expect tab.texts(css("#verdict")) == ["It reached the goal with 24 m of height to spare."]
  tab.click("Play another")
  tab.click("Give up")
  tab.click("Show the air")
  expect lit_stars(tab) == 3
}

type WayOut = button(Text) | link | reload | second_tab

test "a win's stars are hidden in flight, and kept however the player moves on" {
  set_time_limit(2m)

  way = each(WayOut.button("Fickle wind"), :button("New landscape"), :link, :reload, :second_tab)
  tab = open_game(has_motion: true)
  sketch(tab, true_column)
  launch(tab)
  if way == :second_tab { _ = open_game() }
  expect tab.is_visible("The mail is on its way") and lit_stars(tab) == 0

  match way {
    :button(label) => {
      tab.click(label)
      tab.click("Leave it")
    }
    :link => tab.visit("/?level=breeze&landscape=1")
    :reload => tab.reload()
    :second_tab => tab.click("Skip to the end")
  }

  expect tab.count(css("nav [aria-label='First lift'] .earned")) == 3 and lit_stars(tab) == 3
}

test "saved text that makes no sense gives a fresh round" {
  tab = open_saved(`{"journals":[{"number":0,"moves":7}]}`)
  expect instruments(tab) == ["−2.4 m/s", "150 m", "10 of 10"]
}

test "two tabs each keep their own round" {
  first = open_game()
  second = open_game(address: "/?level=breeze&landscape=1")
  draw(first, [(504, 554)])
  draw(second, [(144, 234)])
  first.reload()
  second.reload()
  expect instruments(first)[1..] == ["126 m", "9 of 10"]
  expect instruments(second)[1..] == ["102 m", "15 of 16"]
}

test "a second tab on the same round doesn't wipe out what the first has done" {
  first = open_game()
  second = open_game()
  cross_the_column(first)
  sketch(first, true_column)
  second.press("]")
  first.reload()
  for tab in [first, second] {
    expect instruments(tab)[2] == "7 of 10" and tab.is_visible("Leans 60° east")
    expect tab.texts(css("#shift")) == ["1 s"]
  }
}

test "two tabs that play one round at random always show the same" {
  set_time_limit(2m)

  var rng = random.new(each(1, 2, 3))
  tabs = [open_game(), open_game()]
  figures = css("#legs, #shift, #launches, #fit, .sketched span, .findings li")
  for _ in 0..45 {
    tab = tabs[rng.below(2)]
    match rng.below(12) {
      0 => tab.reload()
      1 => if tab.is_visible("Launch the mail") and tab.is_enabled("Launch the mail") {
        launch(tab)
        tab.press("s")
      }
      2..=7 => tab.press(["f", "s", "[", "]", "ctrl+z"][rng.below(5)])
      else => draw(tab, List.filled_by(2, _ => (rng.between(300, 1900), rng.between(200, 1100))))
    }

    expect tabs[0].texts(figures) == tabs[1].texts(figures)
  }
}

test "a tab that slept through a save takes up the saved round, and doesn't overwrite it" {
  tab = open_game()
  plant(tab, `{"journals":[{"moves":["give_up"]}]}`)
  draw(tab, [(504, 554)])
  expect tab.is_visible("No mail today")
  tab.reload()
  expect tab.is_visible("No mail today")
}

test "a save on another landscape doesn't disturb this one, whether or not it's heard" {
  tab = open_game()
  plant(tab, `{"journals":[{},{"number":2,"shift":1}]}`, is_heard: each(true, false))
  sketch(tab, true_column)
  expect tab.is_enabled("Undo")
  tab.reload()
  expect tab.is_visible("Leans 60° east")
}

test "a round that can't be saved goes on, and is saved once there's room" {
  tab = open_game()
  tab.set_storage_full(true)
  cross_the_column(tab)
  expect instruments(tab)[2] == "7 of 10"

  tab.set_storage_full(false)
  tab.press("]")
  tab.reload()
  expect instruments(tab)[2] == "7 of 10"
}

test "another tab's save doesn't take back moves that couldn't be saved" {
  tab = open_game()
  tab.set_storage_full(true)
  cross_the_column(tab)
  tab.set_storage_full(false)
  _ = open_game(address: "/?level=breeze&landscape=1")
  tab.press("]")
  expect instruments(tab)[2] == "7 of 10" and tab.texts(css("#shift")) == ["1 s"]
}

test "being dealt a landscape that has a saved round resumes that round" {
  tab = open_game()
  rounds = List.filled_by(last_number, i => Journal { level: :breeze, number: i + 1, shift: 5 })
  plant(tab, saved_text(rounds), is_heard: true)
  tab.click("Fair breeze")
  expect instruments(tab)[2] == "16 of 16" and tab.texts(css("#shift")) == ["5 s"]
}

test "a reload keeps the corners of a drawn leg" {
  tab = open_game()
  draw(tab, [(504, 764), (504, 554), (294, 564)])
  tab.reload()
  expect instruments(tab)[1..] == ["102 m", "9 of 10"]
}

test "a reload doesn't reopen a round whose air has been shown" {
  tab = open_game()
  tab.click("Give up")
  tab.click("Show the air")
  tab.reload()
  expect tab.is_visible("No mail today") and not tab.is_visible("Launch the mail")
}

test "the last six rounds are kept, and a seventh drops the one that was changed longest ago" {
  set_time_limit(2m)

  tab = open_game()
  for (number, shift) in [(1, 8), (2, 2), (3, 3), (4, 4), (5, 5), (6, 6), (1, 1), (7, 7)] {
    tab.visit("/?level=first&landscape={number}")
    slide_to(tab, shift)
  }

  for (number, shift) in [
    (3, "3 s"), (4, "4 s"), (5, "5 s"), (6, "6 s"), (1, "1 s"), (7, "7 s"), (2, "0 s"),
  ] {
    tab.visit("/?level=first&landscape={number}")
    expect tab.texts(css("#shift")) == [shift]
  }
}

fn open_first_lift(tab: BrowserTab, number: Int) { tab.visit("/?level=first&landscape={number}") }

fn fly_on_first_lift(tab: BrowserTab, number: Int) {
  open_first_lift(tab, number)
  draw(tab, [(1200, 100)])
}

// Of First lift 1 to 7, the ones that have no leg flown.
fn unflown(tab: BrowserTab) -> List<Int> {
  [1, 2, 3, 4, 5, 6, 7].filter(number => {
    open_first_lift(tab, number)
    legs = instruments(tab)[2]
    expect legs is "9 of 10" | "10 of 10"
    legs == "10 of 10"
  })
}

// A leg on each of First lift 1 to 6, as an earlier release saved them, and then `more`.
fn six_rounds_saved_before(more: Str) -> Text {
  rounds = List.filled_by(
    6,
    i => json.fill(
      `{"level":"first","number":?,"moves":[{"leg":[{"x":120000,"y":10000}]}],"columns":[],"shift":0}`,
      i + 1,
    ),
  )

  "\{\"journals\":[{rounds.join(",")}{more}]}"
}

test "opening, reading back and reloading an old round don't keep it in place of a newer one" {
  set_time_limit(2m)

  tab = open_game()
  if each(false, true) {
    plant(tab, six_rounds_saved_before(""))
  } else {
    for number in 1..=6 { fly_on_first_lift(tab, number) }
  }

  open_first_lift(tab, 1)
  mark_bar(tab, 5)
  expect has_mark(tab)
  tab.reload()
  tab.visit("/")
  expect tab.address() == "/?level=first&landscape=1" and instruments(tab)[2] == "9 of 10"
  fly_on_first_lift(tab, 7)
  expect unflown(tab) == [1]
}

test "moving the slider in an old round keeps it, even if it's then moved back" {
  set_time_limit(2m)

  shifts: List<Int> = each([4], [4, 0])
  tab = open_game()
  for number in 1..=6 { fly_on_first_lift(tab, number) }
  open_first_lift(tab, 1)
  for shift in shifts { slide_to(tab, shift) }
  fly_on_first_lift(tab, 7)
  expect unflown(tab) == [2]
  open_first_lift(tab, 1)
  expect tab.texts(css("#shift")) == ["{shifts[shifts.size - 1]} s"]
}

test "a landscape that an earlier release only had open is returned to, but takes no round's place" {
  set_time_limit(2m)

  blank = `,{"level":"first","number":9,"moves":[],"columns":[],"shift":0}`
  tab = open_saved(six_rounds_saved_before(blank))
  expect tab.address() == "/?level=first&landscape=9"
  fly_on_first_lift(tab, 7)
  expect unflown(tab) == [1]
}

test "a tab goes on showing a round that has been dropped, and whichever tab acts first wins" {
  set_time_limit(2m)

  (actor, legs) = each((0, "7 of 10"), (1, "10 of 10"))
  tabs = [open_game(), open_game()]
  cross_the_column(tabs[0])
  for number in 2..=7 {
    open_first_lift(tabs[1], number)
    slide_to(tabs[1], 1)
  }

  open_first_lift(tabs[1], 1)
  expect tabs.map(tab => instruments(tab)[2]) == ["7 of 10", "10 of 10"]
  tabs[actor].press("]")
  expect tabs.all(tab => instruments(tab)[2] == legs)
}

test "looking through landscapes doesn't push out a round that's half done" {
  tab = open_game()
  cross_the_column(tab)
  tab.visit("/?level=breeze&landscape=1")
  for _ in 0..6 { tab.click("New landscape") }
  showing = tab.address()
  tab.visit("/")
  expect tab.address() == showing
  tab.visit("/?level=first&landscape=1")
  expect instruments(tab)[2] == "7 of 10"
}

test "a saved sketch with too many columns is cut down, so that it can be launched" {
  column = `{"foot":{"x":89600,"y":90900},"top":{"x":123500,"y":88500}}`
  tab = open_saved("\{\"journals\":[\{\"columns\":[{column},{column}]}]}")
  launch(tab)
  expect tab.is_visible("Mail delivered")
}

// Four rounds as the first release saved them, with true sketches on all but the first level.
// Players have such text in their browsers, so it isn't to be brought up to date.
const saved_rounds: Str = embed "saved_rounds.json"

test "a round that the first release saved is still over, with the scout where it was" {
  tab = open_saved(saved_rounds, address: "/?level=first&landscape=9999")
  expect tab.is_visible("No mail today") and instruments(tab)[1..] == ["165 m", "8 of 10"]
  expect tab.texts(css(".findings li"))
    == ["Column 1 leans 59° north. You didn't sketch it.", "The gauge was 4 s late. You undid 4 s."]
}

test "a round that the first release saved can still be won, on each of the later levels" {
  (level, readings, spare) = each(
    ("breeze", "+5.5 m/s, 163 m, 14 of 16", 30),
    ("cross_country", "+5.2 m/s, 154 m, 20 of 22", 26),
    ("fickle", "+5.6 m/s, 175 m, 18 of 20", 31),
  )

  tab = open_saved(saved_rounds, address: "/?level={level}&landscape=9999")
  expect instruments(tab).join(", ") == readings and tab.texts(css("#fit")) == ["100%"]
  launch(tab)
  expect tab.texts(css("#verdict")) == ["It reached the goal with {spare} m of height to spare."]
  expect lit_stars(tab) == 3
}

test "two tabs that win at the same time each keep their stars, on their own levels" {
  set_time_limit(2m)

  second = open_saved(saved_rounds, address: "/?level=breeze&landscape=9999")
  first = open_game(address: "/?level=first&landscape=1", has_motion: true)
  second.set_reduced_motion(false)
  sketch(first, [(906, 909), (1285, 885)])
  launch(first)
  launch(second)
  wait(15s)
  for tab in [first, second] {
    tab.reload()
    lit = Level.all.map(level => tab.count(css("nav [aria-label='{level.title}'] .earned")))
    expect lit == [2, 3, 0, 0]
  }
}
