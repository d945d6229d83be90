// Links and saved rounds hold only a level, a number and some moves. These tests fix what those
// mean, on every landscape that there is.
//
// If one fails, then links that people have shared, and rounds that they have saved, have changed
// their meaning. So don't just paste in the new figure. Undo the change, or put it in a new level.
import random { Rng }
import ./air { Column }
import ./field { Field }
import ./flight { Fix }
import ./landscape { Landscape, deal, last_number }
import ./level { Level }
import ./point { Point, at_meters, map_depth, map_width, meter, on_map }
import ./round { Round }

// Each level's name in a link, and the fingerprints of its landscapes and of play on them.
const fingerprints = [
  ("first", 1_948_411_284, 653_424_168),
  ("breeze", 1_731_680_920, 1_395_335_503),
  ("cross_country", 81_868_472, 1_516_273_730),
  ("fickle", 1_121_647_806, 1_727_167_557),
]

// It's made from bare numbers, so that renaming a field doesn't change it.
data Fingerprint { value: Int = 1 }

fn Fingerprint.add(edit self, numbers: [Int]) {
  for number in numbers { @value = (@value * 48_271 + number).floor_mod(2_147_483_647) }
}

fn Fingerprint.add_places(edit self, places: [Point]) {
  for place in places { @add([place.x, place.y]) }
}

fn Fingerprint.add_fixes(edit self, fixes: [Fix]) {
  for fix in fixes { @add([fix.place.x, fix.place.y, fix.height, fix.gauge]) }
}

fn Fingerprint.add_landscape(edit self, landscape: Landscape) {
  briefing = landscape.briefing
  @add([landscape.lag, landscape.air.radius, briefing.wind.east, briefing.wind.south])
  @add_places([briefing.course.start, briefing.course.goal])
  for column in landscape.air.columns { @add_places([column.foot, column.top]) }
  for field in briefing.bare_fields { @add([field.across, field.down]) }
}

// The scout flies up and down the columns until its legs run out. The mail then goes on sketches
// that are 60 m off, 30 m off and true, for as long as the round lasts.
fn Fingerprint.add_play(edit self, landscape: Landscape) {
  columns = landscape.air.columns
  var round = Round(landscape)
  for leg in 0..30 {
    column = columns[leg / 3 % columns.size]
    _ = round.fly_leg([column.foot, column.top, at_meters(0, 0)][leg % 3..])
    @add([round.legs_left])
  }

  for trail in round.scout_trails() { @add_fixes(trail.fixes) }
  for error in [60 * meter, 30 * meter, 0] {
    _ = round.launch(columns.map(column => column.moved(0, error)))
    @add_fixes(round.mail_trails().last()?.fixes else [])
    @add([round.launch_count(), if round.outcome == :delivered { 1 } else { 0 }])
  }
}

// Every landscape is dealt, and every tenth is played.
fn fingerprints_of(level: Level) -> (Int, Int) {
  var land = Fingerprint {}, play = Fingerprint {}
  for number in 1..=last_number {
    landscape = deal(level, number)
    land.add_landscape(landscape)
    if number % 10 == 1 { play.add_play(landscape) }
  }

  (land.value, play.value)
}

test "every level has its fingerprints" {
  expect fingerprints.map(row => Level.from_name(row.0)) == Level.all.map(level => some(level))
  expect last_number == 9999
}

// This also shows that dealing comes to an end, and never panics.
test "every number deals the landscape that it always has, and the same moves fly the same way" {
  set_time_limit(5m)

  (name, land, play) = fingerprints[each(0..fingerprints.size)]
  level = Level.from_name(name) else panic("a level has been renamed")
  expect fingerprints_of(level) == (land, play)
}

fn place_near(edit rng: Rng, center: Point, reach: Int) -> Point {
  center.moved(rng.below(2 * reach + 1) - reach, rng.below(2 * reach + 1) - reach)
}

// Scribbled legs, and sketches that overlap, lean too far to climb or lie on the map's edge.
fn fingerprint_of_wild_play() -> Int {
  var rng = random.new(1), play = Fingerprint {}
  for number in 1..=500 {
    landscape = deal(Level.all[number % 4], number)
    var round = Round(landscape)
    for _ in 0..6 {
      from = round.scout().place
      _ = round.fly_leg(List.filled_by(4, _ => place_near(edit rng, from, 300 * meter)))
    }

    for trail in round.scout_trails() { play.add_fixes(trail.fixes) }
    for reach in [300 * meter, 600 * meter, 1200 * meter] {
      sketch = landscape.air.columns.map(column => Column {
        foot: place_near(edit rng, column.foot, reach),
        top: place_near(edit rng, column.top, reach),
      })

      play.add_places(landscape.briefing.course.route(round.imagine(sketch)))
    }
  }

  play.value
}

test "wild legs and wild sketches fly as they always have" {
  expect fingerprint_of_wild_play() == 1_846_042_472
}
