// The flight log as a chart: bars for the gauge, and a line for the height. The height is never
// late, so the right shift is the one that puts the warm bars under its rises.
import browser
import ../rules/air { Air, cloud_base }
import ../rules/evidence { Shift, predicted_climb, reading_for }
import ../rules/flight { Fix }
import ../rules/logbook { Log, Second }
import ../rules/round { Trail }
import ./colors { color_of, mark_color }
import ./pen { Pen, disc, ink, line, write }
import ./spot { Spot }

// The scales lie over the canvas's sides, and leave room for a mark on the first or last second.
pub const scale_width = 56.0
const side_margin = scale_width + 6.0
const end_margin = 9.0

// The bars' scale, in centimeters a tick.
const climb_range = 600

// A short log is spread over this many ticks, so that its bars aren't absurdly wide.
const fewest_ticks = 120

const faint = "rgb(163 182 204 / 0.18)"
const muted = "#a3b6cc"

pub data Chart { log: Log, shift: Shift, sketch: Air, mark: Second? }

// Where ticks, heights and climbs fall on the canvas.
type Axes { size: Spot, ticks: Int }

fn Axes.new(size: Spot, trails: [Trail]) -> Axes {
  Axes { size, ticks: max(trails.sum(trail => trail.fixes.size), fewest_ticks) }
}

fn Axes.tick_width(self) -> F64 { (@size.x - 2.0 * side_margin) / F64(@ticks) }

fn Axes.x_of(self, tick: Int) -> F64 { side_margin + F64(tick) * @tick_width() }

// The middle of a second's bar.
fn Axes.x_of_second(self, trails: [Trail], second: Second) -> F64 {
  start = trails[..second.flight].sum(trail => trail.fixes.size)
  @x_of(start + second.tick) - @tick_width() / 2.0
}

fn Axes.y_of_height(self, height: Int) -> F64 {
  @size.y - end_margin - (@size.y - 2.0 * end_margin) * F64(height) / F64(cloud_base)
}

fn Axes.y_of_climb(self, climb: Int) -> F64 {
  @y_of_height(cloud_base / 2 + climb * cloud_base / (2 * climb_range))
}

// The width that gives each tick two pixels. A log that needs more room than it has is scrolled.
pub fn narrowest_chart(trails: [Trail]) -> Int {
  2 * (trails.sum(trail => trail.fixes.size) + side_margin.to_int_clamped())
}

// How far a second's bar is from the canvas's left edge.
pub fn bar_position(size: Spot, log: Log, second: Second) -> F64 {
  Axes(size, log.trails).x_of_second(log.trails, second)
}

// The second whose bar is nearest to a position.
pub fn second_at(size: Spot, log: Log, x: F64) -> Second? {
  log.seconds().min_by(second => (bar_position(size, log, second) - x).abs())
}

pub fn draw_chart(pen: Pen, size: Spot, chart: Chart) {
  axes = Axes(size, chart.log.trails)
  draw_grid(pen, axes)
  if chart.log.trails.all(trail => trail.fixes.size == 1) {
    write(pen, Spot { x: size.x / 2.0, y: size.y * 0.3 }, "Fly a leg to start the log.", muted)
  }

  var start = 0
  for trail in chart.log.trails {
    draw_bars(pen, axes, start, trail, chart.shift)
    draw_heights(pen, axes, start, trail.fixes)
    if not chart.sketch.columns.is_empty() { draw_prediction(pen, axes, start, trail.fixes, chart) }

    start += trail.fixes.size
  }

  if chart.mark is some(second) { draw_mark(pen, axes, chart.log, second) }
}

// A line through the second's bar, and a dot on the height at its end.
fn draw_mark(pen: Pen, axes: Axes, log: Log, second: Second) {
  x = axes.x_of_second(log.trails, second)
  ends = [Spot { x, y: 2.0 }, Spot { x, y: axes.size.y - 2.0 }]
  line(pen, ends, ink, 3.5)
  line(pen, ends, mark_color, 2.0)
  dot = Spot { x: x + axes.tick_width() / 2.0, y: axes.y_of_height(log.fix_at(second).height) }
  disc(pen, dot, 5.5, ink)
  disc(pen, dot, 4.0, mark_color)
}

// The lines that the scales' figures stand beside.
fn draw_grid(pen: Pen, axes: Axes) {
  (left, right) = (axes.x_of(0), axes.x_of(axes.ticks))
  for step in 0..=2 {
    y = axes.y_of_height(step * cloud_base / 2)
    line(pen, [Spot { x: left, y }, Spot { x: right, y }], faint, 1.0)
  }
}

// A tick's bar spans the stretch of the height line that the tick flew.
fn draw_bars(pen: Pen, axes: Axes, start: Int, trail: Trail, shift: Shift) {
  level = axes.y_of_climb(0)
  width = axes.tick_width() - (if axes.tick_width() > 4.0 { 1.0 } else { 0.0 })
  for tick in 1..trail.fixes.size {
    reading = reading_for(trail, tick, shift) else break
    pen.global_alpha = if reading < 0 { 0.5 } else { 1.0 }
    pen.fill_style = color_of(reading).css()
    pen.fill_rect(axes.x_of(start + tick - 1), level, width, axes.y_of_climb(reading) - level)
  }

  pen.global_alpha = 1
}

fn draw_heights(pen: Pen, axes: Axes, start: Int, fixes: [Fix]) {
  spots = List.filled_by(fixes.size, tick => Spot {
    x: axes.x_of(start + tick),
    y: axes.y_of_height(fixes[tick].height),
  })

  line(pen, spots, ink, 5.0)
  line(pen, spots, "#fff", 2.5)
}

// Where the bars would end if the sketch were right.
fn draw_prediction(pen: Pen, axes: Axes, start: Int, fixes: [Fix], chart: Chart) {
  spots = List.filled_by(fixes.size - 1, before => Spot {
    x: axes.x_of(start + before) + axes.tick_width() / 2.0,
    y: axes.y_of_climb(predicted_climb(fixes, before + 1, chart.sketch, chart.log.glider)),
  })

  line(pen, spots, ink, 4.0)
  line(pen, spots, "#b79bff", 2.5)
}
