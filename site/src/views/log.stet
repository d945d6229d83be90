// The flight log, and the slider that takes the lag out of it.
import browser
import widgets/tabs
import ../picture/chart { Chart, bar_position, draw_chart, narrowest_chart, scale_width, second_at }
import ../picture/pen { fresh_pen, size_of }
import ../picture/spot { Spot }
import ../rules/flight { longest_lag }
import ../rules/logbook { scout_log }
import ../state/game
import ../state/guesses
import ../state/hand
import ../state/playback
import ../state/readback
import ./mark { MarkBar }
import ./words { second_text }

// The chart scrolls before the mark comes within this many pixels of its window's edge.
const elbow_room = scale_width + 40.0

live chart = Chart {
  log: readback.log,
  shift: guesses.shift,
  sketch: hand.sketch,
  mark: readback.mark,
}

fn press_key(event: KeyEvent) {
  if event.ctrl or event.alt or event.meta { return }

  match event.key {
    "ArrowLeft" => readback.step(:earlier)
    "ArrowRight" => readback.step(:later)
    else => return
  }

  event.prevent_default()
}

pub view FlightLog() {
  var size = Spot {}
  var window_width = 0.0
  live seconds = readback.log.seconds()
  live least_width = narrowest_chart(readback.log.trails)

  task follow_the_glider {
    restart on @least_width

    await next_draw()
    Window.scroll("chart-window", @least_width, 0)
  }

  task follow_the_mark {
    restart on readback.mark, @size, @window_width

    await next_draw()
    x = bar_position(@size, readback.log, readback.mark else return)
    left = document.element("div#chart-window").scroll_left
    wanted = max(min(left, x - elbow_room), x + elbow_room - @window_width)
    Window.scroll("chart-window", wanted.round().to_int_clamped(), 0)
  }

  task paint {
    restart on @chart, @size

    await next_draw()
    pen = fresh_pen(document.element("canvas#chart"), @size) else return
    draw_chart(pen, @size, @chart)
  }

  <section class="log" aria-label="Flight logs">
    <header>
      <LogChoice/>
      <div class="keys">
        <span class="key height">"Height, on time"</span>
        <span class="key gauge">"Gauge, late"</span>
        <span class="key sketch">"What your sketch predicts"</span>
      </div>
    </header>
    <tabs.Panel id="logs">
      <div
        id="chart-window"
        style.--scale-width="{scale_width}px"
        on.mount={ResizeObserver(_ => @window_width = F64(element.client_width)).observe(element)}
      >
        <div class="scale heights" aria-hidden="true">
          <span>"200 m"</span><span>"100 m"</span><span>"0 m"</span>
        </div>
        <canvas
          id="chart"
          role="slider"
          tabindex="0"
          aria-label="A chart of the height and the gauge at each second. Left and Right step through them."
          aria-valuemax={@seconds.size}
          aria-valuenow={@seconds.count(second => readback.mark is some(mark) and second <= mark)}
          aria-valuetext={
            readback.mark.map(second => second_text(readback.log, second)) else "No mark"
          }
          style.min-width="{@least_width}px"
          on.mount={ResizeObserver(_ => @size = size_of(element)).observe(element)}
          on.click={readback.go_to(second_at(@size, readback.log, event.x))}
          on.keydown={press_key(event)}
        ></canvas>
        <div class="scale climbs" aria-hidden="true">
          <span>"+6 m/s"</span><span>"0"</span><span>"−6 m/s"</span>
        </div>
      </div>
      <MarkBar/>
    </tabs.Panel>
  </section>
}

view LogChoice() {
  live numbers: List<Size> = List.filled_by(game.logs.size, number => number)

  <tabs.Tabs
    id="logs"
    aria-label="Log"
    items={@numbers}
    selected={readback.chosen}
    disabled={@numbers.filter(number => playback.is_playing and number != readback.chosen)}
    on.select={readback.choose(value)}
  >
    view label(number) {
      if number == scout_log { "Scout" } else { "Launch {number}" }
    }
  </tabs.Tabs>
}

pub view LagSlider() {
  <section class="stack">
    <div class="heading">
      <h2>"Undo the lag"</h2>
      <output id="shift">"{guesses.shift} s"</output>
    </div>
    <input
      type="range"
      aria-label="Seconds of lag to undo"
      min="0"
      max={longest_lag}
      value={guesses.shift}
      on.input={guesses.set_shift(value)}
    />
    <p class="hint">
      if game.round.told_lag() is some(lag) {
        "This gauge is {lag} seconds late. Slide to {lag}, and each color moves back to where it was felt."
      } else {
        "This gauge's lag is a secret. Slide until the log's warm bars sit under the rises in height."
      }
    </p>
  </section>
}
