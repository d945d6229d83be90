// The flight log, and the slider that takes the lag out of it.
import browser
import ../picture/camera { Spot }
import ../picture/chart { Chart, draw_chart, narrowest_chart }
import ../picture/pen { fresh_pen, size_of }
import ../rules/flight { longest_lag }
import ../state/game
import ../state/guesses
import ../state/hand

live chart = Chart {
  trails: game.trails,
  shift: guesses.shift,
  sketch: hand.sketch,
  glider: game.glider,
}

pub view FlightLog() {
  var size = Spot {}
  live least_width = narrowest_chart(game.trails)

  task follow_the_glider {
    restart on @least_width

    await next_draw()
    Window.scroll("chart-window", @least_width, 0)
  }

  task paint {
    restart on @chart, @size

    await next_draw()
    pen = fresh_pen(document.element("canvas#chart"), @size) else return
    draw_chart(pen, @size, @chart)
  }

  <section class="log">
    <header>
      <h2>
        if game.glider == :mail { "Mail glider's log" } else { "Scout's log" }
      </h2>
      <span class="key height">"Height, on time"</span>
      <span class="key gauge">"Gauge, late"</span>
      <span class="key sketch">"What your sketch predicts"</span>
    </header>
    <div id="chart-window">
      <canvas
        id="chart"
        role="img"
        aria-label="A chart of the height and the gauge at each second"
        style.min-width="{@least_width}px"
        on.mount={ResizeObserver(_ => @size = size_of(element)).observe(element)}
      ></canvas>
    </div>
  </section>
}

pub view LagSlider() {
  <section class="stack">
    <div class="heading">
      <h2>"Undo the lag"</h2>
      <output id="shift">"{guesses.shift} s"</output>
    </div>
    <input
      type="range"
      aria-label="Seconds of lag to undo"
      min="0"
      max={longest_lag}
      value={guesses.shift}
      on.input={guesses.set_shift(value)}
    />
    <p class="hint">
      if game.round.told_lag() is some(lag) {
        "This gauge is {lag} seconds late. Slide to {lag}, and each color moves back to where it was felt."
      } else {
        "This gauge's lag is a secret. Slide until the log's warm bars sit under the rises in height."
      }
    </p>
  </section>
}
