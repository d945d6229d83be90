// The marked second in words, and the buttons that move the mark.
import icons { Icon }
import ../rules/air { meters_high }
import ../rules/evidence { Readout }
import ../state/readback
import ./words { climb_text, second_text }

pub view MarkBar() {
  <div class="mark-bar">
    <p id="mark" role="status">
      if readback.readout is some(readout) {
        <Figures readout={readout}/>
      } else if readback.can_mark {
        <span class="muted">"Click the chart to mark a second."</span>
      }
    </p>
    <button
      class="icon small"
      aria-label="Previous second"
      title="Previous second"
      disabled={not readback.can_mark}
      on.click={readback.step(:earlier)}
    >
      <Icon name={icons.chevron_left}/>
    </button>
    <button
      class="icon small"
      aria-label="Next second"
      title="Next second"
      disabled={not readback.can_mark}
      on.click={readback.step(:later)}
    >
      <Icon name={icons.chevron_right}/>
    </button>
    <button
      class="ghost icon small"
      aria-label="Clear the mark"
      title="Clear the mark"
      disabled={readback.mark is none}
      on.click={
        readback.clear_mark()
        Window.focus("chart")
      }
    >
      <Icon name={icons.x}/>
    </button>
  </div>
}

view Figures(readout: Readout) {
  <b>"{second_text(readback.log, readout.second)}:"</b>
  " "
  <span>"{meters_high(readout.height)} m high."</span>
  " "
  <span>
    if readout.reading is some(reading) {
      "Reading {climb_text(reading)} m/s."
    } else {
      "No reading."
    }
  </span>
  if readout.prediction is some(climb) {
    " "
    <span class="predicted">"Sketch predicts {climb_text(climb)} m/s."</span>
  }
}
