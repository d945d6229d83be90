// The climb gauge, the altimeter and the count of legs.
import ../picture/colors { color_of }
import ../picture/spot { toward }
import ../rules/air { meters_high }
import ../state/game
import ./words { climb_text }

// The dial runs from this sink to this climb, in centimeters a tick.
const dial_range = 600
const degrees_each_way = 120.0
const band_step = 50
const figure_step = 200

pub view Instruments() {
  live fix = game.current_fix

  <section class="instruments" aria-label="Instruments">
    <Dial reading={@fix.gauge}/>
    <dl>
      <div><dt>"Gauge"</dt><dd id="gauge">{climb_text(@fix.gauge)}<small>" m/s"</small></dd></div>
      <div>
        <dt>"Height"</dt><dd id="height">"{meters_high(@fix.height)}"<small>" m"</small></dd>
      </div>
      <div>
        <dt>"Legs left"</dt>
        <dd id="legs">"{game.round.legs_left}"<small>" of {game.briefing.level.legs}"</small></dd>
      </div>
    </dl>
  </section>
}

view Dial(reading: Int) {
  <svg viewBox="-60 -60 120 120" aria-hidden="true">
    <circle class="face" r="58"/>
    for climb in -dial_range..=dial_range by band_step {
      color = color_of(climb)
      <line
        y1="-52"
        y2={if climb % figure_step == 0 { -41 } else { -46 }}
        transform="rotate({degrees(climb)})"
        stroke="rgb({color.red} {color.green} {color.blue})"
      />
    }
    for climb in -dial_range..=dial_range by figure_step {
      spot = toward((degrees(climb) - 90.0).to_radians()) * 31.0
      <text x={spot.x} y={spot.y}>"{climb.abs() / 100}"</text>
    }
    <text class="side" x="-19" y="39">"sink"</text>
    <text class="side" x="19" y="39">"climb"</text>
    <path class="needle" d="M-3 9 0-47 3 9z" style.rotate="{degrees(reading)}deg"/>
    <circle class="hub" r="5"/>
  </svg>
}

fn degrees(climb: Int) -> F64 { F64(climb) / F64(dial_range) * degrees_each_way }
