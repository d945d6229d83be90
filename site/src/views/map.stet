// The canvas that shows the land.
import browser
import extra/zoomable/buttons
import ../picture/aircraft { aircraft_on }
import ../picture/corner { Corner, button_gap, button_margin, button_size }
import ../picture/ground { paint_ground }
import ../picture/landmarks { wind_corner }
import ../picture/pen { fresh_pen, size_of }
import ../picture/scene { Scene, draw_scene }
import ../state/cursor
import ../state/game
import ../state/guesses
import ../state/hand
import ../state/plan
import ../state/playback
import ../state/pointers
import ../state/readback
import ../state/truth
import ../state/viewpoint

live scene = Scene {
  size: viewpoint.size,
  briefing: game.briefing,
  wind_corner: wind_corner(viewpoint.size, game.briefing.course),
  logs: game.logs,
  chosen_log: readback.chosen,
  mark: readback.marked_fix,
  shift: guesses.shift,
  sketch: hand.sketch,
  has_handles: hand.tool == :sketch,
  touched_column: hand.touched_column,
  has_hints: game.moves.is_empty() and hand.tool == :fly,
  route: plan.expected_flight?.fixes else [],
  truth: truth.air,
  aircraft: aircraft_on(game.glider, game.current_trail.fixes, playback.share_of_tick),
  scout_place: game.round.scout().place,
  intended_leg: hand.intended_leg,
  crosshair: if hand.tool == :look { none } else { cursor.place },
}

pub view LandMap() {
  var ground: HTMLCanvasElement? = none

  task prepare_ground {
    restart on game.briefing

    @ground = paint_ground(game.briefing)
  }

  task paint {
    restart on @scene, @ground, viewpoint.camera

    await next_draw()
    pen = fresh_pen(document.element("canvas#map"), viewpoint.size) else return
    draw_scene(pen, viewpoint.camera, @ground else return, @scene)
  }

  <div
    class="window"
    class.stacked={Corner(viewpoint.size).is_column}
    style.--button-size="{button_size}px"
    style.--button-gap="{button_gap}px"
    style.--button-margin="{button_margin}px"
  >
    <canvas
      id="map"
      class.grabbable={hand.touched_column is not none or hand.tool == :look}
      role="application"
      tabindex="0"
      aria-label="Map. The arrow keys move a crosshair, Enter clicks, and Space holds and lets go."
      on.mount={ResizeObserver(_ => viewpoint.resize(size_of(element))).observe(element)}
      on.pointerdown={pointers.press(event)}
      on.pointermove={pointers.move(event)}
      on.pointerup={pointers.lift(event)}
      on.pointercancel={pointers.cancel(event)}
      on.pointerleave={hand.leave()}
      on.keydown={cursor.press_key(event)}
      on.blur={
        hand.cancel()
        cursor.hide()
      }
      on.wheel={pointers.wheel(event)}
      on.contextmenu={event.prevent_default()}
    ></canvas>
    <buttons.Buttons
      can_zoom_in={viewpoint.can_zoom_in}
      can_zoom_out={viewpoint.can_zoom_out}
      on.zoom={viewpoint.zoom_on(readback.marked_fix else game.current_fix, value)}
    />
  </div>
}
