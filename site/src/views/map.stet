// The canvas that shows the land.
import browser
import ../picture/aircraft { aircraft_on }
import ../picture/camera { Camera, Spot }
import ../picture/ground { paint_ground }
import ../picture/pen { fresh_pen, size_of }
import ../picture/scene { Scene, draw_scene }
import ../rules/grip { grip_at }
import ../rules/point { Point }
import ../state/game
import ../state/guesses
import ../state/hand
import ../state/plan
import ../state/playback
import ../state/truth
import ../state/viewpoint

// How many pixels from a sketched column a press can take hold of it.
const reach_in_pixels = 20.0

live scene = Scene {
  briefing: game.briefing,
  trails: game.trails,
  shift: guesses.shift,
  sketch: hand.sketch,
  has_handles: hand.tool == :sketch,
  has_hints: game.moves.is_empty() and hand.tool == :fly,
  route: plan.expected_flight?.fixes else [],
  truth: truth.air,
  aircraft: aircraft_on(game.glider, game.current_trail.fixes, playback.share_of_tick),
  scout_place: game.round.scout().place,
  intended_leg: hand.intended_leg,
}

pub view LandMap() {
  var size = Spot {}
  var ground: HTMLCanvasElement? = none

  // Only the pointer that began a gesture may go on with it.
  var holder: Int? = none
  live camera = Camera(@size, viewpoint.pose)
  live reach = @camera.length_of(reach_in_pixels)
  live is_over_column = hand.tool == :sketch
    and hand.pointer is some(place)
    and grip_at(hand.sketch.columns, place, @reach) is not none

  fn place_under(event: PointerEvent) -> Point { @camera.place_at(Spot { x: event.x, y: event.y }) }

  fn press(event: PointerEvent) {
    if event.button != 0 or hand.is_holding { return }
    @holder = event.id
    hand.press(place_under(event), @reach)
  }

  fn move(event: PointerEvent) {
    if hand.is_holding and @holder != event.id { return }
    if hand.is_swinging { viewpoint.swing(event.dx, event.dy) }
    hand.move_to(place_under(event))
  }

  task prepare_ground {
    restart on game.briefing

    @ground = paint_ground(game.briefing)
  }

  task paint {
    restart on @scene, @camera, @ground

    await next_draw()
    pen = fresh_pen(document.element("canvas#map"), @size) else return
    draw_scene(pen, @camera, @ground else return, @scene)
  }

  <canvas
    id="map"
    class.grabbable={@is_over_column or hand.tool == :look}
    role="img"
    aria-label="Map"
    on.mount={ResizeObserver(_ => @size = size_of(element)).observe(element)}
    on.pointerdown={press(event)}
    on.pointermove={move(event)}
    on.pointerup={if @holder == event.id { hand.release() }}
    on.pointercancel={if @holder == event.id { hand.cancel() }}
    on.pointerleave={hand.leave()}
  ></canvas>
}
