// The canvas that shows the land.
import browser
import ../picture/camera { Camera, Pose, Spot }
import ../picture/ground { paint_ground }
import ../picture/pen { fresh_pen }
import ../picture/scene { Scene, draw_scene }
import ../state/game

live scene = Scene { briefing: game.briefing }

pub view LandMap() {
  var size = Spot {}
  var ground: HTMLCanvasElement? = none
  live camera = Camera(@size, Pose {})

  fn measure(canvas: HTMLCanvasElement) {
    box = canvas.get_bounding_client_rect()
    @size = Spot { x: box.width, y: box.height }
  }

  task prepare_ground {
    restart on game.briefing

    @ground = paint_ground(game.briefing)
  }

  task paint {
    restart on @scene, @camera, @ground

    await next_draw()
    pen = fresh_pen(document.element("canvas#map"), @size) else return
    draw_scene(pen, @camera, @ground else return, @scene)
  }

  <canvas
    id="map"
    role="img"
    aria-label="Map"
    on.mount={ResizeObserver(_ => measure(element)).observe(element)}
  ></canvas>
}
