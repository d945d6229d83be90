// Everything that the map shows at one moment, and the order in which it's drawn.
import browser
import ../rules/landscape { Briefing }
import ./camera { Camera }
import ./ground { draw_ground }
import ./landmarks { draw_course, draw_wind }
import ./pen { Pen }

pub data Scene { briefing: Briefing }

pub fn draw_scene(pen: Pen, camera: Camera, ground: HTMLCanvasElement, scene: Scene) {
  draw_ground(pen, camera, ground)
  draw_course(pen, camera, scene.briefing.course)
  draw_wind(pen, camera, scene.briefing.wind)
}
