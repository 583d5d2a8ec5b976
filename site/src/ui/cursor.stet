// The marks that show what the tool in hand is about to do.
import shading { srgb, white }
import ../picture/marks { Mark, ring }
import ./tools
import ./viewport

pub fn preview() -> List<Mark> {
  place = tools.hovered_place() else return []
  pixel = viewport.micrometers(1)
  match tools.tool {
    :work => [ring(place, tools.brush_radius(), pixel, srgb(0xffb020))]
    :rest => [ring(place, tools.brush_radius(), pixel, white)]
    :look => []
  }
}
