// The marks that show what the tool in hand is about to do.
import shading { srgb, white }
import ../picture/marks { Mark, ring }
import ../world { World }
import ./tools
import ./viewport

pub fn preview(body: World) -> List<Mark> {
  place = tools.hovered_place() else return []
  pen = viewport.micrometers(1.5)
  match tools.tool {
    :work => [ring(place, tools.brush_radius(), pen, srgb(0xffb020))]
    :rest => [ring(place, tools.brush_radius(), pen, white)]
    :pinch => {
      site = body.pinch_site(place, tools.reach()) else return []
      radius = body.network.vessels[site.vessel].radius + 5 * pen
      [ring(body.network.place_of(site), radius, pen, white)]
    }
    :look => []
  }
}
