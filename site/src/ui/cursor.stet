// The marks that show what the tool in hand is about to do.
import shading { Vec2, srgb, vec2, white }
import ../body/bypass
import ../click/click
import ../picture/gauges
import ../picture/marks { Mark, bar, ring }
import ../world { World }
import ./tools
import ./viewport

pub fn preview(body: World) -> List<Mark> {
  place = tools.hovered_place() else return []
  pen = viewport.micrometers(1.5)
  outline(body, place, pen) + if tools.is_steered { crosshair(place, pen) } else { [] }
}

fn crosshair(place: Vec2, pen: F32) -> List<Mark> {
  arms: List<Vec2> = [vec2(5 * pen, 0), vec2(0, 5 * pen)]
  arms.map(arm => bar(place - arm, place + arm, pen, white))
}

fn outline(body: World, place: Vec2, pen: F32) -> List<Mark> {
  match tools.tool {
    :work => [ring(place, tools.brush_radius(), pen, srgb(0xffb020))]
    :rest => [ring(place, tools.brush_radius(), pen, white)]
    :pinch => {
      site = click.pinch_site(body, place, tools.tolerance()) else return []
      radius = body.network.vessels[site.vessel].radius + 5 * pen
      [ring(body.network.place_of(site), radius, pen, white)]
    }
    :bypass => sketch(body, tools.trail + [place], pen)
    :look => []
    :measure => {
      site = click.probe_site(body, place, tools.tolerance()) else return []
      gauges.outline(body, site.vessel, viewport.micrometers(1), white)
    }
  }
}

// The line so far, and a ring round each junction that it would be sewn to.
fn sketch(body: World, trail: [Vec2], pen: F32) -> List<Mark> {
  color = srgb(0x30e8d0)
  var lines = List.filled_by(trail.size - 1, k => bar(trail[k], trail[k + 1], pen * 1.5, color))
  for end in [trail[0], trail[trail.size - 1]] {
    junction = bypass.junction_near(body.network, body.pinches(), end) else continue
    lines.push(ring(body.network.junctions[junction].at, bypass.radius + 3 * pen, pen, color))
  }

  lines
}
