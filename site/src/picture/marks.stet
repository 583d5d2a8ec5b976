// Draws the plain rings and bars that lie over the body, such as the brush's outline.
import gpu
import graphics { RenderPass }
import shading { Quad, Rgb, Rgba, Vec2, saturate, srgb }
import ../body/course { distance_to_line }
import ../body/network { Network, Site }
import ../shape/clip { Clip, edge_pixels }

const clip_color = srgb(0x8ef03c)
const outline = srgb(0x20142c)

// It covers the places whose distance from the line is within `half_width` of `radius`. `edge` is
// 1.0 if it has a dark outline, and 0.0 if not.
pub data Mark { from: Vec2, to: Vec2, radius: F32, half_width: F32, color: Rgb, edge: F32 = 1 }

pub fn ring(center: Vec2, radius: F32, half_width: F32, color: Rgb) -> Mark {
  Mark { from: center, to: center, radius, half_width, color }
}

pub fn bar(from: Vec2, to: Vec2, half_width: F32, color: Rgb) -> Mark {
  Mark { from, to, radius: 0, half_width, color }
}

// Bars from each corner to the next. They're drawn twice, to cover the outlines at their joints.
pub fn joined(corners: [Vec2], half_width: F32, color: Rgb) -> List<Mark> {
  bars = List.filled_by(corners.size - 1, k => bar(corners[k], corners[k + 1], half_width, color))
  bars + bars.map(mark => Mark { ..mark, edge: 0 })
}

pub fn clip(body: Network, site: Site, blur: F32) -> List<Mark> {
  shape = Clip(body, site, blur)
  [
    ring(shape.ring.center, shape.ring.radius, shape.ring.half_width, clip_color),
    bar(shape.bar.from, shape.bar.to, shape.bar.half_width, clip_color),
  ]
}

// A dark outline makes it show on pale tissue too.
fn Mark.color_at(self, place: Vec2, blur: F32) -> Rgba {
  outside = ((distance_to_line(place, @from, @to) - @radius).abs() - @half_width) / blur
  @color.mix(outline, saturate(outside + 0.7) * @edge)
    .with_alpha(saturate(0.5 + edge_pixels * @edge - outside))
}

pub fn draw(edit pass: RenderPass, marks: [Mark], blur: F32) {
  pass.draw_quads(
    gpu.Buffer.of(marks),
    :alpha,
    mark => {
      reach = (mark.to - mark.from).length() / 2 + mark.radius + mark.half_width + 2 * blur
      Quad.square(mark.from.mix(mark.to, 0.5), reach)
    },
    (pixel, mark) => mark.color_at(pixel.position_2d(), blur),
  )
}
