// Which part of the body the main picture shows.
import shading { Camera2d, Vec2, vec2 }
import extra/gestures { Motion }
import extra/zoomable/buttons { Buttons }
import extra/zoomable/zoom { Extent, Zoom, point_at }
import ../body/anatomy { extent }

const most_scale = 32.0

var shown = Zoom.new()

// The picture's size, in the page's pixels.
var width = 1.0
var height = 1.0

// Its height in the screen's own pixels, which may be finer.
var rows = 1

// Pixels to a micrometer when the whole body is in view.
live fit = min(@width / F64(extent.x), @height / F64(extent.y))
live across = Extent(@width, F64(extent.x) * @fit)
live down = Extent(@height, F64(extent.y) * @fit)

pub fn resize(new_width: F64, new_height: F64, new_rows: Int) {
  (@width, @height, @rows) = (max(new_width, 1.0), max(new_height, 1.0), max(new_rows, 1))
}

pub fn follow(motion: Motion) { @shown.follow(motion, @across, @down, most_scale) }

pub fn middle() -> (F64, F64) { (@width / 2.0, @height / 2.0) }

pub fn nearest_pixel(x: F64, y: F64) -> (F64, F64) { (x.clamp(0.0, @width), y.clamp(0.0, @height)) }

// The place in the body that's drawn at this pixel.
pub fn place_at(x: F64, y: F64) -> Vec2 {
  share = vec2(
    F32(point_at(x, @shown.x, @shown.scale, @across)),
    F32(point_at(y, @shown.y, @shown.scale, @down)),
  )
  (share - 0.5) * extent
}

// The pixel at which a place in the body is drawn.
pub fn pixel_at(place: Vec2) -> Vec2 { (place - place_at(0.0, 0.0)) / micrometers(1) }

// The length in the body that this many pixels cover.
pub fn micrometers(pixels: F32) -> F32 { pixels / F32(@fit * @shown.scale) }

// The length in the body that one of the screen's own pixels covers.
pub fn blur() -> F32 { micrometers(F32(@height) / F32(@rows)) }

pub fn camera() -> Camera2d {
  top_left = place_at(0.0, 0.0)
  Camera2d { top_left, size: place_at(@width, @height) - top_left }
}

pub fn press_key(event: KeyEvent) {
  if gestures.key(event, @width, @height) is some(motion) { follow(motion) }
}

pub view ZoomButtons() {
  <Buttons
    can_zoom_in={@shown.scale < most_scale}
    can_zoom_out={@shown.scale > 1.0}
    on.zoom={follow(Motion { x: @width / 2.0, y: @height / 2.0, scale: value })}
  />
}
