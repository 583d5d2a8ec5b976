// The tools, and what the pointer and the keys do with each. The world belongs to the session's
// task, so this leaves orders for that to carry out.
import shading { Vec2 }
import extra/gestures
import ../click/click { Tolerance }
import ../life/tissue { Stroke }
import ./viewport

pub table Tool | label: Str | hint: Str {
  work         | "Work"     | "Brush tissue to make it work hard, and watch its vessels widen."
  rest         | "Rest"     | "Brush working tissue to let it rest."
  pinch        | "Pinch"    | "Click a vessel to pinch it shut, and again to let go. Try a branch of the artery."
  bypass       | "Bypass"   | "Draw from one vessel to another, such as round a pinch. Click a bypass to take it out."
  look         | "Look"     | "Click a red cell to follow it in the microscope. Scroll to zoom, and drag to move."
  measure      | "Measure"  | "Click a vessel to put a probe on it, and again to take it off."
}

pub type Order =
  | work(Stroke)
  | rest(Stroke)
  | pinch(Vec2)
  | bypass(List<Vec2>)
  | remove_bypass(Vec2)
  | follow(Vec2)
  | measure(Vec2)
  | remove_probe(Int)

pub var tool = Tool.work

// The pixel that the pointer is over.
var hover: (F64, F64)? = none

// Whether the keys have moved the pointer since the mouse did, so that it needs a crosshair.
pub var is_steered = false

// The places that the pointer has been since it was pressed. It's empty unless a tool is in use.
pub var trail: List<Vec2> = []
var pointers = gestures.Pointers()
var orders: List<Order> = []

pub fn pick(chosen: Tool) { (@tool, @trail) = (chosen, []) }

pub fn take_orders() -> List<Order> { replace(edit @orders, []) }

pub fn remove_probe(number: Int) { @orders.push(:remove_probe(number)) }

// Whether a use of a tool that could add to a student's work has yet to be carried out.
pub fn has_waiting_work() -> Bool {
  @orders.any(order => order is :work(_) | :pinch(_) | :bypass(_) | :remove_bypass(_) | :measure(_))
}

// Drops whatever was meant for a body that has gone.
pub fn start_over() { (@orders, @trail) = ([], []) }

pub fn hovered_place() -> Vec2? {
  (x, y) = try @hover
  viewport.place_at(x, y)
}

// The brush keeps its size on the screen, until it's no larger than a patch.
pub fn brush_radius() -> F32 { max(viewport.micrometers(44), 24) }

// How near a click has to come, at the zoom that the picture has just now.
pub fn tolerance() -> Tolerance {
  Tolerance { reach: viewport.micrometers(14), blur: viewport.blur() }
}

// A second finger, or any other button, moves the picture whichever tool is in hand.
pub fn press(event: PointerEvent) {
  @pointers.press(event)
  (@hover, @is_steered, @trail) = ((event.x, event.y), false, [])
  if event.button != 0 or @pointers.count() > 1 { return }

  // A finger may be the first of two, so it leaves no mark until it moves or lifts.
  place = viewport.place_at(event.x, event.y)
  if event.touch { @trail.push(place) } else { stroke_to(place) }
}

pub fn move(event: PointerEvent) {
  (@hover, @is_steered) = ((event.x, event.y), false)
  motion = @pointers.move(event) else return
  if @trail.is_empty() or @tool is :pinch | :look | :measure {
    viewport.follow(motion)
  } else {
    stroke_to(viewport.place_at(event.x, event.y))
  }
}

pub fn lift(event: PointerEvent) { finish(@pointers.lift(event)) }

fn finish(is_tap: Bool) {
  places = replace(edit @trail, [])
  start = places.first() else return
  match @tool {
    :pinch => if is_tap { @orders.push(:pinch(start)) }
    :look => if is_tap { @orders.push(:follow(start)) }
    :measure => if is_tap { @orders.push(:measure(start)) }
    :bypass if is_tap and places.all(place => place == start) => @orders.push(:remove_bypass(start))
    :bypass => @orders.push(:bypass(places))
    :work | :rest => if is_tap { brush(start, start) }
  }
}

pub fn cancel(event: PointerEvent) {
  @pointers.cancel(event)
  @trail = []
}

pub fn leave() { @hover = none }

// This is less than a tool's reach, so that the keys can get to every vessel.
const pixels_per_step = 12.0

// Returns false for a key that isn't the tools' own.
pub fn press_key(event: KeyEvent) -> Bool {
  if event.ctrl or event.alt or event.meta { return false }
  match event.key {
    "ArrowLeft" if event.shift => steer(-1.0, 0.0)
    "ArrowRight" if event.shift => steer(1.0, 0.0)
    "ArrowUp" if event.shift => steer(0.0, -1.0)
    "ArrowDown" if event.shift => steer(0.0, 1.0)
    "Enter" => if not event.repeat { use_at_crosshair() }
    "Escape" if not @trail.is_empty() => @trail = []
    else => return false
  }

  event.prevent_default()
  true
}

fn steer(right: F64, down: F64) {
  (x, y) = @hover else viewport.middle()
  @hover = viewport.nearest_pixel(x + right * pixels_per_step, y + down * pixels_per_step)
  @is_steered = true
  if not @trail.is_empty() and hovered_place() is some(place) { stroke_to(place) }
}

// One press is a tap, except that a bypass takes one to begin it and another to end it. Those
// two are a tap if the crosshair hasn't moved.
fn use_at_crosshair() {
  is_begun = not @trail.is_empty()
  steer(0.0, 0.0)
  if not is_begun and hovered_place() is some(place) { @trail = [place] }
  if is_begun or @tool != :bypass { finish(true) }
}

fn stroke_to(place: Vec2) {
  brush(@trail.last() else place, place)
  @trail.push(place)
}

fn brush(from: Vec2, to: Vec2) {
  stroke = Stroke { from, to, radius: brush_radius() }
  match @tool {
    :work => @orders.push(:work(stroke))
    :rest => @orders.push(:rest(stroke))
    :pinch | :bypass | :look | :measure => {}
  }
}
