// One experiment: a body, the microscope that's trained on it, and its picture.
import browser
import graphics
import shading { white }
import widgets/toasts
import ../picture/marks { ring }
import ../picture/microscope { Microscope }
import ../picture/scene { Scene }
import ../world { World, tick_seconds }
import ./cursor
import ./tools { Order }
import ./viewport

// A slow machine gets slow motion, and not ever longer frames.
const most_ticks_per_frame = 4.25

// `unspent` is the time that hasn't been turned into ticks. It starts between two ticks, so that a
// little jitter in the frames doesn't give some two and others none.
pub type Bench {
  pub readonly body: World,
  pub readonly lens: Microscope,
  picture: Scene? = none,
  unspent: F64 = tick_seconds / 4.0,
}
  // An experiment keeps its ledger, and neither an order nor a drawing touches the blood.
  claim every method { @body.blood.follows(old @body.blood) }
  claim every method except [run] { @body.blood.is_untouched(old @body.blood) }
  // Only an order changes a pinch, and only the Pinch tool's.
  claim every method except [obey] { @body.has_same_pinches(old @body) }

pub fn Bench.new(seed: Int) -> Bench {
  body = World(seed)
  lens = Microscope(body)
  Bench { body, lens }
}

pub fn Bench.obey(edit self, order: Order) {
  claim order is :pinch(_) or @body.has_same_pinches(old @body)
  claim if order is :work(stroke) | :rest(stroke) { @body.is_same_outside(stroke, old @body) }

  match order {
    :work(stroke) => @body.work(stroke)
    :rest(stroke) => @body.rest(stroke)
    :pinch(place) => @body.toggle_pinch(place, tools.reach())
    :bypass(trail) => @body.add_bypass(trail) catch refusal { toasts.show(refusal.message) }
    :follow(place) => if not @lens.aim(@body, place, tools.reach()) {
      toasts.show("There's no red cell there to follow.")
    }
  }
}

pub fn Bench.run(edit self, seconds: F64, has_cramps: Bool) {
  claim before World.tick(world) { world.has_cramps == has_cramps }
  claim @body.has_cramps == has_cramps

  @body.allow_cramps(has_cramps)
  @unspent = min(@unspent + seconds, most_ticks_per_frame * tick_seconds)
  while @unspent >= tick_seconds {
    @body.tick()
    @unspent -= tick_seconds
  }
}

// The body isn't kept on the GPU, so only its picture is lost with one.
pub fn Bench.forget_picture(edit self) { @picture = none }

pub fn Bench.draw(edit self, screen: HTMLCanvasElement, eyepiece: HTMLCanvasElement, seconds: F64) {
  if @picture is none { @picture = Scene(@body) }
  edit ready = @picture else return
  @lens.track(@body, F32(seconds))
  ready.update(@body, F32(seconds))

  graphics.resize_to_display(screen)
  viewport.resize(F64(screen.client_width), F64(screen.client_height))
  pen = viewport.micrometers(1.5)
  followed = ring(@lens.subject.at, max(6, pen * 6), pen, white)
  ready.draw(@body, screen, viewport.camera(), cursor.preview(@body) + [followed])

  graphics.resize_to_display(eyepiece)
  ready.draw(@body, eyepiece, @lens.camera(), [ring(@lens.subject.at, 6, 0.45, white)])
}
