// One experiment: a body, the microscope and the probes that are trained on it, and its picture.
import browser
import graphics
import shading { white }
import ../click/click { Tolerance }
import ../measure/probes { Probes }
import ../measure/reading { Reading }
import ../picture/gauges
import ../picture/marks { ring }
import ../picture/microscope { Microscope }
import ../picture/scene { Scene }
import ../world { World, tick_seconds }
import ./cursor
import ./tools { Order }
import ./viewport

// A slow machine gets slow motion, and not ever longer frames.
const most_ticks_per_frame = 4.25

// `unspent` is the time that hasn't been turned into ticks. It starts between two ticks, so that a
// little jitter in the frames doesn't give some two and others none.
pub type Bench {
  pub readonly body: World,
  pub readonly lens: Microscope,
  pub readonly probes: Probes = Probes(),
  picture: Scene? = none,
  unspent: F64 = tick_seconds / 4.0,
}
  // An experiment keeps its ledger, and neither an order nor a drawing touches the blood.
  claim every method { @body.blood.follows(old @body.blood) }
  claim every method except [run] { @body.blood.is_untouched(old @body.blood) }
  // Only an order changes a pinch, and only the Pinch tool's or a bypass's removal.
  claim every method except [obey] { @body.has_same_pinches(old @body) }
  // No probe is ever on a bypass that's been taken out.
  claim every one in @probes.on { @body.network.has(one.site.vessel) }

pub fn Bench.new(seed: Int) -> Bench {
  body = World(seed)
  lens = Microscope(body)
  Bench { body, lens }
}

// Returns what to tell the student, if the order won't do.
pub fn Bench.obey(edit self, order: Order, tolerance: Tolerance) -> Str? {
  claim order is :pinch(_) | :remove_bypass(_) or @body.has_same_pinches(old @body)
  claim if order is :work(stroke) | :rest(stroke) { @body.is_same_outside(stroke, old @body) }

  // Taking a bypass out costs no other vessel its probe.
  claim if order is :remove_bypass(_) {
    identical(@probes.on, (old @probes.on).filter(one => @body.network.has(one.site.vessel)))
  }

  // Measuring changes nothing, not even when the next tick comes.
  claim if order is :measure(_) | :remove_probe(_) {
    identical(@body, old @body) and identical(@unspent, old @unspent)
  }

  match order {
    :work(stroke) => {
      @body.work(stroke)
      if @body.tissue.is_crossed_by(stroke) { @probes.note(:work) }
    }
    :rest(stroke) => {
      @body.rest(stroke)
      if @body.tissue.is_crossed_by(stroke) { @probes.note(:rest) }
    }
    :pinch(place) => if click.pinch(edit @body, place, tolerance) is some(deed) {
      @probes.note(deed)
    }
    :bypass(trail) => {
      @body.add_bypass(trail) catch refusal { return refusal.message }
      @probes.note(:bypass)
    }
    :remove_bypass(place) => {
      click.remove_bypass(edit @body, place, tolerance) catch refusal { return refusal.message }
      @probes.drop_removed(@body.network)
      @probes.note(:removal)
    }
    :measure(place) => @probes.toggle(@body, place, tolerance) catch refusal {
      return refusal.message
    }
    :remove_probe(number) => @probes.remove(number)
    :follow(place) => if not @lens.aim(@body, place, tolerance.reach) {
      return "There's no red cell there to follow."
    }
  }

  none
}

// Returns the readings that the probes gave.
pub fn Bench.run(edit self, seconds: F64, has_cramps: Bool) -> List<Reading> {
  claim before World.tick(world) { world.has_cramps == has_cramps }
  claim @body.has_cramps == has_cramps

  // The probes watch every tick, once.
  claim Probes.watch.calls.size == World.tick.calls.size

  @body.allow_cramps(has_cramps)
  @unspent = min(@unspent + seconds, most_ticks_per_frame * tick_seconds)
  var readings = List<Reading>()
  while @unspent >= tick_seconds {
    @body.tick()
    readings.append(@probes.watch(@body))
    @unspent -= tick_seconds
  }

  readings
}

// The body isn't kept on the GPU, so only its picture is lost with one.
pub fn Bench.forget_picture(edit self) { @picture = none }

pub fn Bench.draw(edit self, screen: HTMLCanvasElement, eyepiece: HTMLCanvasElement, seconds: F64) {
  if @picture is none { @picture = Scene(@body) }
  edit ready = @picture else return
  @lens.track(@body, F32(seconds))
  ready.update(@body, F32(seconds))

  graphics.resize_to_display(screen)
  viewport.resize(F64(screen.client_width), F64(screen.client_height), screen.height)
  pen = viewport.micrometers(1.5)
  followed = ring(@lens.subject.at, max(6, pen * 6), pen, white)
  probed = gauges.marks_of(@body, @probes.on, viewport.micrometers(1))
  ready.draw(
    @body,
    screen,
    viewport.camera(),
    cursor.preview(@body) + [followed],
    under_clips: probed,
  )

  graphics.resize_to_display(eyepiece)
  ready.draw(@body, eyepiece, @lens.camera(), [ring(@lens.subject.at, 6, 0.45, white)])
}
