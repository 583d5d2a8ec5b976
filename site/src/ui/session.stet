// Runs the world: on each frame it moves it on, and draws it.
import browser
import gpu
import graphics
import widgets/toasts
import ../life/tally { Tally }
import ../picture/scene { Scene }
import ../world { World, tick_seconds }
import ./cursor
import ./tools { Order }
import ./viewport

// A slow machine gets slow motion, and not ever longer frames.
const most_ticks_per_frame = 4.25

// Figures that changed on every frame couldn't be read.
const milliseconds_per_tally = 250.0

pub var figures: Tally? = none
pub var has_gpu: Bool? = none
var screen: HTMLCanvasElement? = none

pub view Screen(...canvas) {<canvas on.mount={@screen = element} ...></canvas>}

// A browser may take its GPU away, as after a long sleep, and then have none for a while.
task find_gpu {
  loop {
    @has_gpu = await gpu.start()
    if @has_gpu == true {
      await gpu.lost()
      @has_gpu = none
    }

    await sleep(2s)
  }
}

// The world isn't kept on the GPU, so it only has to wait while there's none.
task play {
  run while @screen is some(canvas)

  var body = World(1), scene: Scene? = none
  var last_frame = await Window.next_frame(), unspent = tick_seconds / 4.0
  loop {
    now = await Window.next_frame()
    seconds = (now - last_frame) / 1000.0
    is_tally_due = now % milliseconds_per_tally < now - last_frame
    last_frame = now
    if @has_gpu != true {
      scene = none
      continue
    }

    for order in tools.take_orders() { obey(edit body, order) }
    unspent = min(unspent + seconds, most_ticks_per_frame * tick_seconds)
    while unspent >= tick_seconds {
      body.tick()
      unspent -= tick_seconds
    }

    if is_tally_due or @figures is none { @figures = Tally.of(body.blood) }
    if scene is none { scene = Scene(body) }
    if edit scene is some(ready) { draw(edit ready, body, canvas, seconds) }
  }
}

fn obey(edit body: World, order: Order) {
  match order {
    :work(stroke) => body.work(stroke)
    :rest(stroke) => body.rest(stroke)
    :pinch(place) => body.toggle_pinch(place, tools.reach())
    :bypass(trail) => body.add_bypass(trail) catch refusal { toasts.show(refusal.message) }
  }
}

fn draw(edit scene: Scene, body: World, canvas: HTMLCanvasElement, seconds: F64) {
  graphics.resize_to_display(canvas)
  viewport.resize(F64(canvas.client_width), F64(canvas.client_height))
  scene.update(body, F32(seconds))
  scene.draw(body, canvas, viewport.camera(), cursor.preview(body))
}
