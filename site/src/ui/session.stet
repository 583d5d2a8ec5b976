// Runs the experiment on each frame, and publishes what the panel shows of it.
import browser
import gpu
import widgets/toasts
import ../life/tally { Tally }
import ../measure/record { Record }
import ../picture/gauges { Tag }
import ../picture/microscope { Sighting }
import ./bench { Bench }
import ./toolbar
import ./tools
import ./viewport

// Figures that changed on every frame couldn't be read.
const milliseconds_per_reading = 250.0

pub var figures: Tally? = none
pub var followed: Sighting? = none
pub var record = Record()
pub var tags: List<Tag> = []
var cells_to_come_back = 0
pub var has_gpu: Bool? = none
var screen: HTMLCanvasElement? = none
var eyepiece: HTMLCanvasElement? = none

// A hidden tab gets no frames, so a GPU could go and come back between two of them.
var was_gpu_lost = false

var body_has_work = false

// Orders wait for a frame, or for as long as the GPU is away, and they'd be lost too.
pub fn has_work_to_lose() -> Bool {
  @body_has_work or not @record.readings.is_empty() or tools.has_waiting_work()
}

pub view Screen(...canvas) {<canvas on.mount={@screen = element} ...></canvas>}
pub view Eyepiece(...canvas) {<canvas on.mount={@eyepiece = element} ...></canvas>}

// The probes' numbers, which lie over the picture.
pub view Tags() {
  <div class="tags" aria-hidden="true">
    for tag in @tags {
      at = viewport.pixel_at(tag.at)
      <b class="tag" style.left="{at.x}px" style.top="{at.y}px">"{tag.number}"</b>
    }
  </div>
}

// This tells a class when it can measure again. It changes too often to be read aloud each time.
pub view StillToCome() {
  if @cells_to_come_back > 0 {
    <p class="to-come">
      "Red cells still to come back from removed bypasses: {@cells_to_come_back.with_commas()}"
    </p>
  }
}

// A browser may take its GPU away, as after a long sleep, and then have none for a while.
task find_gpu {
  loop {
    @has_gpu = await gpu.start()
    if @has_gpu == true {
      await gpu.lost()
      (@has_gpu, @was_gpu_lost) = (none, true)
    }

    await sleep(2s)
  }
}

task play {
  run while @screen is some(screen) and @eyepiece is some(eyepiece)
  restart on toolbar.seed

  tools.start_over()
  (@body_has_work, @record, @tags, @cells_to_come_back) = (false, Record(), [], 0)
  var experiment = Bench(toolbar.seed), last_frame = await Window.next_frame()
  loop {
    now = await Window.next_frame()
    milliseconds = now - replace(edit last_frame, now)
    if replace(edit @was_gpu_lost, false) { experiment.forget_picture() }
    if @has_gpu != true { continue }

    for order in tools.take_orders() {
      refusal = experiment.obey(order, tools.tolerance())
      if refusal is some(message) { toasts.show(message) }
    }

    @body_has_work = experiment.body.has_student_work() or not experiment.probes.on.is_empty()
    seconds = milliseconds / 1000.0
    readings = if toolbar.is_paused { [] } else { experiment.run(seconds, toolbar.has_cramps) }
    experiment.draw(screen, eyepiece, seconds)
    for taken in readings { @record.add(taken) }
    @cells_to_come_back = tally.cells_to_come_back(experiment.body.network, experiment.body.blood)
    @followed = experiment.lens.subject
    @tags = gauges.tags(experiment.body, experiment.probes.on, viewport.micrometers(1))
    if @figures is none or now % milliseconds_per_reading < milliseconds {
      @figures = Tally.of(experiment.body.blood)
    }
  }
}
