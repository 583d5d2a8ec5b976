// The page: it moves the world and draws it on each frame.
import browser
import gpu
import graphics
import shading { Camera2d, vec2 }
import ./body/anatomy { extent }
import ./picture/scene { Scene }
import ./world { World }

var screen: HTMLCanvasElement? = none
var has_gpu: Bool? = none

// A browser may take its GPU away, as after a long sleep, and then have none for a while.
task find_gpu {
  loop {
    @has_gpu = await gpu.start()
    if @has_gpu == true {
      await gpu.lost()
      @has_gpu = none
    }

    await sleep(2s)
  }
}

task play {
  run while @has_gpu == true and @screen is some(canvas)

  var body = World(1)
  var scene = Scene(body)
  loop {
    _ = await Window.next_frame()
    body.tick()
    scene.update(body, F32(world.tick_seconds))
    graphics.resize_to_display(canvas)
    pixels = vec2(F32(canvas.width), F32(canvas.height))
    size = pixels * max(extent.x / pixels.x, extent.y / pixels.y)
    scene.draw(canvas, Camera2d { top_left: size * -0.5, size })
  }
}

view Page() {
  <main>
    <canvas role="img" aria-label="A lacework of capillaries" on.mount={@screen = element}></canvas>
    if @has_gpu == false { <p>"This page needs WebGPU."</p> }
  </main>
}
