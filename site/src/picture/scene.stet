// Draws the world from the bottom layer to the top.
import browser
import gpu
import graphics { Frame }
import shading { Camera2d, srgb }
import ../world { World }
import ./flesh { Flesh }
import ./layer { Layer }
import ./marks { Mark }
import ./organs { Sac }
import ./sparks

const backdrop = srgb(0x1c1220)

// What the GPU holds of the world. It can be made again at any time.
pub type Scene { flesh: Flesh, sacs: gpu.Buffer<Sac>, lace: Layer, trunks: Layer, bypasses: Layer }

pub fn Scene.new(world: World) -> Scene {
  Scene {
    flesh: Flesh(world),
    sacs: gpu.Buffer.of(organs.air_sacs()),
    lace: Layer(world.network, [:capillary, :lung]),
    trunks: Layer(world.network, [:artery, :vein, :lung_vein, :heart]),
    bypasses: Layer(world.network, [:bypass]),
  }
}

pub fn Scene.update(edit self, world: World, seconds: F32) {
  if not @bypasses.has_just(world.network.vessels_of([:bypass])) {
    @bypasses = Layer(world.network, [:bypass])
  }

  // Colors move this share of the way to their latest values, except in a part that's new.
  ease = 1 - (seconds * -3).exp()
  @flesh.update(world, ease)
  @lace.update(world, ease)
  @trunks.update(world, ease)
  @bypasses.update(world, ease)
}

pub fn Scene.draw(
  self,
  world: World,
  canvas: HTMLCanvasElement,
  camera: Camera2d,
  overlay: [Mark],
  under_clips: [Mark] = [],
) {
  frame = Frame(canvas)
  blur = camera.size.y / F32(frame.height)
  frame.render_to_screen(backdrop, (edit pass) => {
    pass.camera = camera
    @flesh.draw(edit pass, world.seconds(), blur)
    organs.draw_lungs(edit pass, @sacs, F32(0.5 + 0.5 * (world.seconds() * 1.4).sin()), blur)

    // Both layers' walls go under both layers' blood, so that capillaries open into the trunks.
    // A click goes by the same order, which is paint.coat's.
    @lace.draw_walls(edit pass, blur)
    @trunks.draw_walls(edit pass, blur)
    @lace.draw_blood(edit pass, blur)
    @trunks.draw_blood(edit pass, blur)
    @bypasses.draw_walls(edit pass, blur)
    @bypasses.draw_blood(edit pass, blur)
    sparks.draw(edit pass, world, blur)
    organs.draw_heart(edit pass, F32(world.squeeze()), blur)
    clips = world.pinches().flat_map(site => marks.clip(world.network, site, blur))
    marks.draw(edit pass, under_clips + clips + overlay, blur)
  })
}
