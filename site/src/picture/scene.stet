// Draws the world from the bottom layer to the top.
import browser
import gpu
import graphics { Frame }
import shading { Camera2d, srgb }
import ../world { World }
import ./vessels { Piece }

const backdrop = srgb(0x1c1220)

// What the GPU holds of the world. It can be made again at any time.
pub type Scene { pieces: gpu.Buffer<Piece> }

pub fn Scene.new(world: World) -> Scene {
  Scene { pieces: gpu.Buffer.of(vessels.pieces(world.network)) }
}

pub fn Scene.draw(self, canvas: HTMLCanvasElement, camera: Camera2d) {
  frame = Frame(canvas)
  blur = camera.size.y / F32(frame.height)
  frame.render_to_screen(backdrop, (edit pass) => {
    pass.camera = camera
    vessels.draw_walls(edit pass, @pieces, blur)
    vessels.draw_plasma(edit pass, @pieces, blur)
  })
}
