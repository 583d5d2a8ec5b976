// A layer is some of the vessels, with the cells in them, as the GPU holds them.
import gpu
import graphics { RenderPass }
import ../body/anatomy { Kind }
import ../body/network { Network }
import ../world { World }
import ./cells { Bead }
import ./vessels { Piece }

pub type Layer { members: List<Size>, pieces: gpu.Buffer<Piece>, beads: gpu.Buffer<Bead> }

pub fn Layer.new(body: Network, kinds: [Kind]) -> Layer {
  members = body.vessels_of(kinds)
  Layer {
    members,
    pieces: gpu.Buffer.of(members.flat_map(index => vessels.pieces(body, index))),
    beads: gpu.Buffer.of(List<Bead>()),
  }
}

pub fn Layer.update(edit self, world: World) {
  var beads = List<Bead>(), first_piece = 0
  for index in @members {
    file = world.blood.lanes[index]
    line = world.network.vessels[index].course
    for cell in file.cells { beads.push(Bead.of(cell, file, line, first_piece)) }
    first_piece += line.piece_count()
  }

  @beads = gpu.Buffer.of(beads)
}

pub fn Layer.draw_walls(self, edit pass: RenderPass, blur: F32) {
  vessels.draw_walls(edit pass, @pieces, blur)
}

pub fn Layer.draw_blood(self, edit pass: RenderPass, blur: F32) {
  vessels.draw_plasma(edit pass, @pieces, blur)
  cells.draw(edit pass, @beads, @pieces, blur)
}
