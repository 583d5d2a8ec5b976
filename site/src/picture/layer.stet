// A layer is some of the vessels, with the cells in them, as the GPU holds them.
import gpu
import graphics { RenderPass }
import ../body/anatomy { Kind }
import ../body/network { Network }
import ../shape/channel
import ../world { World }
import ./cells { Bead }
import ./vessels { Look, Piece }

pub type Layer {
  members: List<Size>,
  pieces: gpu.Buffer<Piece>,
  beads: gpu.Buffer<Bead>,
  is_new: Bool = true,
}

pub fn Layer.new(body: Network, kinds: [Kind]) -> Layer {
  members = body.vessels_of(kinds).sorted_by(k => channel.girth(body.vessels[k]))
  var pieces = List<Piece>()
  for k, index in members {
    pieces.append(vessels.pieces(body, body.vessels[index], u32(k)))
  }

  Layer { members, pieces: gpu.Buffer.of(pieces), beads: gpu.Buffer.of(List<Bead>()) }
}

pub fn Layer.has_just(self, indexes: [Size]) -> Bool { @members.sorted() == indexes }

pub fn Layer.update(edit self, world: World, ease: F32) {
  looks = gpu.Buffer.of(
    @members.map(k => Look.of(world.network.vessels[k], world.calibers[k], world.blood.lanes[k]))
  )
  share = if replace(edit @is_new, false) { 1 } else { ease }
  @pieces.each((_, edit piece) => piece.follow(looks.items()[piece.look], share))
  @beads = gpu.Buffer.of(@thread_beads(world))
}

fn Layer.thread_beads(self, world: World) -> List<Bead> {
  var beads = List<Bead>(), first_piece = 0
  for index in @members {
    line = world.network.vessels[index].course
    file = world.blood.lanes[index]
    for cell in file.cells { beads.push(cells.bead_of(cell, file, line, first_piece)) }
    first_piece += line.piece_count()
  }

  beads
}

pub fn Layer.draw_walls(self, edit pass: RenderPass, blur: F32) {
  vessels.draw_calls(edit pass, @pieces)
  vessels.draw_walls(edit pass, @pieces, blur)
}

pub fn Layer.draw_blood(self, edit pass: RenderPass, blur: F32) {
  vessels.draw_plasma(edit pass, @pieces, blur)
  cells.draw(edit pass, @beads, @pieces, blur)
}
