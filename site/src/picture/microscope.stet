// A close view that rides along with one red cell.
import shading { Camera2d, Vec2, mix, vec2 }
import ../body/anatomy { Kind }
import ../click/paint
import ../rules/lane { Cell, Oxygen }
import ../shape/channel
import ../world { World }
import ./cells
import ./vessels { Look }

// `at` is where the cell is drawn.
pub data Sighting { id: Size, vessel: Size, kind: Kind, oxygen: Oxygen, at: Vec2 }

// `field` is the width of the view, in micrometers.
pub type Microscope { pub readonly subject: Sighting, center: Vec2, field: F32 = closest_field }

const closest_field: F32 = 70

// It starts on a cell that's about to go from an artery into the lace.
pub fn Microscope.new(world: World) -> Microscope {
  vessel = world.network.vessels_of([:capillary]).first_where(k => {
    is_central = world.network.vessels[k].course.start().length() < 600
    is_central
      and world.flow.rates[k].abs() > 30.0
      and world.blood.lanes[k].cells.first()?.oxygen == 4
  }) else panic("no capillary has fresh blood")

  subject = sighting(world, vessel, world.blood.lanes[vessel].cells[0])
  Microscope { subject, center: subject.at }
}

// Turns to the nearest cell that shows in a vessel within reach. Returns false if there's none.
pub fn Microscope.aim(edit self, world: World, place: Vec2, reach: F32) -> Bool {
  claim if result { world.network.has(@subject.vessel) }

  var candidates = List<Sighting>()
  for index in world.network.in_body {
    invariant every seen in candidates { world.network.has(seen.vessel) }

    vessel = world.network.vessels[index]
    spread = channel.spread(vessel, world.calibers[index].width)
    if vessel.course.nearest(place).1 < spread + reach {
      candidates.append(sightings(world, index, world.blood.lanes[index].cells))
    }
  }

  candidates.sort_with((one, other) => (one.at - place).length() < (other.at - place).length())
  @subject = candidates.first_where(seen => not is_hidden(world, seen)) else return false
  true
}

// A layer's cells are drawn over all of its blood, and under the next layer.
fn is_hidden(world: World, seen: Sighting) -> Bool {
  top = paint.drawn(world.network, world.calibers, seen.at).top else return false
  top.coat > paint.coat(seen.kind, :blood)
}

// The view trails a little behind the cell, and draws back when it's going fast.
pub fn Microscope.track(edit self, world: World, seconds: F32) {
  @subject = find(world, @subject.id, @subject.vessel)

  // A cell can't be seen in a bypass that's been taken out, so the nearest other takes its place.
  if world.network.vessels[@subject.vessel].is_out {
    _ = @aim(world, @subject.at, anatomy.extent.length())
  }

  speed = world.flow.rates[@subject.vessel].abs() / world.network.vessels[@subject.vessel].abreast()
  @field = mix(@field, min(closest_field + F32(speed) * 0.2, 220), 1 - (seconds * -2).exp())
  lag = (@center - @subject.at) * (seconds * -8).exp()
  @center = @subject.at + lag.normalize_or_zero() * min(lag.length(), @field * 0.2)
}

pub fn Microscope.camera(self) -> Camera2d {
  Camera2d { top_left: @center - @field / 2, size: vec2(@field, @field) }
}

// The search begins in the vessel where the cell was last seen.
fn find(world: World, id: Size, last_seen: Size) -> Sighting {
  lanes = world.blood.lanes
  for step in 0..lanes.size {
    vessel = (last_seen + step) % lanes.size
    for cell in lanes[vessel].cells {
      if cell.id == id { return sighting(world, vessel, cell) }
    }
  }

  panic("a red cell has gone missing")
}

fn sighting(world: World, index: Size, cell: Cell) -> Sighting {
  sightings(world, index, [cell])[0]
}

// This places some of a vessel's cells, by the same steps as the GPU does.
fn sightings(world: World, index: Size, chosen: [Cell]) -> List<Sighting> {
  claim every seen in result { seen.vessel == index }

  vessel = world.network.vessels[index]
  file = world.blood.lanes[index]
  look = Look.of(vessel, world.calibers[index], file)
  var pieces = vessels.pieces(world.network, vessel, 0)
  for edit piece in pieces { piece.follow(look, 0) }
  chosen.map(cell => {
    at = cells.quad(cells.bead_of(cell, file, vessel.course, 0), pieces, 0).center
    Sighting { id: cell.id, vessel: index, kind: vessel.kind, oxygen: cell.oxygen, at }
  })
}
