import ../body/network { Network, Vessel }
import ../life/caliber { Caliber }
import ../life/filling
import ./vessels { Look }

// A straight capillary along the x axis, which flares at both ends into a wider vessel.
fn flared_capillary() -> Network {
  line = Course.through([vec2(0, 0), vec2(60, 0)])
  heart = Vessel { kind: :heart, course: line.reversed(), inlet: 1, outlet: 0, radius: 38 }
  thin = Vessel {
    kind: :capillary,
    course: line,
    inlet: 0,
    outlet: 1,
    radius: network.capillary_radius,
  }

  Network.of([heart, thin], 2)
}

test "no cell seems to pass another in a capillary, since each is drawn at its place in the file" {
  body = flared_capillary()
  capillary = body.vessels[1]
  file = filling.empty_lane(capillary)

  // The second is as wide as hunger can make it.
  look = Look.of(capillary, Caliber { width: each(1.0, 1.36) }, file)
  var pieces = vessels.pieces(body, capillary, 0)
  for edit piece in pieces { piece.follow(look, 0) }
  for id in 0..64 {
    for at in -2000..=62_000 by 500 {
      bead = bead_of(Cell { id, at, oxygen: id % 5 }, file, capillary.course, 0)
      expect (quad(bead, pieces, 0).center.x - F32(at.clamp(0, 60_000)) / 1000).abs() < 0.1
      expect (bead & 7) == id % 5
    }
  }
}
