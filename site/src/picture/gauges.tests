import ../body/network { Site }

test "the tags of four probes that are side by side are in view, and don't hide each other" {
  (body, pixel) = (World(1), each(F32(9), 3, 0.3))
  for junction in body.network.junctions.chunks(9).map(chunk => chunk[0]) {
    nearest = body.network.vessels_of([:capillary, :artery, :vein]).sorted_by(k => {
      (body.network.vessels[k].course.place_at(0.5) - junction.at).length().to_int_clamped()
    })

    probes = nearest[..4].map(vessel => {
      Probe(vessel, Site { vessel, point: body.network.vessels[vessel].course.index_at(0.5) }, body)
    })

    placed = tags(body, probes, pixel)
    for k, tag in placed {
      expect tag.at.x.abs() < 1500 and tag.at.y.abs() < 1015
      expect placed[..k].all(other => (other.at - tag.at).length() > 19 * pixel)
    }
  }
}

test "an arrow points the way that the blood ran, in a vessel that runs either way" {
  body = World(1)
  sign = each(1.0, -1.0)
  vessel = body.network.vessels_of([:capillary]).first_where(k => body.flow.rates[k] * sign > 20.0)
    else panic("some run each way")
  shaft = arrow(body, Probe(1, Site { vessel, point: 2 }, body), 1)[0]
  points = body.network.vessels[vessel].course.points
  expect F64((shaft.to - shaft.from).dot(points[3] - points[1])) * sign > 0.0
}
