// Finds the pressure at every junction, such that as much blood leaves it as arrives.
//
// It works by the star-mesh transform. Taking out a junction, and linking each pair of its
// neighbors instead, changes no other pressure. So it takes them out one by one until only the
// heart's two ends are left, and then puts them back in the reverse order.

// The pressure is 1.0 where blood leaves the heart, and 0.0 where it returns.
pub const source = 0
pub const sink = 1

data Arm { neighbor: Size, link: Size }

// A junction at the time that it's taken out. `bridges` has the link for each pair of its arms.
data Star { junction: Size, arms: List<Arm>, bridges: List<Size> }

// The order of the work depends only on what's joined to what, so it's planned once.
pub type Solver { stars: List<Star>, vessel_links: List<Size?>, link_count: Size }

// For each junction, a map from its neighbors to the links that lead to them.
type Links { around: List<Map<Size, Size>>, count: Size = 0 }

fn Links.between(edit self, one: Size, other: Size) -> Size {
  if @around[one].get(other) is some(link) { return link }
  @around[one][other] = @count
  @around[other][one] = @count
  @count += 1
  @count - 1
}

fn Links.take_out(edit self, junction: Size) -> Star {
  arms = @around[junction].map((neighbor, link) => Arm { neighbor, link })
  var bridges = List<Size>()
  for k, arm in arms {
    _ = @around[arm.neighbor].swap_remove(junction)
    for earlier in arms[..k] { bridges.push(@between(arm.neighbor, earlier.neighbor)) }
  }

  Star { junction, arms, bridges }
}

// `vessels` has the two junctions that each one joins, or none for one that's been taken out.
pub fn Solver.new(junction_count: Size, vessels: [(Size, Size)?]) -> Solver {
  require junction_count >= 2
    and vessels.all(ends => ends is not some((one, other)) or one != other)

  var links = Links { around: List.filled(junction_count, Map<Size, Size>()) }
  vessel_links = vessels.map(ends => ends.map(((one, other)) => links.between(one, other)))

  // Taking out the junctions with few neighbors first keeps the number of new links small.
  var stars = List<Star>(), most_arms = 1
  var left = List.filled_by(junction_count - 2, k => k + 2)
  while not left.is_empty() {
    most_arms += 1
    left.retain(junction => {
      stays = links.around[junction].size > most_arms
      if not stays { stars.push(links.take_out(junction)) }
      stays
    })
  }

  Solver { stars, vessel_links, link_count: links.count }
}

// A vessel's flow is its conductance times the drop in pressure along it. A junction that's cut off
// from the heart gets a pressure of 0.0.
pub fn Solver.pressures(self, conductances: [F64]) -> List<F64> {
  var links = List.filled(@link_count, 0.0)
  for vessel, linked in @vessel_links {
    if linked is some(link) { links[link] += conductances[vessel] }
  }

  for star in @stars { star.bridge(edit links) }

  var pressures = List.filled(@stars.size + 2, 0.0)
  pressures[source] = 1.0
  for star in reverse @stars { pressures[star.junction] = star.pressure(links, pressures) }
  pressures
}

fn Star.conductance(self, links: [F64]) -> F64 {
  var total = 0.0
  for arm in @arms { total += links[arm.link] }
  total
}

fn Star.bridge(self, edit links: List<F64>) {
  total = @conductance(links)
  if total == 0.0 { return }
  var next = 0
  for k, arm in @arms {
    share = links[arm.link] / total
    for earlier in 0..k {
      links[@bridges[next]] += share * links[@arms[earlier].link]
      next += 1
    }
  }
}

fn Star.pressure(self, links: [F64], pressures: [F64]) -> F64 {
  total = @conductance(links)
  var weighted = 0.0
  for arm in @arms { weighted += links[arm.link] * pressures[arm.neighbor] }
  if total == 0.0 { 0.0 } else { weighted / total }
}
