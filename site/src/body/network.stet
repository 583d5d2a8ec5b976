// The vessels, and the junctions where they meet. They make one closed loop through the heart.
import random { Rng }
import shading { Vec2, mix, sin }
import ../rules/circulation { Mouth }
import ../rules/lane { End }
import ./anatomy { Kind, Strand, between }
import ./course { Course }
import ./lace
import ./pressure { Solver }

pub const capillary_radius: F32 = 3.8

// The heart is the first vessel.
pub const heart = 0

// `inlet` and `outlet` are junctions, and `radius` is the one that the vessel has at rest. `is_out`
// is explained at the end of this file.
pub data Vessel {
  kind: Kind,
  course: Course,
  inlet: Size,
  outlet: Size,
  radius: F32,
  is_out: Bool = false,
}

pub data Junction { at: Vec2, mouths: List<Mouth> = [] }

// `vessels` has every vessel that there has ever been. `in_body` and `taken_out` share out their
// indexes, in order, and it's usually `in_body` that a loop wants.
pub type Network {
  pub readonly vessels: List<Vessel>,
  pub readonly in_body: List<Size>,
  pub readonly taken_out: List<Size>,
  pub readonly junctions: List<Junction>,
  pub readonly solver: Solver,
}
  claim @in_body == range_list(0, @vessels.size).filter(k => @has(k))
  claim @taken_out == range_list(0, @vessels.size).filter(k => not @has(k))
  // A junction lists only the mouths that open into it.
  claim every number, junction in @junctions {
    every mouth in junction.mouths {
      mouth.vessel < @vessels.size and @vessels[mouth.vessel].junction(mouth.end) == number
    }
  }
  // No junction opens into a bypass that's been taken out.
  claim every junction in @junctions {
    every mouth in junction.mouths { @has(mouth.vessel) }
  }

// Whether two mouths open into the same junction.
pub spec fn Network.joins(self, one: Mouth, other: Mouth) -> Bool {
  one.vessel < @vessels.size
    and other.vessel < @vessels.size
    and @vessels[one.vessel].junction(one.end) == @vessels[other.vessel].junction(other.end)
}

pub fn Vessel.junction(self, end: End) -> Size {
  if end == :inlet { @inlet } else { @outlet }
}

// The point of its course that's nearest to a place, and how far outside the wall the place is.
pub fn Vessel.clearance(self, place: Vec2) -> (Size, F32) {
  (point, distance) = @course.nearest(place)
  (point, distance - @radius)
}

// How many red cells fit side by side. It's 1.0 in a capillary.
pub fn Vessel.abreast(self) -> F64 {
  ratio = F64(@radius / capillary_radius)
  ratio * (0.93 + 0.07 * ratio)
}

// How easily blood flows through the vessel at rest. Poiseuille's law has the fourth power of the
// radius. These trunks are drawn narrower than real ones, and the extra power makes up for that.
pub fn Vessel.conductance(self) -> F64 {
  // Each strand of a lung stands for a whole sheet of capillaries.
  sheets = if @kind == :lung { 40.0 } else { 1.0 }
  sheets * F64(@radius / capillary_radius).pow(5.5) / F64(@course.length)
}

pub fn Network.new(seed: Int) -> Network {
  var rng = random.new(seed)
  trunks = anatomy.trunks(edit rng)
  pump = Course.through([anatomy.heart_inlet, anatomy.heart_outlet])
  var strands: List<Strand> = [Strand { kind: :heart, course: pump }]
  for side in anatomy.sides { strands.append(lung(edit rng, side)) }
  strands.append(lace.capillaries(edit rng, trunks))
  strands.extend(trunks)

  var network = join(without_dead_ends(cut_at_junctions(strands)))
  for _ in 0..3 { network.fit_radii_to_flows() }
  network
}

const strands_per_lung = 13

fn lung(edit rng: Rng, side: F32) -> List<Strand> {
  strands = List.filled_by(strands_per_lung, k => {
    across = mix(-0.92, 0.92, F32(k) / F32(strands_per_lung - 1))
    phase = F32(k % 2) * 3.1 + between(edit rng, -0.4, 0.4)
    line = Course.along(t => anatomy.in_lung(side, t, across + sin(t * 50 + phase) * 0.03))
    Strand { kind: :lung, course: line }
  })

  strands + [Strand { kind: :lung_vein, course: anatomy.lung_vein(side) }]
}

// Strands that meet have exactly the same point, so a junction is known by its place.
type Spot = (Int, Int)

fn spot(place: Vec2) -> Spot {
  ((place.x * 16).to_int_clamped(), (place.y * 16).to_int_clamped())
}

fn count_ends(strands: [Strand]) -> Map<Spot, Int> {
  var counts = Map<Spot, Int>()
  for strand in strands {
    counts.get_or_insert(spot(strand.course.start()), 0) += 1
    counts.get_or_insert(spot(strand.course.finish()), 0) += 1
  }

  counts
}

fn cut_at_junctions(strands: [Strand]) -> List<Strand> {
  ends = count_ends(strands)
  strands.flat_map(strand => {
    cuts = strand.course.stations().filter(k => ends.has(spot(strand.course.points[k])))
    List.filled_by(cuts.size - 1, k => {
      Strand { kind: strand.kind, course: strand.course.part(cuts[k], cuts[k + 1]) }
    })
  })
}

fn without_dead_ends(take strands: List<Strand>) -> List<Strand> {
  loop {
    (ends, count) = (count_ends(strands), strands.size)
    strands.retain(strand => {
      ends.get(spot(strand.course.start())) != 1 and ends.get(spot(strand.course.finish())) != 1
    })

    if strands.size == count { return strands }
  }
}

// Numbers the junctions, beginning with the source and the sink.
fn join(strands: [Strand]) -> Network {
  var numbers = Map<Spot, Size>()
  numbers[spot(anatomy.heart_outlet)] = pressure.source
  numbers[spot(anatomy.heart_inlet)] = pressure.sink
  vessels = strands.map(strand => Vessel {
    kind: strand.kind,
    course: strand.course,
    inlet: number_of(edit numbers, strand.course.start()),
    outlet: number_of(edit numbers, strand.course.finish()),
    radius: capillary_radius * (if strand.kind == :capillary { 1 } else { 4 }),
  })

  Network.of(vessels, numbers.size)
}

fn number_of(edit numbers: Map<Spot, Size>, place: Vec2) -> Size {
  next = numbers.size
  numbers.get_or_insert(spot(place), next)
}

pub fn Network.of(take vessels: List<Vessel>, junction_count: Size) -> Network {
  claim identical(result.vessels, old vessels)

  var in_body = List<Size>(), taken_out = List<Size>()
  for index, vessel in vessels {
    invariant in_body == range_list(0, index).filter(k => not vessels[k].is_out)
    invariant taken_out == range_list(0, index).filter(k => vessels[k].is_out)

    if vessel.is_out { taken_out.push(index) } else { in_body.push(index) }
  }

  var junctions = List.filled(junction_count, Junction { at: Vec2.zero() })
  var ends: List<(Size, Size)?> = List.filled(vessels.size, none)
  for index in in_body {
    vessel = vessels[index]
    ends[index] = (vessel.inlet, vessel.outlet)
    junctions[vessel.inlet].at = vessel.course.start()
    junctions[vessel.inlet].mouths.push(Mouth { vessel: index, end: :inlet })
    junctions[vessel.outlet].at = vessel.course.finish()
    junctions[vessel.outlet].mouths.push(Mouth { vessel: index, end: :outlet })
  }

  Network { vessels, in_body, taken_out, junctions, solver: Solver(junction_count, ends) }
}

pub fn Network.add(edit self, vessel: Vessel) {
  claim identical(@vessels, old @vessels + [vessel])

  self = Network.of(@vessels + [vessel], @junctions.size)
}

// The indexes of the vessels of these kinds that are in the body.
pub fn Network.vessels_of(self, kinds: [Kind]) -> List<Size> {
  @in_body.filter(k => kinds.has(@vessels[k].kind))
}

// One of the points of one vessel's course.
pub data Site { vessel: Size, point: Size }

pub fn Network.place_of(self, site: Site) -> Vec2 {
  @vessels[site.vessel].course.points[site.point]
}

// Where the wall that's nearest to a place is, if that's within reach. It's never the heart's.
pub fn Network.site_near(self, place: Vec2, reach: F32) -> Site? {
  claim if result is some(site) { site.vessel != heart and @has(site.vessel) }

  var best: Site? = none, least = reach
  for index in @in_body {
    if index == heart { continue }
    (point, gap) = @vessels[index].clearance(place)
    if gap < least { (best, least) = (Site { vessel: index, point }, gap) }
  }

  best
}

// A trunk grows to suit its share of all the blood, as Murray's law says.
fn Network.fit_radii_to_flows(edit self) {
  pressures = @solver.pressures(@vessels.map(vessel => vessel.conductance()))
  flows = @vessels.map(vessel => {
    (pressures[vessel.inlet] - pressures[vessel.outlet]).abs() * vessel.conductance()
  })

  var output = 0.0
  for index, vessel in @vessels {
    if vessel.kind == :lung { output += flows[index] }
  }

  for index, edit vessel in @vessels {
    scale: F32 = match vessel.kind {
      :heart => 10
      :capillary => 1
      :lung => 1.7
      else => max(F32((flows[index] / output).pow(0.33)) * 8, 1.7)
    }

    vessel.radius = capillary_radius * scale
  }
}

// ## A bypass that's out
//
// A bypass that has been taken out keeps its place in `vessels`, and so in every list that goes by
// the same indexes. That way no other vessel's index changes under a clip, a probe or the
// microscope, and the cells that it held still have a lane to leave by.
//
// It's in no junction, and isn't among `in_body` or `vessels_of`. So nothing enters it, no pressure
// drives it, it passes on no call, and it can't be seen, clicked or sewn to. Its clip and its probe
// go at once, its wall gets no turn to exchange oxygen, and the microscope turns away from it.
//
// All that's left is for its cells to come back. The flow drains those that are in `taken_out`,
// the traffic moves them as it does any others, and the tally counts them meanwhile.

// Whether this vessel is in the body, and hasn't been taken out.
pub spec fn Network.has(self, vessel: Int) -> Bool {
  0 <= vessel < @vessels.size and not @vessels[vessel].is_out
}

pub fn Network.take_out(edit self, bypass: Size) {
  require bypass < @vessels.size
  claim @vessels.size == old @vessels.size and @vessels[bypass].is_out
  claim every k, vessel in old @vessels { k == bypass or identical(@vessels[k], vessel) }

  var vessels = @vessels
  vessels[bypass].is_out = true
  self = Network.of(vessels, @junctions.size)
}
