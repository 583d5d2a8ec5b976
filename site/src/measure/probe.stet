// One probe, which watches a stretch of vessel from tick to tick. It can only read the body.
import math { pi }
import ../body/network { Site, capillary_radius }
import ../life/flow { crowding, least_rate }
import ../rules/circulation { Mouth }
import ../rules/lane { Counts, End, Lane }
import ../world { World, ticks_per_second }
import ./reading { Deed, Picoliters, Reading }

// A rate of 1.0 is a micrometer a second in a capillary, and a picoliter is 1,000 cubic
// micrometers.
const picoliters_per_rate = pi * F64(capillary_radius * capillary_radius) / 1000.0

// The least flow that points the arrow, in picoliters a second.
const least_for_arrow = 0.01

// What a probe has gathered since `tick`, when its lane had these counts. The rates are summed over
// the ticks.
data Sample {
  tick: Int,
  counts: Counts,
  rates: F64 = 0.0,
  fork_rates: F64 = 0.0,
  fork_cells: Int = 0,
}

// `arrow` is the end that the arrow points to. `departed` has the cells that had ever left the
// junction at either end by each of its mouths, as of the last tick. A bypass's mouths come and go.
pub type Probe {
  pub readonly number: Int,
  pub readonly site: Site,
  pub readonly arrow: End?,
  sample: Sample,
  departed: Map<Mouth, Int>,
}
  // A probe keeps its number and its stretch, and its arrow never turns.
  claim every method { @number == old @number and @site == old @site }
  claim every method { old @arrow is none or @arrow == old @arrow }

pub fn Probe.new(number: Int, site: Site, body: World) -> Probe {
  claim result.number == number and result.site == site
  claim result.sample.counts == body.blood.lanes[site.vessel].counts

  Probe {
    number,
    site,
    arrow: heading(body, site.vessel),
    sample: Sample { tick: body.ticks, counts: body.blood.lanes[site.vessel].counts },
    departed: departures(body, site.vessel),
  }
}

// The end that the blood runs to, if there's enough of it to point an arrow.
fn heading(body: World, vessel: Size) -> End? {
  picoliters = body.flow.rates[vessel].abs() * picoliters_per_rate
  if picoliters >= least_for_arrow { body.flow.exit(vessel).end } else { none }
}

// All of the mouths of the junction at one end of a vessel.
fn mouths_at(body: World, vessel: Size, end: End) -> [Mouth] {
  body.network.junctions[body.network.vessels[vessel].junction(end)].mouths
}

fn departures(body: World, vessel: Size) -> Map<Mouth, Int> {
  mouths = mouths_at(body, vessel, :inlet) + mouths_at(body, vessel, :outlet)
  Map.of(mouths, mouth => (mouth, body.blood.lanes[mouth.vessel].counts.entered_by(mouth.end)))
}

// Takes in the tick that the body has just run. If that ends a second, and the probe was on for all
// of it, there's a reading.
pub fn Probe.watch(edit self, body: World, actions: [Deed]) -> Reading? {
  spec file = body.blood.lanes[(old @site).vessel]
  spec is_second_over = body.ticks % 60 == 0
  claim (result is not none) == (is_second_over and body.ticks - old @sample.tick == 60)

  // Each second's count begins just where the last one ended.
  claim (@sample.tick, @sample.counts)
    == if is_second_over {
      (body.ticks, file.counts)
    } else {
      (old @sample.tick, old @sample.counts)
    }

  claim if result is some(taken) {
    taken.second * 60 == body.ticks and (old self).has_counted(taken, body)
  }

  @gather(body)
  if body.ticks % ticks_per_second != 0 { return none }
  is_whole = body.ticks - @sample.tick == ticks_per_second
  taken = if is_whole { @reading(body, actions) } else { none }
  @sample = Sample { tick: body.ticks, counts: body.blood.lanes[@site.vessel].counts }
  taken
}

// Whether a reading is this probe's, and has just the cells that have come into its stretch and
// left it since it began its second.
pub spec fn Probe.has_counted(self, taken: Reading, body: World) -> Bool {
  file = body.blood.lanes.get(@site.vessel) else return false
  taken.probe == @number
    and taken.cells_in == file.counts.entered() - @sample.counts.entered()
    and taken.cells_out == file.counts.left - @sample.counts.left
    and taken.oxygen_out == file.counts.oxygen_left - @sample.counts.oxygen_left
    and taken.cells_inside == file.cells.size
}

fn Probe.gather(edit self, body: World) {
  vessel = @site.vessel
  if @arrow is none { @arrow = heading(body, vessel) }
  earlier = replace(edit @departed, departures(body, vessel))
  if body.flow.rates[vessel].abs() < least_rate { return }

  fork = mouths_at(body, vessel, body.flow.exit(vessel).end.opposite())
  @sample.rates += body.flow.rates[vessel]
  @sample.fork_rates += body.flow.out_of(fork)

  // No cell had left by a mouth that's new.
  @sample.fork_cells += fork.sum(mouth => @departed[mouth] - (earlier.get(mouth) else 0))
}

fn Probe.reading(self, body: World, actions: [Deed]) -> Reading {
  (vessel, start) = (@site.vessel, @sample.counts)
  file = body.blood.lanes[vessel]
  Reading {
    second: body.ticks / ticks_per_second,
    probe: @number,
    vessel: body.network.vessels[vessel].kind,
    flow: mean_flow(match @arrow {
      some(:outlet) => @sample.rates
      some(:inlet) => -@sample.rates
      none => @sample.rates.abs()
    }),
    cells_in: file.counts.entered() - start.entered(),
    cells_out: file.counts.left - start.left,
    cells_inside: file.cells.size,
    oxygen_out: file.counts.oxygen_left - start.oxygen_left,
    crowding: percent(crowding(file)),
    width: percent(body.calibers[vessel].width),
    fork_flow: mean_flow(@sample.fork_rates),
    fork_cells: @sample.fork_cells,
    actions,
  }
}

fn mean_flow(rates: F64) -> Picoliters {
  Picoliters.from_float(rates / F64(ticks_per_second) * picoliters_per_rate, :half_up)
    else panic("a flow is finite")
}

fn percent(share: F64) -> Int {
  (share * 100.0).round().to_int() else panic("a share is finite")
}

// A probe counts every cell exactly once: if its lane was like this as its second began, then
// cells_in less cells_out is the change in the cells inside.
pub proof fn counts_add_up(probe: Probe, taken: Reading, was: Lane, now: World) {
  require probe.sample.counts == was.counts and probe.has_counted(taken, now)
  claim taken.cells_in - taken.cells_out == taken.cells_inside - was.cells.size
}
