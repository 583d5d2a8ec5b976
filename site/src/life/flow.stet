// How fast the blood runs in each vessel, given how wide and how crowded they all are.
import ../body/network { Network }
import ../body/pressure
import ../rules/circulation { Mouth }
import ../rules/lane { End, Lane }
import ./caliber { Caliber }

// `rates` has the volume that each vessel carries, and is negative where the blood runs backward.
// A rate of 1.0 is one micrometer a second in a capillary.
pub data Flow { pressures: List<F64>, rates: List<F64> }

// This makes the blood in a typical capillary slow enough to follow by eye.
const heart_pressure = 26_000.0

// In a dead end, the solver's rounding leaves a rate that isn't quite zero, but is far below this.
pub const least_rate = 1e-6

// The share of a lane's length that its cells take up.
pub fn crowding(file: Lane) -> F64 {
  min(F64(file.cells.size * file.spacing) / F64(file.length), 1.0)
}

// Blood is thicker than plasma by this much.
pub fn viscosity(crowded: F64) -> F64 { 1.0 + crowded * (1.0 + 5.0 * crowded) }

// The flow through vessels that have these widths and clips, and hold these cells.
pub fn Flow.through(body: Network, calibers: [Caliber], lanes: [Lane]) -> Flow {
  proved require calibers.size == body.vessels.size and lanes.size == body.vessels.size
  proved require every k, state in calibers { state.pinch is none or body.has(k) }
  claim every k, state in calibers {
    if state.pinch is not none and k != network.heart { result.is_still(k) }
  }

  // No pressure drives blood through a bypass that's out. Only what it still holds can move.
  claim before Flow.new(_, ease) {
    every k in 0..ease.size { body.has(k) or ease[k] == 0.0 }
  }

  claim every k in 0..calibers.size {
    if k != network.heart and not body.has(k) and lanes[k].cells.is_empty() { result.is_still(k) }
  }

  var ease = List.filled(calibers.size, 0.0)
  for k in body.in_body {
    invariant ease.size == calibers.size and every j, state in calibers {
      if state.pinch is not none { is_nil(ease[j]) }
    }

    invariant every j in 0..ease.size { body.has(j) or ease[j] == 0.0 }

    ease[k] = calibers[k].ease() / viscosity(crowding(lanes[k]))
  }

  var current = Flow(body, ease)
  for k in body.taken_out {
    if not lanes[k].cells.is_empty() { current.drain(body, k) }
  }

  current
}

// `ease` multiplies the conductance that each vessel has when it's empty and at rest.
pub fn Flow.new(body: Network, ease: [F64]) -> Flow {
  claim result.rates.size == ease.size
  claim every k in 0..ease.size {
    if k != network.heart and is_nil(ease[k]) { result.is_still(k) }
  }

  conductances = List.filled_by(ease.size, k => body.vessels[k].conductance() * ease[k])
  pressures = body.solver.pressures(conductances)
  var rates = List.filled(ease.size, 0.0), output = 0.0
  for k, vessel in body.vessels {
    drop = pressures[vessel.inlet] - pressures[vessel.outlet]
    rates[k] = drop * conductances[k] * heart_pressure
    if k == network.heart { continue }
    if vessel.inlet == pressure.source { output += rates[k] }
    if vessel.outlet == pressure.source { output -= rates[k] }
  }

  // The heart alone pushes blood uphill.
  rates[network.heart] = output
  Flow { pressures, rates }
}

// The rate at which blood leaves a junction by this mouth. It's negative if blood arrives by it.
pub fn Flow.into(self, mouth: Mouth) -> F64 {
  if mouth.end == :inlet { @rates[mouth.vessel] } else { -@rates[mouth.vessel] }
}

// All of the blood that leaves a junction by these mouths.
pub fn Flow.out_of(self, mouths: [Mouth]) -> F64 {
  var total = 0.0
  for mouth in mouths { total += max(@into(mouth), 0.0) }
  total
}

// A bypass that's been taken out is squeezed empty at this many micrometers a second.
const drain_speed = 1000.0

// Sends what a removed bypass holds toward the junction that can better carry it off, if either
// can. Nothing follows it in, and no other vessel's flow changes for it.
fn Flow.drain(edit self, body: Network, removed: Size) {
  vessel = body.vessels[removed]
  at_inlet = @out_of(body.junctions[vessel.inlet].mouths)
  at_outlet = @out_of(body.junctions[vessel.outlet].mouths)
  if max(at_inlet, at_outlet) < least_rate { return }
  @rates[removed] =
    vessel.abreast() * (if at_inlet > at_outlet { -drain_speed } else { drain_speed })
}

// The mouth by which blood is leaving a vessel.
pub fn Flow.exit(self, vessel: Size) -> Mouth {
  Mouth { vessel, end: if @rates[vessel] < 0.0 { :inlet } else { :outlet } }
}

// Whether the blood in a vessel is moving toward this end of it.
pub spec fn Flow.runs_toward(self, vessel: Int, end: End) -> Bool {
  rate = @rates.get(vessel) else return false
  if end == :outlet { rate > 0.0 } else { rate < 0.0 }
}

pub spec fn Flow.is_still(self, vessel: Int) -> Bool {
  not @runs_toward(vessel, :inlet) and not @runs_toward(vessel, :outlet)
}

// This is true of a NaN too, which moves no cell, so the proofs needn't rule those out.
pub spec fn is_nil(amount: F64) -> Bool { not (amount < 0.0 or amount > 0.0) }
