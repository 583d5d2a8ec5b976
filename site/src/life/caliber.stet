// How wide each vessel is just now. A hungry patch calls for blood, the call travels upstream along
// the vessels' walls as far as the heart, and each artery or capillary that hears it relaxes.
import ../body/network { Network, Vessel }
import ./flow { Flow }

// `width` multiplies the vessel's resting radius, and `call` is from 0.0 to 1.0. `pinch` is the
// point of its course where it's been pinched shut.
pub data Caliber { width: F64 = 1.0, call: F64 = 0.0, pinch: Size? = none }

pub fn widths(calibers: [Caliber]) -> List<F64> { calibers.map(caliber => caliber.width) }

// A call fades to about a third over this many micrometers.
const call_reach = 420.0

const seconds_to_relax = 2.5

// What the vessel's conductance is multiplied by, by Poiseuille's law.
pub fn Caliber.ease(self) -> F64 {
  if @pinch is none { @width.powi(4) } else { 0.0 }
}

// The share by which a vessel can widen. Only those that supply the tissue do, and the small ones
// the most.
fn reserve(vessel: Vessel) -> F64 {
  match vessel.kind {
    :capillary => 0.36
    :artery => min(4.0 / F64(vessel.radius), 0.5)
    :heart | :vein | :lung | :lung_vein | :bypass => 0.0
  }
}

pub fn can_widen(vessel: Vessel) -> Bool { reserve(vessel) > 0.0 }

// Passes each call one vessel upstream. `hungers` has the hunger of each vessel's own patches.
pub fn answer_hunger(
  edit calibers: List<Caliber>,
  body: Network,
  flow: Flow,
  hungers: [F32],
  seconds: F64,
) {
  claim calibers.size == old calibers.size
  claim every k, caliber in calibers { caliber.pinch == (old calibers)[k].pinch }

  heard = calls_at_junctions(calibers, body, flow)
  for k in body.in_body {
    vessel = body.vessels[k]
    if vessel.kind == :heart { continue }
    edit caliber = calibers[k]
    fading = (-F64(vessel.course.length) / call_reach).exp()
    caliber.call = max(F64(hungers[k]), heard[vessel.junction(flow.exit(k).end)] * fading)
    goal = 1.0 + reserve(vessel) * caliber.call
    caliber.width += (goal - caliber.width) * seconds / seconds_to_relax
  }
}

// Each junction hears the loudest of the vessels that it feeds.
fn calls_at_junctions(calibers: [Caliber], body: Network, flow: Flow) -> List<F64> {
  var heard = List.filled(body.junctions.size, 0.0)
  for k in body.in_body {
    upstream = body.vessels[k].junction(flow.exit(k).end.opposite())
    heard[upstream] = max(heard[upstream], calibers[k].call)
  }

  heard
}
