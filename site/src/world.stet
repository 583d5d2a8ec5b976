// The whole living body, and how it runs from tick to tick, with nothing about how it's drawn. The
// changes that students can make to it are in changes.stet.
import math { tau }
import shading { Vec2 }
import ./body/bypass
import ./body/network { Network, Site }
import ./life/caliber { Caliber }
import ./life/exchange { Handover, Wall }
import ./life/filling
import ./life/flow { Flow }
import ./life/supply { Supply }
import ./life/tissue { Stroke, Tissue }
import ./life/traffic
import ./rules/circulation { Circulation }
import ./rules/lane { Lane }

part changes

pub const cell_count = 24_000
pub const ticks_per_second = 60
pub const tick_seconds = 1.0 / F64(ticks_per_second)

// Cells move at every tick. Everything else changes slowly enough to be worked out once a round.
const ticks_per_round = 6
const round_seconds = F32(ticks_per_round) / F32(ticks_per_second)

// How long a handover is remembered, so that it can be shown.
pub const handover_ticks = 54

// The blood's lanes, the flow's rates, `calibers` and `walls` all go by the network's indexes.
pub type World {
  pub readonly network: Network,
  pub readonly blood: Circulation,
  pub readonly flow: Flow,
  pub readonly tissue: Tissue,
  pub readonly calibers: List<Caliber>,
  walls: List<Wall>,
  supply: Supply,
  pub readonly handovers: List<Handover> = [],
  pub readonly has_cramps: Bool = false,
  pub readonly ticks: Int = 0,
}
  claim @blood.cell_count == cell_count
  // Each vessel has its own wall, caliber and lane.
  claim @walls.size == @network.vessels.size
  claim every k, wall in @walls { wall.vessel == k and wall.kind == @network.vessels[k].kind }
  claim @calibers.size == @network.vessels.size and @blood.lanes.size == @network.vessels.size
  // No blood flows in a pinched vessel. The heart can't be pinched.
  claim every k, state in @calibers {
    if state.pinch is not none { k != network.heart and @flow.is_still(k) }
  }
  // "Loaded" and "used" never fall, and nothing begins a new ledger.
  claim every method { @blood.follows(old @blood) }
  claim every pub method { Circulation.new never called }
  // Only time moves a cell or any oxygen. A student's tool never does.
  claim every pub method except [tick] { @blood.is_untouched(old @blood) }
  // A pinch holds until a student lets it go or takes its bypass out, and the vessels only change
  // by a bypass.
  claim every method except [toggle_pinch, remove_bypass] {
    every k, state in @calibers { state.pinch == (old @calibers).get(k)?.pinch }
  }
  claim every method except [add_bypass, remove_bypass] { identical(@network, old @network) }
  // The body's own vessels are never taken out or changed, and a bypass that's out stays out.
  claim every method {
    every k, vessel in old @network.vessels {
      spec may_go = vessel.kind == :bypass and not vessel.is_out
      k < @network.vessels.size and (may_go or identical(@network.vessels[k], vessel))
    }
  }
  // A bypass that's out has no clip. Once it's empty and still, it stays so.
  claim every k, state in @calibers { state.pinch is none or @network.has(k) }
  claim every method {
    every k in 0..old @calibers.size {
      if (old self).has_drained(k) { @has_drained(k) }
    }
  }

pub fn World.new(seed: Int) -> World {
  body = Network(seed)
  first_flow = Flow(body, List.filled(body.vessels.size, 1.0 / flow.viscosity(0.5)))
  flesh = Tissue()
  blood = Circulation(filling.filled_lanes(body, first_flow, cell_count), flesh.patches.size)
  if blood.cell_count != cell_count { panic("the red cells weren't all shared out") }
  walls = List.filled_by(body.vessels.size, vessel => Wall(body, vessel, flesh))
  calibers = List.filled(body.vessels.size, Caliber {})
  supply = Supply(body, flesh)
  World { network: body, blood, flow: first_flow, tissue: flesh, calibers, walls, supply }
}

pub fn World.seconds(self) -> F64 { F64(@ticks) * tick_seconds }

// How hard the heart is squeezing, from 0.0 to 1.0.
pub fn World.squeeze(self) -> F64 { (0.5 - 0.5 * (@seconds() * tau * 0.9).cos()).powi(2) }

pub fn World.tick(edit self) {
  spec body = old @network

  // A cell leaves its vessel only once it's past the end, and only for one that meets it there.
  claim before Circulation.cross(blood, from, to, _) {
    body.joins(from, to) and blood.has_cell_past(from)
  }

  // Cells move just once, by traffic.drive's rules, and with the flow that the world then has.
  claim never uses Circulation.advance except [traffic.drive]
  claim never uses Circulation.cross except [traffic.drive]
  claim traffic.drive.calls.size == 1
  claim last traffic.drive(_, _, current, _, _) returned _ and identical(current, @flow)

  // No cell moves in a pinched vessel, enters it or leaves it.
  claim every k, state in old @calibers {
    if state.pinch is not none { @blood.lanes[k].has_stood_still((old @blood).lanes[k]) }
  }

  // While cramps are off, one tick in each round ends them all, and the others begin none.
  claim if not @has_cramps and (old @ticks % ticks_per_round == 1 or (old @tissue).has_no_cramp()) {
    @tissue.has_no_cramp()
  }

  // Cells load oxygen only in a lung, and never release it there.
  claim before Circulation.load(_, vessel, _) { body.vessels[vessel].kind == :lung }
  claim before Circulation.release(_, vessel, _, _) { body.vessels[vessel].kind != :lung }

  // Oxygen seeps only between patches that are side by side.
  claim before Circulation.seep(_, one, other) {
    tissue.are_side_by_side((old @tissue).patches, one, other)
  }

  // There's no other way out of a lane, or to change what a cell holds.
  claim never uses Lane.leave except [Circulation.cross]
  claim never uses Lane.set_oxygen except [Circulation.load, Circulation.release]

  @take_turn(@ticks % ticks_per_round)

  // The blood surges with each beat, and over a whole beat this comes to 1.0.
  surge = 0.75 + 0.67 * @squeeze()
  traffic.drive(edit @blood, @network, @flow, tick_seconds * surge, @ticks)
  @ticks += 1
}

// A round's work is spread over its ticks, so that no frame is much slower than the rest. Each turn
// has at most one job for the whole body, and its share of the vessels' walls.
fn World.take_turn(edit self, turn: Int) {
  claim if turn == 1 {
    @has_cramps or @tissue.has_no_cramp()
  } else {
    identical(@tissue, old @tissue)
  }

  match turn {
    0 => @solve_flow()
    1 => @tissue.set_cramp(tissue.cramp_at(@seconds()), @has_cramps)
    2 => @tissue.breathe(edit @blood, round_seconds)
    4 => @answer_hunger()
    5 => @handovers.retain(handover => handover.tick > @ticks - handover_ticks)
    else => {}
  }

  for vessel in turn..@walls.size by ticks_per_round {
    if @network.vessels[vessel].is_out { continue }
    @walls[vessel].exchange(edit @blood, edit @handovers, round_seconds, @ticks)
  }
}

fn World.solve_flow(edit self) { @flow = Flow.through(@network, @calibers, @blood.lanes) }

fn World.answer_hunger(edit self) {
  hungers = @supply.hungers(@blood.stores, @calibers.size)
  caliber.answer_hunger(edit @calibers, @network, @flow, hungers, round_seconds)
}
