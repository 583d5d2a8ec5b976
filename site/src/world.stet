// The whole living body, with nothing about how it's drawn.
import math { tau }
import shading { Vec2 }
import ./body/bypass
import ./body/network { Network, Site }
import ./life/caliber { Caliber }
import ./life/exchange { Handover, Wall }
import ./life/flow { Flow }
import ./life/supply { Supply }
import ./life/tissue { Stroke, Tissue }
import ./life/filling
import ./life/traffic
import ./rules/circulation { Circulation }
import ./rules/lane { Lane }

pub const cell_count = 24_000
pub const ticks_per_second = 60
pub const tick_seconds = 1.0 / F64(ticks_per_second)

// Cells move at every tick. Everything else changes slowly enough to be worked out once a round.
const ticks_per_round = 6
const round_seconds = F32(ticks_per_round) / F32(ticks_per_second)

// How long a handover is remembered, so that it can be shown.
pub const handover_ticks = 54

pub type World {
  pub readonly network: Network,
  pub readonly blood: Circulation,
  pub readonly flow: Flow,
  pub readonly tissue: Tissue,
  pub readonly calibers: List<Caliber>,
  walls: List<Wall>,
  supply: Supply,
  pub readonly handovers: List<Handover> = [],
  pub readonly has_cramps: Bool = false,
  pub readonly ticks: Int = 0,
}
  claim @blood.cell_count == cell_count
  // Each vessel has its own wall, caliber and lane.
  claim @walls.size == @network.vessels.size
  claim every k, wall in @walls { wall.vessel == k and wall.kind == @network.vessels[k].kind }
  claim @calibers.size == @network.vessels.size and @blood.lanes.size == @network.vessels.size
  // No blood flows in a pinched vessel. The heart can't be pinched.
  claim every k, state in @calibers {
    if state.pinch is not none { k != network.heart and @flow.is_still(k) }
  }
  // "Loaded" and "used" never fall, and nothing begins a new ledger.
  claim every method { @blood.follows(old @blood) }
  claim every pub method { Circulation.new never called }
  // Only time moves a cell or any oxygen. A student's tool never does.
  claim every pub method except [tick] { @blood.is_untouched(old @blood) }
  // A pinch holds until a student lets it go or takes its bypass out, and the vessels only change
  // by a bypass.
  claim every method except [toggle_pinch, remove_bypass] {
    every k, state in @calibers { state.pinch == (old @calibers).get(k)?.pinch }
  }
  claim every method except [add_bypass, remove_bypass] { identical(@network, old @network) }
  // The body's own vessels are never taken out or changed, and a bypass that's out stays out.
  claim every method {
    every k, vessel in old @network.vessels {
      k < @network.vessels.size
        and ((vessel.kind == :bypass and not vessel.is_out)
          or identical(@network.vessels[k], vessel))
    }
  }
  // A bypass that's out has no clip. Once it's empty and still, it stays so.
  claim every k, state in @calibers { state.pinch is none or @network.has(k) }
  claim every method {
    every k in 0..old @calibers.size {
      if (old self).has_drained(k) { @has_drained(k) }
    }
  }

spec fn World.has_drained(self, vessel: Int) -> Bool {
  file = @blood.lanes.get(vessel) else return false
  vessel != network.heart
    and not @network.has(vessel)
    and file.cells.is_empty()
    and @flow.is_still(vessel)
}

pub fn World.new(seed: Int) -> World {
  body = Network(seed)
  first_flow = Flow(body, List.filled(body.vessels.size, 1.0 / flow.viscosity(0.5)))
  flesh = Tissue()
  blood = Circulation(filling.filled_lanes(body, first_flow, cell_count), flesh.patches.size)
  if blood.cell_count != cell_count { panic("the red cells weren't all shared out") }
  walls = List.filled_by(body.vessels.size, vessel => Wall(body, vessel, flesh))
  calibers = List.filled(body.vessels.size, Caliber {})
  supply = Supply(body, flesh)
  World { network: body, blood, flow: first_flow, tissue: flesh, calibers, walls, supply }
}

pub fn World.seconds(self) -> F64 { F64(@ticks) * tick_seconds }

// How hard the heart is squeezing, from 0.0 to 1.0.
pub fn World.squeeze(self) -> F64 { (0.5 - 0.5 * (@seconds() * tau * 0.9).cos()).powi(2) }

pub fn World.tick(edit self) {
  spec body = old @network

  // A cell leaves its vessel only once it's past the end, and only for one that meets it there.
  claim before Circulation.cross(blood, from, to, _) {
    body.joins(from, to) and blood.has_cell_past(from)
  }

  // Cells move just once, by traffic.drive's rules, and with the flow that the world then has.
  claim never uses Circulation.advance except [traffic.drive]
  claim never uses Circulation.cross except [traffic.drive]
  claim traffic.drive.calls.size == 1
  claim last traffic.drive(_, _, current, _, _) returned _ and identical(current, @flow)

  // No cell moves in a pinched vessel, enters it or leaves it.
  claim every k, state in old @calibers {
    if state.pinch is not none { @blood.lanes[k].has_stood_still((old @blood).lanes[k]) }
  }

  // While cramps are off, one tick in each round ends them all, and the others begin none.
  claim if not @has_cramps and (old @ticks % ticks_per_round == 1 or (old @tissue).has_no_cramp()) {
    @tissue.has_no_cramp()
  }

  // Cells load oxygen only in a lung, and never release it there.
  claim before Circulation.load(_, vessel, _) { body.vessels[vessel].kind == :lung }
  claim before Circulation.release(_, vessel, _, _) { body.vessels[vessel].kind != :lung }

  // Oxygen seeps only between patches that are side by side.
  claim before Circulation.seep(_, one, other) {
    tissue.are_side_by_side((old @tissue).patches, one, other)
  }

  // There's no other way out of a lane, or to change what a cell holds.
  claim never uses Lane.leave except [Circulation.cross]
  claim never uses Lane.set_oxygen except [Circulation.load, Circulation.release]

  @take_turn(@ticks % ticks_per_round)

  // The blood surges with each beat, and over a whole beat this comes to 1.0.
  surge = 0.75 + 0.67 * @squeeze()
  traffic.drive(edit @blood, @network, @flow, tick_seconds * surge, @ticks)
  @ticks += 1
}

// A round's work is spread over its ticks, so that no frame is much slower than the rest.
fn World.take_turn(edit self, turn: Int) {
  claim if turn == 1 {
    @has_cramps or @tissue.has_no_cramp()
  } else {
    identical(@tissue, old @tissue)
  }

  match turn {
    0 => @solve_flow()
    1 => @tissue.set_cramp(tissue.cramp_at(@seconds()), @has_cramps)
    2 => @tissue.breathe(edit @blood, round_seconds)
    4 => @answer_hunger()
    5 => @handovers.retain(handover => handover.tick > @ticks - handover_ticks)
    else => {}
  }

  for vessel in @network.in_body {
    if vessel % ticks_per_round != turn { continue }
    @walls[vessel].exchange(edit @blood, edit @handovers, round_seconds, @ticks)
  }
}

fn World.solve_flow(edit self) { @flow = Flow.through(@network, @calibers, @blood.lanes) }

fn World.answer_hunger(edit self) {
  hungers = @supply.hungers(@blood.stores, @calibers.size)
  caliber.answer_hunger(edit @calibers, @network, @flow, hungers, round_seconds)
}

// ## What students do

pub fn World.allow_cramps(edit self, is_allowed: Bool) { @has_cramps = is_allowed }

// Whether nothing has changed since, but for the tissue that this stroke crosses.
pub spec fn World.is_same_outside(self, stroke: Stroke, earlier: World) -> Bool {
  identical(self, World { ..earlier, tissue: @tissue })
    and @tissue.is_same_outside(stroke, earlier.tissue)
}

pub fn World.work(edit self, stroke: Stroke) {
  claim @is_same_outside(stroke, old self)

  @tissue.work(stroke)
}

pub fn World.rest(edit self, stroke: Stroke) {
  claim @is_same_outside(stroke, old self)

  @tissue.rest(stroke)
}

// Whether there's a pinch, a bypass, or tissue that Work has left working. A cramp doesn't count.
pub fn World.has_student_work(self) -> Bool {
  @calibers.any(state => state.pinch is not none)
    or not @network.vessels_of([:bypass]).is_empty()
    or @tissue.patches.any(patch => patch.brushed > 0)
}

// Whether no pinch has been made, moved or let go since.
pub spec fn World.has_same_pinches(self, earlier: World) -> Bool {
  @calibers.size >= earlier.calibers.size
    and every k, state in @calibers { state.pinch == earlier.calibers.get(k)?.pinch }
}

pub fn World.pinches(self) -> List<Site> {
  // The picture draws its clips from this list, which has every pinch and nothing else.
  claim every site in result { @calibers[site.vessel].pinch == site.point }
  claim every k, state in @calibers {
    if state.pinch is some(point) { result.has(Site { vessel: k, point }) }
  }

  var sites = List<Site>()
  for vessel, state in @calibers {
    if state.pinch is some(point) { sites.push(Site { vessel, point }) }
  }

  sites
}

// Pinches a vessel at this site, or lets it go if it's pinched already.
pub fn World.toggle_pinch(edit self, site: Site) {
  proved require site.vessel != network.heart and @network.has(site.vessel)
  spec was = (old @calibers)[site.vessel]
  spec now = Caliber { ..was, pinch: if was.pinch is none { site.point } else { none } }
  claim identical(@calibers, (old @calibers).with_item_at(site.vessel, now))

  edit state = @calibers[site.vessel]
  state.pinch = if state.pinch is none { site.point } else { none }

  // Until its blood stops, a pinched vessel breaks World's claim, so this can't call solve_flow.
  @flow = Flow.through(@network, @calibers, @blood.lanes)
}

// Fails with a bypass.Refusal if the trail won't do.
pub fn World.add_bypass(edit self, trail: [Vec2]) {
  claim if fails { identical(self, old self) }
  claim if succeeds {
    spec count = old @network.vessels.size
    @network.vessels.size == count + 1
      and @network.vessels[count].kind == :bypass
      and @network.has(count)
      and identical(@network.vessels[..count], old @network.vessels)
      and identical(@calibers[..count], old @calibers)
      and identical(@tissue, old @tissue)
  }

  graft = bypass.along(@network, @pinches(), trail)
  file = filling.empty_lane(graft)
  @network.add(graft)
  @blood.add_lane(file.length, file.spacing)
  @calibers.push(Caliber {})
  @walls.push(Wall(@network, @walls.size, @tissue))
  @solve_flow()
}

pub fn World.remove_bypass(edit self, graft: Size) {
  proved require @network.has(graft) and @network.vessels[graft].kind == :bypass
  claim @has_lost_only(graft, old self)

  @network.take_out(graft)
  @calibers[graft] = Caliber {}
  @solve_flow()
}

// Whether this bypass has gone since, with its clip, and left the other vessels and the tissue as
// they were.
pub spec fn World.has_lost_only(self, graft: Size, earlier: World) -> Bool {
  @network.vessels.size == earlier.network.vessels.size
    and graft < @network.vessels.size
    and @network.vessels[graft].is_out
    and @calibers[graft].pinch is none
    and identical(@tissue, earlier.tissue)
    and every k, vessel in earlier.network.vessels {
      k == graft
        or (identical(@network.vessels[k], vessel) and identical(@calibers[k], earlier.calibers[k]))
    }
}
