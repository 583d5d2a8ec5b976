// The whole living body, with nothing about how it's drawn.
import math { tau }
import ./body/network { Network }
import ./life/flow { Flow }
import ./life/traffic
import ./rules/circulation { Circulation }

pub const cell_count = 24_000
pub const ticks_per_second = 60
pub const tick_seconds = 1.0 / F64(ticks_per_second)

// Cells move at every tick, but the flows change slowly enough to be worked out once a round.
const ticks_per_round = 6

pub type World {
  pub readonly network: Network,
  pub readonly blood: Circulation,
  pub readonly flow: Flow,
  pub readonly ticks: Int = 0,
}
  claim @blood.cell_count == cell_count

pub fn World.new(seed: Int) -> World {
  body = Network(seed)
  first_flow = Flow(body, List.filled(body.vessels.size, 1.0 / flow.viscosity(0.5)))
  blood = Circulation(traffic.filled_lanes(body, first_flow, cell_count), 0)
  if blood.cell_count != cell_count { panic("the red cells weren't all shared out") }
  World { network: body, blood, flow: first_flow }
}

pub fn World.seconds(self) -> F64 { F64(@ticks) * tick_seconds }

// How hard the heart is squeezing, from 0.0 to 1.0.
pub fn World.squeeze(self) -> F64 { (0.5 - 0.5 * (@seconds() * tau * 0.9).cos()).powi(2) }

pub fn World.tick(edit self) {
  if @ticks % ticks_per_round == 0 { @update_flow() }
  surge = 0.75 + 0.67 * @squeeze()
  traffic.drive(
    edit @blood,
    @network,
    @flow,
    tick_seconds * surge,
    luck: @ticks / ticks_per_second * 3,
  )
  @ticks += 1
}

fn World.update_flow(edit self) {
  @flow = Flow(@network, @blood.lanes.map(file => 1.0 / flow.viscosity(flow.crowding(file))))
}
