// What a probe's card says.
import ./reading { Reading }

// This stands for a figure that has nothing to divide by, or no reading yet.
const dash = "—"

pub table Figure | label: Str        | unit: Str | places: Int {
  flow           | "Flow"            | "pL/s"    | 3
  cells_out      | "Cells out"       | "cells/s" | 0
  oxygen         | "Oxygen per cell" | "units"   | 2
  crowding       | "Crowding"        | "%"       | 0
  width          | "Width"           | "%"       | 0
}

pub fn Figure.in_reading(self, taken: Reading) -> F64? {
  match self {
    :flow => F64(taken.flow.units) / 1000.0
    :cells_out => F64(taken.cells_out)
    :oxygen => if taken.cells_out == 0 {
      none
    } else {
      F64(taken.oxygen_out) / F64(taken.cells_out)
    }
    :crowding => F64(taken.crowding)
    :width => F64(taken.width)
  }
}

// `history` is one probe's readings, oldest first.
pub fn Figure.latest(self, history: [Reading]) -> Text {
  taken = history.last() else return dash
  value = @in_reading(taken) else return dash
  "{value.to_fixed(@places)}{if @unit == "%" { "" } else { " " }}{@unit}"
}

const readings_per_share = 10

pub fn shares(history: [Reading]) -> Text {
  recent = history[max(history.size - readings_per_share, 0)..]
  blood =
    share(recent.sum(taken => taken.flow.units.abs()), recent.sum(taken => taken.fork_flow.units))
  cells = share(recent.sum(taken => taken.cells_in), recent.sum(taken => taken.fork_cells))
  "Took {blood} of the blood and {cells} of the cells at its fork."
}

fn share(part: Int, whole: Int) -> Text {
  if whole == 0 { dash } else { "{(part * 200 + whole) / (whole * 2)}%" }
}
