// The readings that have been taken on one body, oldest first.
import csv
import ./reading { Reading }

const most_readings = 10_000

// A card looks back this far.
pub const history_seconds = 120

const header: List<Text> = [
  "second", "probe", "vessel", "flow", "cells_in", "cells_out", "cells_inside", "oxygen_out",
  "crowding", "width", "fork_flow", "fork_cells", "actions",
]

pub type Record { pub readonly readings: List<Reading> = [] }
  claim @readings.size <= 10_000

pub fn Record.new() -> Record { Record {} }

pub fn Record.add(edit self, taken: Reading) {
  // A reading never changes. Only the oldest is dropped, and only from a full record.
  claim @readings == (old @readings)[if old @readings.size == 10_000 { 1 } else { 0 }..] + [taken]

  if @readings.size == most_readings { @readings.remove(0) }
  @readings.push(taken)
}

// One probe's readings from the last two minutes.
pub fn Record.history(self, probe: Int) -> List<Reading> {
  now = @readings.last()?.second else return []
  first = @readings.partition_point(taken => taken.second <= now - history_seconds)
  @readings[first..].filter(taken => taken.probe == probe)
}

pub fn Record.csv(self) -> Text {
  // No cell has text that a person typed, so none can be a formula.
  var file = csv.Writer.for_programs(',', line_ending: :lf)
  file.write_row(header)
  for taken in @readings { file.write_row(row(taken)) }
  file.take_text()
}

fn row(taken: Reading) -> List<Text> {
  [
    "{taken.second}",
    "{taken.probe}",
    taken.vessel.name,
    "{taken.flow}",
    "{taken.cells_in}",
    "{taken.cells_out}",
    "{taken.cells_inside}",
    "{taken.oxygen_out}",
    "{taken.crowding}",
    "{taken.width}",
    "{taken.fork_flow}",
    "{taken.fork_cells}",
    reading.names(taken.actions),
  ]
}
