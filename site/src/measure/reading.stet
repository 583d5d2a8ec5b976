// What one probe found in one second.
import ../body/anatomy { Kind }

// A flow, in picoliters a second. It's kept just as the record prints it, so that a class gets the
// cards' figures from the file.
pub type Picoliters = Decimal(3)

// What a student can do to the body, in the order that a reading lists them.
pub type Deed = work | rest | pinch | release | bypass | removal

pub fn names(deeds: [Deed]) -> Text { deeds.map(deed => deed.name).join(" ") }

// README.md says what each of these is. `crowding` and `width` are percents.
pub data Reading {
  second: Int,
  probe: Int,
  vessel: Kind,
  flow: Picoliters,
  cells_in: Int,
  cells_out: Int,
  cells_inside: Int,
  oxygen_out: Int,
  crowding: Int,
  width: Int,
  fork_flow: Picoliters,
  fork_cells: Int,
  actions: List<Deed>,
}
