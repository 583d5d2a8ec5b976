import ./reading { Reading }

// A reading of an empty capillary whose blood is still.
pub fn blank(second: Int, probe: Int = 1) -> Reading {
  Reading {
    second,
    probe,
    vessel: :capillary,
    flow: 0,
    cells_in: 0,
    cells_out: 0,
    cells_inside: 0,
    oxygen_out: 0,
    crowding: 0,
    width: 100,
    fork_flow: 0,
    fork_cells: 0,
    actions: [],
  }
}
