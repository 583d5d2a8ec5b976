// The figures that the page shows. Each is counted afresh and none is worked out from the others,
// so a class can check the sum for themselves.
import ../body/network { Network }
import ../rules/circulation { Circulation, sips_per_unit }
import ../rules/lane { Lane }
import ./tissue { hunger }

// `cells_holding` has the number of cells with no oxygen, with one unit, and so on.
pub data Tally {
  cells_holding: List<Int>,
  loaded: Int,
  carried: Int,
  stored: Int,
  used: Int,
  hungry_percent: Int,
}

pub fn Tally.of(blood: Circulation) -> Tally {
  // The sum still comes out in whole units, since one part is rounded down and the other up.
  claim result.loaded == result.carried + result.stored + result.used

  // Each figure is the ledger's own, to within a unit.
  claim result.loaded == blood.loaded
  claim result.carried == blood.lanes.sum(file => file.oxygen())
  claim 0 <= result.used * sips_per_unit - blood.used < sips_per_unit

  // The census has every cell, under the oxygen that it holds.
  claim result.cells_holding.sum() == blood.cell_count
  claim every units, count in result.cells_holding { count == holding(blood.lanes, units) }

  Tally {
    cells_holding: count_by_oxygen(blood),
    loaded: blood.loaded,
    carried: circulation.oxygen_in(blood.lanes),
    stored: blood.stores.sum().floor_div(sips_per_unit),
    used: blood.used.ceil_div(sips_per_unit),
    hungry_percent: blood.stores.count(store => hunger(store) > 0.5) * 100
      / max(blood.stores.size, 1),
  }
}

// The number of cells that hold this many units.
spec fn holding(lanes: [Lane], units: Int) -> Int {
  lanes.sum(file => file.cells.count(cell => cell.oxygen == units))
}

fn count_by_oxygen(blood: Circulation) -> List<Int> {
  claim result.sum() == blood.cell_count
  claim every units, count in result { count == holding(blood.lanes, units) }

  var counts = List.filled(5, 0)
  for done, file in blood.lanes {
    invariant counts.sum() == blood.lanes[..done].sum(other => other.cells.size)

    spec earlier = counts
    for place, cell in file.cells {
      invariant counts.size == earlier.size and counts.sum() == earlier.sum() + place
      invariant every units, count in counts {
        count == earlier[units] + file.cells[..place].count(other => other.oxygen == units)
      }

      counts[cell.oxygen] += 1
    }
  }

  counts
}

// The cells that are out of sight in bypasses that have been taken out.
pub fn cells_to_come_back(body: Network, blood: Circulation) -> Int {
  proved require blood.lanes.size == body.vessels.size
  claim result + cells_in_body(body, blood.lanes) == blood.cell_count

  body.taken_out.sum(k => blood.lanes[k].cells.size)
}

// The cells in the vessels that are still in the body.
spec fn cells_in_body(body: Network, lanes: [Lane]) -> Int {
  range_list(0, lanes.size).sum(k => if body.has(k) { lanes[k].cells.size } else { 0 })
}
