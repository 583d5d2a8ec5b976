// The figures that the page shows. Each is counted afresh and none is worked out from the others,
// so a class can check the sum for themselves.
import ../rules/circulation { Circulation, sips_per_unit }
import ./tissue { hunger }

// `cells_holding` has the number of cells with no oxygen, with one unit, and so on.
pub data Tally {
  cells_holding: List<Int>,
  loaded: Int,
  carried: Int,
  stored: Int,
  used: Int,
  hungry_percent: Int,
}

pub fn Tally.of(blood: Circulation) -> Tally {
  // The sum still comes out in whole units, since one part is rounded down and the other up.
  claim result.loaded == result.carried + result.stored + result.used

  Tally {
    cells_holding: count_by_oxygen(blood),
    loaded: blood.loaded,
    carried: circulation.oxygen_in(blood.lanes),
    stored: blood.stores.sum().floor_div(sips_per_unit),
    used: blood.used.ceil_div(sips_per_unit),
    hungry_percent: blood.stores.count(store => hunger(store) > 0.5) * 100
      / max(blood.stores.size, 1),
  }
}

fn count_by_oxygen(blood: Circulation) -> List<Int> {
  var counts = List.filled(5, 0)
  for file in blood.lanes {
    for cell in file.cells { counts[cell.oxygen] += 1 }
  }

  counts
}
