// Every red cell and all of the oxygen in the world. The rest of the program only proposes moves
// and exchanges. These methods decide, so the rules here hold whatever is proposed.
import ./lane { End, Lane, Oxygen, Spacing, most_oxygen }

// A red cell deals in whole units of oxygen. Tissue shares and burns it in much smaller sips.
pub const sips_per_unit = 10_000

// What a patch of tissue holds when it's as rich as a full red cell.
pub const full_store = 8 * sips_per_unit

pub type Store = Int where 0 <= it <= full_store

// `stores` has the oxygen in each patch of tissue. It's counted in sips, as `used` is, and `loaded`
// is counted in units.
pub type Circulation {
  pub readonly lanes: List<Lane>,
  pub readonly stores: List<Store>,
  pub readonly cell_count: Int,
  pub readonly loaded: Int,
  pub readonly used: Int = 0,
}
  // No red cell is ever made or lost.
  claim @lanes.sum(file => file.cells.size) == @cell_count
  // The oxygen that's been loaded is all carried, stored or used.
  claim @loaded * sips_per_unit
    == @lanes.sum(file => file.oxygen()) * sips_per_unit + @stores.sum() + @used
  // The ledger only runs forward.
  claim every method { @follows(old self) }
  // Oxygen has one way into the cells, one way from them to the tissue, and one way out of that.
  claim every method except [load] { @loaded == old @loaded }
  claim every method except [release] { @delivered() == (old self).delivered() }
  claim every method except [burn] { @used == old @used }
  // Only seeping moves it from one patch to another.
  claim every method except [release, burn, seep] { @stores == old @stores }
  // Nothing else changes which cells are in a lane, their order, or what each of them holds.
  claim every method except [cross, load, release] {
    every k, file in old @lanes { k < @lanes.size and @lanes[k].has_same_file(file) }
  }
  // Nothing else moves a cell.
  claim every method except [advance, cross] {
    every k, file in old @lanes { k < @lanes.size and @lanes[k].has_stood_still(file) }
  }
  // A cell is only counted as it crosses.
  claim every method except [cross] {
    every k, file in old @lanes { k < @lanes.size and @lanes[k].counts == file.counts }
  }

// Whether neither "loaded" nor "used" has fallen since.
pub spec fn Circulation.follows(self, earlier: Circulation) -> Bool {
  @loaded >= earlier.loaded and @used >= earlier.used
}

// All of the sips that the tissue has ever had.
spec fn Circulation.delivered(self) -> Int { @stores.sum() + @used }

// Whether each cell and all of the oxygen are just as they were. There may be new, empty lanes.
pub spec fn Circulation.is_untouched(self, earlier: Circulation) -> Bool {
  (@stores, @loaded, @used) == (earlier.stores, earlier.loaded, earlier.used)
    and @lanes.size >= earlier.lanes.size
    and every k, file in @lanes {
      if k < earlier.lanes.size { file == earlier.lanes[k] } else { file.cells.is_empty() }
    }
}

// Each patch starts half full. The oxygen that's there at the start counts as loaded.
pub fn Circulation.new(take lanes: List<Lane>, patch_count: Size) -> Circulation {
  claim result.lanes == old lanes
  claim result.used == 0 and result.stores.size == patch_count

  cell_count = lanes.sum(file => file.cells.size)
  loaded = oxygen_in(lanes) + patch_count * (full_store / 2 / sips_per_unit)
  Circulation { lanes, stores: List.filled(patch_count, full_store / 2), cell_count, loaded }
}

// Counts the units that the cells are carrying.
pub fn oxygen_in(lanes: [Lane]) -> Int {
  claim result == lanes.sum(file => file.oxygen())

  var total = 0
  for file in lanes { total += file.cells.sum(cell => cell.oxygen) }
  total
}

// ## Moving

// Adds a lane with no cells in it.
pub fn Circulation.add_lane(edit self, length: Size, spacing: Spacing) {
  claim identical(self, Circulation { ..old self, lanes: @lanes })
  claim @lanes == old @lanes + [Lane(length, spacing)]

  @lanes.push(Lane(length, spacing))
}

pub fn Circulation.advance(edit self, vessel: Size, toward: End, distance: Size) {
  require vessel < @lanes.size
  claim identical(self, Circulation { ..old self, lanes: @lanes })
  claim @lanes == (old @lanes).with_item_at(vessel, @lanes[vessel])
  claim @lanes[vessel].has_same_file((old @lanes)[vessel])
  claim @lanes[vessel].has_drifted((old @lanes)[vessel], toward, distance)

  @lanes[vessel].advance(toward, distance)
}

// One end of one vessel.
pub data Mouth { vessel: Size, end: End }

// Whether a cell has come all the way to this mouth, and out into the junction.
pub spec fn Circulation.has_cell_past(self, mouth: Mouth) -> Bool {
  file = @lanes.get(mouth.vessel) else return false
  if file.cells.is_empty() { return false }
  match mouth.end {
    :inlet => file.cells[0].at < 0
    :outlet => file.cells[file.cells.size - 1].at > file.length
  }
}

// Moves the cell that's nearest to one mouth into another, as far as `depth` if there's room for
// that. Returns false if there's no cell to move, or no room at all. A negative depth lets the cell
// join the back of the file that far out in the junction.
pub fn Circulation.cross(edit self, from: Mouth, to: Mouth, depth: Int) -> Bool {
  require from.vessel < @lanes.size and to.vessel < @lanes.size and from.vessel != to.vessel
  spec source = (old @lanes)[from.vessel]
  spec target = (old @lanes)[to.vessel]
  claim identical(self, Circulation { ..old self, lanes: @lanes })
  claim result == (source.cells.size > 0 and target.room(to.end) >= min(depth, 0))
  claim result or @lanes == old @lanes
  claim if result and source.nearest(from.end) is some(cell) {
    source.is_joined(@lanes[from.vessel], from.end, cell)
      and @lanes[to.vessel].is_joined(target, to.end, cell)
  }

  // It's counted once out of one lane, and once into the other.
  claim if result and source.nearest(from.end) is some(cell) {
    @lanes[from.vessel].counts.is_one_more_out(source.counts, cell)
      and @lanes[to.vessel].counts.is_one_more_in(target.counts, to.end)
  }

  claim if result and @lanes[to.vessel].nearest(to.end) is some(cell) {
    target.depth(cell, to.end) == min(depth, target.room(to.end))
  }

  claim every k in 0..@lanes.size {
    k == from.vessel or k == to.vessel or @lanes[k] == (old @lanes)[k]
  }

  room = @lanes[to.vessel].room(to.end)
  if room < min(depth, 0) or @lanes[from.vessel].cells.is_empty() { return false }
  cell = @lanes[from.vessel].leave(from.end)
  @lanes[to.vessel].enter(to.end, cell.id, cell.oxygen, min(depth, room))
  true
}

// ## Oxygen

// Gives the cell at this place in a lane one more unit from the air, unless it's full.
pub fn Circulation.load(edit self, vessel: Size, place: Size) {
  require vessel < @lanes.size and place < @lanes[vessel].cells.size
  spec held = (old @lanes)[vessel].cells[place].oxygen
  claim @lanes[vessel].cells[place].oxygen == min(held + 1, 4)
  claim only_oxygen_changed(old @lanes, @lanes, vessel, place)
  claim identical(self, Circulation { ..old self, lanes: @lanes, loaded: @loaded })

  oxygen = @lanes[vessel].cells[place].oxygen
  if oxygen == most_oxygen { return }
  @lanes[vessel].set_oxygen(place, oxygen + 1)
  @loaded += 1
}

// Hands one unit from a cell to a patch, unless that would make the patch richer than the cell was.
// To be rich is to hold a large share of what you could.
pub fn Circulation.release(edit self, vessel: Size, place: Size, patch: Size) -> Bool {
  require vessel < @lanes.size and place < @lanes[vessel].cells.size and patch < @stores.size
  spec held = (old @lanes)[vessel].cells[place].oxygen
  spec stored = (old @stores)[patch]

  // Oxygen only goes to tissue that's poorer than the cell.
  claim if result { stored * 4 < held * full_store }

  // Tissue that's at least an eighth poorer is never refused.
  claim if stored * 8 + full_store <= 2 * held * full_store { result }
  claim if result {
    @lanes[vessel].cells[place].oxygen == held - 1
      and @stores[patch] == stored + sips_per_unit
      and @stores == (old @stores).with_item_at(patch, @stores[patch])
  } else {
    identical(self, old self)
  }

  claim only_oxygen_changed(old @lanes, @lanes, vessel, place)
  claim identical(self, Circulation { ..old self, lanes: @lanes, stores: @stores })

  oxygen = @lanes[vessel].cells[place].oxygen
  if @stores[patch] + sips_per_unit > oxygen * (full_store / most_oxygen) { return false }
  @lanes[vessel].set_oxygen(place, oxygen - 1)
  @stores[patch] += sips_per_unit
  true
}

// Whether nothing differs but the oxygen of the cell at this place.
spec fn only_oxygen_changed(before: [Lane], after: [Lane], vessel: Size, place: Size) -> Bool {
  require vessel < before.size and place < before[vessel].cells.size

  if after.size != before.size or after[vessel].cells.size <= place { return false }
  changed = lane.Cell { ..before[vessel].cells[place], oxygen: after[vessel].cells[place].oxygen }
  after == before.with_item_at(vessel, after[vessel])
    and after[vessel].cells == before[vessel].cells.with_item_at(place, changed)
}

// A patch uses as many sips as it wants, or as it has.
pub fn Circulation.burn(edit self, patch: Size, wanted: Size) {
  require patch < @stores.size
  claim @used == old @used + min(wanted, (old @stores)[patch])
  claim @stores == (old @stores).with_item_at(patch, @stores[patch])
  claim identical(self, Circulation { ..old self, stores: @stores, used: @used })

  sips = min(wanted, @stores[patch])
  @stores[patch] -= sips
  @used += sips
}

const seep_divisor = 24

// A little oxygen seeps from the richer of two patches to the poorer.
pub fn Circulation.seep(edit self, one: Size, other: Size) {
  require one < @stores.size and other < @stores.size
  spec low = min((old @stores)[one], (old @stores)[other])
  spec high = max((old @stores)[one], (old @stores)[other])
  claim low <= @stores[one] <= high and low <= @stores[other] <= high
  claim @stores == (old @stores).with_item_at(one, @stores[one]).with_item_at(other, @stores[other])
  claim identical(self, Circulation { ..old self, stores: @stores })

  sips = (@stores[one] - @stores[other]) / seep_divisor
  @stores[one] -= sips
  @stores[other] += sips
}
