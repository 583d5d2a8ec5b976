// The red cells in one vessel, in order from its inlet to its outlet. Distances are whole
// nanometers. Other modules can only change a Lane through these methods, so whatever they do, no
// cell can pass another.

pub const most_oxygen = 4

pub type Oxygen = Int where 0 <= it <= most_oxygen

// `at` is measured from the inlet. A cell that's past an end is waiting in the junction there.
pub data Cell { id: Size, at: Int, oxygen: Oxygen }

// The ends are named for the usual flow, but blood can run either way.
pub type End = inlet | outlet

pub fn End.opposite(self) -> End {
  if self == :inlet { :outlet } else { :inlet }
}

pub fn nanometers(micrometers: F64) -> Size {
  (micrometers * 1000.0).to_int_clamped(0, 1_000_000_000)
}

pub type Spacing = Int where it >= 1

// The cells that have ever come into a lane by each end, those that have left it by either, and the
// units of oxygen that those held as they left.
pub data Counts { by_inlet: Int = 0, by_outlet: Int = 0, left: Int = 0, oxygen_left: Int = 0 }

pub fn Counts.entered(self) -> Int { @by_inlet + @by_outlet }

pub fn Counts.entered_by(self, end: End) -> Int {
  if end == :inlet { @by_inlet } else { @by_outlet }
}

// Whether just one more cell has been counted in since, by this end.
pub spec fn Counts.is_one_more_in(self, earlier: Counts, end: End) -> Bool {
  @entered_by(end) == earlier.entered_by(end) + 1
    and @entered_by(end.opposite()) == earlier.entered_by(end.opposite())
    and (@left, @oxygen_left) == (earlier.left, earlier.oxygen_left)
}

// Whether just this cell has been counted out since.
pub spec fn Counts.is_one_more_out(self, earlier: Counts, cell: Cell) -> Bool {
  @left == earlier.left + 1
    and @oxygen_left == earlier.oxygen_left + cell.oxygen
    and (@by_inlet, @by_outlet) == (earlier.by_inlet, earlier.by_outlet)
}

// `held_up` is how far the plasma has run since the front cell began to wait in the junction.
pub type Lane {
  pub readonly length: Size,
  pub readonly spacing: Spacing,
  pub readonly cells: List<Cell> = [],
  pub readonly counts: Counts = Counts {},
  pub readonly held_up: Int = 0,
}
  // Each cell is a full spacing beyond the one before it in the list.
  claim every k in 1..@cells.size { @cells[k - 1].at + @spacing <= @cells[k].at }
  claim every method { @length == old @length and @spacing == old @spacing }
  // No cell comes or goes without being counted, and nothing else is.
  claim @counts.by_inlet + @counts.by_outlet - @counts.left == @cells.size
  claim every method except [enter, leave] { @counts == old @counts }

pub fn Lane.new(length: Size, spacing: Spacing) -> Lane { Lane { length, spacing } }

// The units of oxygen in all of the lane's cells.
pub spec fn Lane.oxygen(self) -> Int { @cells.sum(cell => cell.oxygen) }

// Whether the same cells are in the same order, with the same oxygen, wherever they've moved to.
pub spec fn Lane.has_same_file(self, other: Lane) -> Bool {
  @cells.size == other.cells.size and every k in 0..@cells.size {
    @cells[k].id == other.cells[k].id and @cells[k].oxygen == other.cells[k].oxygen
  }
}

// Whether the same cells are in the same places, whatever oxygen they now hold.
pub spec fn Lane.has_stood_still(self, earlier: Lane) -> Bool {
  @cells.size == earlier.cells.size and every k in 0..@cells.size {
    @cells[k].id == earlier.cells[k].id and @cells[k].at == earlier.cells[k].at
  }
}

// Whether each cell has gone no farther than `distance` toward this end, and none has gone back.
pub spec fn Lane.has_drifted(self, earlier: Lane, toward: End, distance: Int) -> Bool {
  @cells.size == earlier.cells.size and every k, cell in @cells {
    moved = cell.at - earlier.cells[k].at
    if toward == :outlet { 0 <= moved <= distance } else { -distance <= moved <= 0 }
  }
}

// Whether this lane's file is that of `rest`, with one more cell at this end of it.
pub spec fn Lane.is_joined(self, rest: Lane, end: End, cell: Cell) -> Bool {
  place = if end == :inlet { 0 } else { rest.cells.size }
  @cells.size == rest.cells.size + 1
    and @cells.without(place) == rest.cells
    and @cells[place].id == cell.id
    and @cells[place].oxygen == cell.oxygen
}

// Some cells are stiffer than others and lag behind the plasma, so trains form behind them.
fn Cell.stride(self, distance: Size) -> Size {
  claim distance / 2 <= result <= distance

  distance - distance / 64 * (@id % 8)
}

// Carries the cells toward one end, as the plasma moves by `distance`. Each stops short of the cell
// ahead, and the first goes no more than `distance` past the end.
pub fn Lane.advance(edit self, toward: End, distance: Size) {
  claim @has_same_file(old self)
  claim @oxygen() == (old self).oxygen()
  claim @has_drifted(old self, toward, distance)

  is_waiting = @nearest(toward) is some(cell) and @depth(cell, toward) < 0
  @held_up = if is_waiting { @held_up + distance } else { 0 }
  match toward {
    :inlet => @advance_to_inlet(distance)
    :outlet => @advance_to_outlet(distance)
  }
}

fn Lane.advance_to_inlet(edit self, distance: Size) {
  var limit = -distance
  for k in 0..@cells.size {
    edit cell = @cells[k]
    cell.at = min(cell.at, max(cell.at - cell.stride(distance), limit))
    limit = cell.at + @spacing
  }
}

fn Lane.advance_to_outlet(edit self, distance: Size) {
  var limit = @length + distance
  for k in reverse 0..@cells.size {
    edit cell = @cells[k]
    cell.at = max(cell.at, min(cell.at + cell.stride(distance), limit))
    limit = cell.at - @spacing
  }
}

// The cell that's nearest to an end.
pub fn Lane.nearest(self, end: End) -> read Cell? {
  if end == :inlet { @cells.first() } else { @cells.last() }
}

// How far a cell is inside an end. It's negative once the cell has gone past.
pub fn Lane.depth(self, cell: Cell, end: End) -> Int {
  if end == :inlet { cell.at } else { @length - cell.at }
}

// The id of the cell that has gone past this end, and how far it has gone.
pub fn Lane.arrival(self, end: End) -> (Size, Int)? {
  cell = try @nearest(end)
  depth = @depth(cell, end)
  if depth < 0 { (cell.id, -depth) } else { none }
}

// How deep a newcomer could go at this end. It's negative if there's no room for one.
pub fn Lane.room(self, end: End) -> Int {
  cell = @nearest(end) else return @length
  @depth(cell, end) - @spacing
}

// Puts a cell in at one end, behind every cell that's there already.
pub fn Lane.enter(edit self, end: End, id: Size, oxygen: Oxygen, depth: Int) {
  require depth <= @room(end)
  claim if end == :inlet {
    @cells == [Cell { id, oxygen, at: depth }] + old @cells
  } else {
    @cells == old @cells + [Cell { id, oxygen, at: @length - depth }]
  }

  claim @counts.is_one_more_in(old @counts, end)

  match end {
    :inlet => {
      @cells.insert(0, Cell { id, oxygen, at: depth })
      @counts.by_inlet += 1
    }
    :outlet => {
      @cells.push(Cell { id, oxygen, at: @length - depth })
      @counts.by_outlet += 1
    }
  }
}

// Takes out the cell that's nearest to an end.
pub fn Lane.leave(edit self, end: End) -> Cell {
  require @cells.size > 0
  claim old @cells == if end == :inlet { [result] + @cells } else { @cells + [result] }
  claim @counts.is_one_more_out(old @counts, result)

  cell = @cells.remove(if end == :inlet { 0 } else { @cells.size - 1 })
  @held_up = 0
  @counts.left += 1
  @counts.oxygen_left += cell.oxygen
  cell
}

pub fn Lane.set_oxygen(edit self, place: Size, oxygen: Oxygen) {
  require place < @cells.size
  claim @cells == (old @cells).with_item_at(place, Cell { ..(old @cells)[place], oxygen })

  @cells[place].oxygen = oxygen
}
