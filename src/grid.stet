// The map: a square junction, and a road from each side. Traffic keeps to the left. The roads go on
// past the edge of the screen, so a queue always has room behind it.

// The screen shows this many cells each way.
pub const map_size = 22

// The junction is the cells from `junction_start` up to `junction_end`, each way.
pub const junction_start = 7
pub const junction_end = 15
pub const junction_size = junction_end - junction_start

const middle = map_size / 2

pub data Cell { x: Int, y: Int }

// A side of the junction, or the direction that leads to it.
pub table Side | dx: Int | dy: Int {
  north        | 0       | -1
  east         | 1       | 0
  south        | 0       | 1
  west         | -1      | 0
}

// Each road has these two lanes in, and the same two out.
pub table Lane | from_middle: Int {
  inner        | 0
  curb         | 1
}

pub table clockwise(side: Side) -> Side {
  :north => :east
  :east  => :south
  :south => :west
  :west  => :north
}

pub fn Side.opposite(self) -> Side { clockwise(clockwise(self)) }

pub fn Cell.step(self, toward: Side) -> Cell { Cell { x: @x + toward.dx, y: @y + toward.dy } }

pub fn Cell.distance(self, other: Cell) -> Int { (@x - other.x).abs() + (@y - other.y).abs() }

// Returns none unless the two cells are neighbors.
pub fn Cell.direction_to(self, other: Cell) -> Side? {
  Side.all.first_where(side => @step(side) == other)
}

pub fn Cell.is_in_junction(self) -> Bool {
  junction_start <= @x < junction_end and junction_start <= @y < junction_end
}

// Returns the side whose road this cell is on or beside, or none if it's in the junction.
pub fn Cell.road(self) -> Side? {
  if @y < junction_start { return :north }
  if @y >= junction_end { return :south }
  if @x < junction_start { return :west }
  if @x >= junction_end { return :east }
  none
}

pub fn Cell.is_on_screen(self) -> Bool { 0 <= @x < map_size and 0 <= @y < map_size }

pub fn Cell.is_paved(self) -> Bool {
  width = Lane.all.size
  @is_in_junction()
    or middle - width <= @x < middle + width
    or middle - width <= @y < middle + width
}

// Returns the cell of a lane into the junction that's `back` cells behind the one at its stop line.
pub fn way_in(side: Side, lane: Lane, back: Int) -> Cell {
  turn_from_north(Cell { x: middle + lane.from_middle, y: junction_start - 1 - back }, side)
}

// Returns the cell of a lane out of the junction that's `ahead` cells beyond its first.
pub fn way_out(side: Side, lane: Lane, ahead: Int) -> Cell {
  turn_from_north(Cell { x: middle - 1 - lane.from_middle, y: junction_start - 1 - ahead }, side)
}

// Turns the map about its middle, so that the north road lands on `side`.
table turn_from_north(cell: Cell, side: Side) -> Cell {
  _ | :north => cell
  _ | :east  => Cell { x: map_size - 1 - cell.y, y: cell.x }
  _ | :south => Cell { x: map_size - 1 - cell.x, y: map_size - 1 - cell.y }
  _ | :west  => Cell { x: cell.y, y: map_size - 1 - cell.x }
}

expect way_in(:north, :curb, 0) == Cell { x: 12, y: 6 }
expect way_out(:east, :inner, 2) == Cell { x: 17, y: 10 }

test "each lane in starts at the junction, and lines up with the lane out across from it" {
  side = each(Side.all)
  lane = each(Lane.all)
  var cell = way_in(side, lane, 0)
  expect cell.is_paved() and not cell.is_in_junction() and cell.road() == side
  expect cell.direction_to(way_in(side, lane, 1)) == side
  for _ in 0..junction_size {
    cell = cell.step(side.opposite())
    expect cell.is_in_junction()
  }

  expect cell.step(side.opposite()) == way_out(side.opposite(), lane, 0)
}
