// The kinds of vehicle, and what's known about each one on the road.
import ./grid { Cell, Lane, Side }
import ./horns { Temper }

// `pace` is the number of ticks that it takes to move one cell.
pub table Kind | length: Size | pace: Size | lane: Lane {
  scooter      | 1            | 2          | :curb
  cart         | 2            | 4          | :inner
  bus          | 4            | 3          | :inner
  ambulance    | 3            | 2          | :inner
}

// `serial` is an ambulance's number in its rush, from 1, and is 0 for other vehicles. Unlike a
// driver's id, it outlasts being pushed off the road.
pub data Trip { kind: Kind, from: Side, to: Side, serial: Size = 0 } where from != to

// Says whether this trip gets onto the road before another that was already waiting for room.
pub fn Trip.has_priority_over(self, other: Trip) -> Bool {
  @kind is :ambulance and (other.kind is not :ambulance or @serial < other.serial)
}

// All that can change about a vehicle without any risk of a collision.
pub data Driver {
  id: Int,
  trip: Trip,
  // The cells that it means to move into, in order.
  route: List<Cell> = [],
  // The ticks until it can move again.
  rest: Size = 0,
  // While it's backing out, its rear leads and its route ends behind its own stop line.
  is_backing: Bool = false,
  swerves: Size = 0,
  temper: Temper = Temper(),
}

pub fn Driver.note_move(edit self) {
  _ = @route.remove(0)
  slowdown = if @is_backing { 2 } else { 1 }
  @rest = slowdown * @trip.kind.pace - 1
  @temper.roll(has_gained_cell: not @is_backing)
}

pub fn Driver.note_rest(edit self) {
  require @rest > 0

  @rest -= 1
  @temper.roll(has_gained_cell: false)
}

// The first of its cells is the end that leads, and the others follow in its track.
pub data Vehicle { cells: Body, driver: Driver }

pub type Body = List<Cell> where it.size > 0

// Makes a vehicle in its lane, `back` cells short of the stop line.
pub fn Vehicle.new(id: Int, trip: Trip, back: Int) -> Vehicle {
  cells = List.filled_by(trip.kind.length, i => grid.way_in(trip.from, trip.kind.lane, back + i))
  Vehicle { cells, driver: Driver { id, trip } }
}

// Returns the way that its leading end points. A scooter turns on the spot, to face its route.
pub fn Vehicle.heading(self) -> Side {
  direction = match (@cells.get(1), @driver.route.first()) {
    (some(behind), _) => behind.direction_to(@cells[0])
    (none, some(next)) => @cells[0].direction_to(next)
    (none, none) => @driver.trip.from.opposite()
  }

  direction else panic("a vehicle's cells and its route are joined up")
}

// Says whether all of it is still behind its stop line.
pub fn Vehicle.is_queued(self) -> Bool {
  not @driver.is_backing and @cells[0].road() == @driver.trip.from
}

// Says whether its nose has left the junction on its way out, even if its tail hasn't.
pub fn Vehicle.has_crossed(self) -> Bool {
  not @driver.is_backing and @cells[0].road() == @driver.trip.to
}

pub fn Vehicle.is_at_stop_line(self) -> Bool {
  @is_queued() and @cells[0] == grid.way_in(@driver.trip.from, @driver.trip.kind.lane, 0)
}
