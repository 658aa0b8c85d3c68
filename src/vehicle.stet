// The kinds of vehicle, and what's known about each one on the road.
import ./grid { Cell, Lane, Side }

// `pace` is the number of ticks that it takes to move one cell.
pub table Kind | length: Size | pace: Size | lane: Lane {
  scooter      | 1            | 2          | :curb
  cart         | 2            | 4          | :inner
  bus          | 4            | 3          | :inner
}

pub data Trip { kind: Kind, from: Side, to: Side }

// All that can change about a vehicle without any risk of a collision.
pub data Driver {
  id: Int,
  trip: Trip,
  // The cells that it means to move into, in order.
  route: List<Cell> = [],
}

// The first of its cells is the end that leads, and the others follow in its track.
pub data Vehicle { cells: Body, driver: Driver }

pub type Body = List<Cell> where it.size > 0
