// What it means for a vehicle to be on course, for the proofs. Nothing here runs, and it measures
// the map for itself, so that a slip in grid's lanes can't change the claims too.
import ./grid { Cell, Side }
import ./street { Spot }
import ./vehicle { Trip, Vehicle }

// How far a cell is up this side's road. It's 0 at the stop line, and negative past it.
pub spec fn behind(side: Side, cell: Cell) -> Int {
  match side {
    :north => 6 - cell.y
    :east => cell.x - 15
    :south => cell.y - 15
    :west => 6 - cell.x
  }
}

// Which lane of this side's road a cell lines up with: 0 and 1 lead in, and -1 and -2 lead out.
pub spec fn across(side: Side, cell: Cell) -> Int {
  match side {
    :north => cell.x - 11
    :east => cell.y - 11
    :south => 10 - cell.x
    :west => 10 - cell.y
  }
}

// A cell's place in the lane where this trip queues, from 0 at the stop line. It's -1 anywhere
// else.
pub spec fn place(trip: Trip, cell: Cell) -> Int {
  if across(trip.from, cell) == trip.kind.lane.from_middle {
    max(behind(trip.from, cell), -1)
  } else {
    -1
  }
}

// The place of a vehicle's leading end.
pub spec fn lead(driven: Vehicle) -> Int { place(driven.driver.trip, driven.cells[0]) }

// A trip keeps to its lane in, the junction, and its lane out.
pub spec fn is_on_way(trip: Trip, cell: Cell) -> Bool {
  place(trip, cell) >= 0
    or cell.is_in_junction()
    or (behind(trip.to, cell) >= 0 and across(trip.to, cell) == -1 - trip.kind.lane.from_middle)
}

// Whatever part of it is in its lane in lies straight along it, with no gaps. If it's backing out,
// it hasn't gone further than it has to.
pub spec fn is_well_placed(driven: Vehicle) -> Bool {
  (cells, trip) = (driven.cells, driven.driver.trip)
  last = cells.size - 1
  cells.size == trip.kind.length
    and (every i in 0..cells.size { is_on_way(trip, cells[i]) })
    and if driven.driver.is_backing {
      lead(driven) <= last
        and every i in 0..cells.size { place(trip, cells[i]) == max(lead(driven) - i, -1) }
    } else {
      every i in 0..cells.size {
        place(trip, cells[i]) == max(place(trip, cells[last]) - (last - i), -1)
      }
    }
}

// A route avoids the cow. Going forward, it takes each cell up to the stop line, crosses that, and
// never comes back. Backing out, it ends just as the whole vehicle is behind that line.
pub spec fn is_good_route(driven: Vehicle, route: [Cell], cow: Spot) -> Bool {
  trip = driven.driver.trip
  (every i in 0..route.size { is_on_way(trip, route[i]) and not cow.covers(route[i]) })
    and if driven.driver.is_backing {
      first = trip.kind.length - route.size
      lead(driven) == max(first - 1, -1)
        and every i in 0..route.size { place(trip, route[i]) == max(first + i, -1) }
    } else {
      route.size > lead(driven)
        and every i in 0..route.size { place(trip, route[i]) == max(lead(driven) - 1 - i, -1) }
    }
}

pub spec fn is_on_course(driven: Vehicle, cow: Spot) -> Bool {
  is_well_placed(driven) and is_good_route(driven, driven.driver.route, cow)
}

// All of it is behind its stop line, and it isn't still backing out.
pub spec fn is_in_queue(driven: Vehicle) -> Bool {
  not driven.driver.is_backing
    and every cell in driven.cells { behind(driven.driver.trip.from, cell) >= 0 }
}

// Its nose is on the road that it leaves by.
pub spec fn has_crossed(driven: Vehicle) -> Bool {
  not driven.driver.is_backing and behind(driven.driver.trip.to, driven.cells[0]) >= 0
}

pub proof fn queued_is_in_lane(driven: Vehicle) {
  require is_well_placed(driven)
  claim driven.is_queued() == is_in_queue(driven)
  claim driven.is_queued() == (not driven.driver.is_backing and lead(driven) >= 0)
  claim if driven.is_queued() {
    every cell in driven.cells { place(driven.driver.trip, cell) >= lead(driven) }
  }
}

// Only those who queue in a lane ever use it.
proof fn lane_is_private(mine: Trip, theirs: Trip, cell: Cell) {
  require place(mine, cell) >= 0, is_on_way(theirs, cell)
  claim theirs.from == mine.from and theirs.kind.lane == mine.kind.lane
}

// If a vehicle is on one cell of a lane and not on the cell ahead of that, it's queued just there.
proof fn is_next_in_lane(trip: Trip, ahead: Cell, cell: Cell, driven: Vehicle) {
  require place(trip, ahead) >= 0, place(trip, cell) == place(trip, ahead) + 1
  require is_well_placed(driven), driven.cells.has(cell), not driven.cells.has(ahead)
  claim driven.is_queued() and driven.cells[0] == cell and lead(driven) == place(trip, cell)

  lane_is_private(trip, driven.driver.trip, cell)

  // No part of it is at the place ahead, which the next step relies on.
  prove every i in 0..driven.cells.size {
    place(driven.driver.trip, driven.cells[i]) != place(trip, ahead)
  }

  // Otherwise the next cell of its body would be on `ahead`.
  if driven.cells.find(cell) is some(i) {
    neighbor = if driven.driver.is_backing { i + 1 } else { i - 1 }
    prove if 0 <= neighbor < driven.cells.size {
      place(driven.driver.trip, driven.cells[neighbor]) == place(trip, ahead)
    }
  }
}

pub spec fn is_just_behind(driven: Vehicle, cell: Cell) -> Bool {
  place(driven.driver.trip, cell) == lead(driven) + driven.cells.size
}

// Whoever is right behind a queued vehicle is queued too.
pub proof fn follows_in_queue(queued: Vehicle, cell: Cell, other: Vehicle) {
  require is_well_placed(queued), queued.is_queued(), is_just_behind(queued, cell)
  require is_well_placed(other), other.cells.has(cell)
  require other == queued or not other.cells.has(queued.cells[queued.cells.size - 1])
  claim other.is_queued() and lead(other) > lead(queued)

  (trip, rear) = (queued.driver.trip, queued.cells[queued.cells.size - 1])
  is_next_in_lane(trip, rear, cell, other)
}

pub proof fn rolls_back(was: Vehicle, cell: Cell, now: Vehicle, cow: Spot) {
  require is_on_course(was, cow), was.is_queued(), is_just_behind(was, cell)
  require now.cells == was.cells[1..] + [cell]
  require now.driver.route == [was.cells[0]] + was.driver.route
  require now.driver.trip == was.driver.trip, not now.driver.is_backing
  claim is_on_course(now, cow) and now.is_queued()
}

// A queued vehicle is only ever in the way of one that's behind it, or one that's backing into its
// lane.
pub proof fn blocked_by_queue(driven: Vehicle, other: Vehicle, cow: Spot) {
  require is_on_course(driven, cow), is_well_placed(other)
  require driven.driver.route.size > 0, other.cells.has(driven.driver.route[0])
  claim if other.is_queued() {
    driven.driver.trip.from == other.driver.trip.from
      and (driven.driver.is_backing or (driven.is_queued() and lead(driven) > lead(other)))
  }
}

// It's the front of a queue that's in the way of a vehicle that has left its own.
pub proof fn backs_onto_front(driven: Vehicle, other: Vehicle, cow: Spot) {
  require is_on_course(driven, cow),
    not is_in_queue(driven),
    is_well_placed(other),
    is_in_queue(other)
  require driven.driver.route.size > 0, other.cells.has(driven.driver.route[0])
  require not other.cells.has(driven.cells[0])
  claim driven.driver.is_backing and other.cells[0] == driven.driver.route[0]

  if lead(driven) >= 0 {
    is_next_in_lane(driven.driver.trip, driven.cells[0], driven.driver.route[0], other)
  }
}

// A move along its route takes a vehicle out of its queue only from the stop line.
pub proof fn moves_on(was: Vehicle, now: Vehicle, cow: Spot) {
  require is_on_course(was, cow), was.driver.route.size > 0
  require now.cells == [was.driver.route[0]] + was.cells[..was.cells.size - 1]
  require now.driver.route == was.driver.route[1..]
  require now.driver.trip == was.driver.trip, now.driver.is_backing == was.driver.is_backing
  claim is_on_course(now, cow)
  claim is_in_queue(now) == (is_in_queue(was) and not was.is_at_stop_line())
}
