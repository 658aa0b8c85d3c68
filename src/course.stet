// What it means for a vehicle to be on course, for the proofs. Nothing here runs, and it measures
// the map for itself, so that a slip in grid's lanes can't change the claims too.
import ./grid { Cell, Side }
import ./street { Spot }
import ./vehicle { Trip, Vehicle }

// How far a cell is up this side's road. It's 0 at the stop line, and negative past it.
pub spec fn behind(side: Side, cell: Cell) -> Int {
  match side {
    :north => 6 - cell.y
    :east => cell.x - 15
    :south => cell.y - 15
    :west => 6 - cell.x
  }
}

// Which lane of this side's road a cell lines up with: 0 and 1 lead in, and -1 and -2 lead out.
pub spec fn across(side: Side, cell: Cell) -> Int {
  match side {
    :north => cell.x - 11
    :east => cell.y - 11
    :south => 10 - cell.x
    :west => 10 - cell.y
  }
}

// A cell's place in the lane where this trip queues, from 0 at the stop line. It's -1 anywhere
// else.
pub spec fn place(trip: Trip, cell: Cell) -> Int {
  if across(trip.from, cell) == trip.kind.lane.from_middle {
    max(behind(trip.from, cell), -1)
  } else {
    -1
  }
}

// A trip keeps to its lane in, the junction, and its lane out.
pub spec fn is_on_way(trip: Trip, cell: Cell) -> Bool {
  place(trip, cell) >= 0
    or cell.is_in_junction()
    or (behind(trip.to, cell) >= 0 and across(trip.to, cell) == -1 - trip.kind.lane.from_middle)
}

// Whatever part of it is in its lane in lies straight along it, with no gaps. If it's backing out,
// it hasn't gone further than it has to.
pub spec fn is_well_placed(driven: Vehicle) -> Bool {
  (cells, trip) = (driven.cells, driven.driver.trip)
  last = cells.size - 1
  cells.size == trip.kind.length
    and (every i in 0..cells.size { is_on_way(trip, cells[i]) })
    and if driven.driver.is_backing {
      place(trip, cells[0]) <= last
        and every i in 0..cells.size { place(trip, cells[i]) == max(place(trip, cells[0]) - i, -1) }
    } else {
      every i in 0..cells.size {
        place(trip, cells[i]) == max(place(trip, cells[last]) - (last - i), -1)
      }
    }
}

// A route avoids the cow. Going forward, it takes each cell up to the stop line, and never comes
// back. Backing out, it ends just as the whole vehicle is behind that line.
pub spec fn is_good_route(driven: Vehicle, route: [Cell], cow: Spot) -> Bool {
  trip = driven.driver.trip
  lead = place(trip, driven.cells[0])
  (every i in 0..route.size { is_on_way(trip, route[i]) and not cow.covers(route[i]) })
    and if driven.driver.is_backing {
      first = trip.kind.length - route.size
      lead == max(first - 1, -1)
        and every i in 0..route.size { place(trip, route[i]) == max(first + i, -1) }
    } else {
      every i in 0..route.size { place(trip, route[i]) == max(lead - 1 - i, -1) }
    }
}
