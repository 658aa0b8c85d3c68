// How each kind of driver finds a way across the junction.
import ./course
import ./grid { Cell, Side, junction_size, junction_start, map_size }
import ./street { Spot, Street }
import ./vehicle { Driver, Kind, Trip, Vehicle }

// A driver takes the cheapest route. Each cell of it costs this much, plus what `dislikes` adds.
const step_cost = 10

// To wait on a vehicle that's waiting on you is this many times worse than other traffic.
const standoff_factor = 10

data Dislikes { turn: Size, wrong_side: Size, beside_cow: Size, traffic: Size }

// Scooters shave past the cow and dart through gaps, carts plod the long way round to keep left,
// and buses and ambulances swing wide with as few turns as they can.
table dislikes(kind: Kind) -> Dislikes {
  :scooter           => Dislikes { turn: 1, wrong_side: 0, beside_cow: 0, traffic: 60 }
  :cart              => Dislikes { turn: 4, wrong_side: 25, beside_cow: 2, traffic: 0 }
  :bus or :ambulance => Dislikes { turn: 30, wrong_side: 4, beside_cow: 15, traffic: 0 }
}

// In reverse, every kind just wants a clear way out.
const backing_dislikes = Dislikes { turn: 4, wrong_side: 0, beside_cow: 0, traffic: 20 }

fn taste_of(driver: Driver) -> Dislikes {
  if driver.is_backing { backing_dislikes } else { dislikes(driver.trip.kind) }
}

// Returns the cell by which a driver leaves the junction, and the one where the route ends. That's
// where all of the vehicle is off the screen, or behind its stop line if it's backing out.
fn goal_of(driver: Driver) -> (Cell, Cell) {
  Trip { kind, from, to, .. } = driver.trip
  if driver.is_backing {
    (grid.way_in(from, kind.lane, 0), grid.way_in(from, kind.lane, kind.length - 1))
  } else {
    (grid.way_out(to, kind.lane, 0), grid.way_out(to, kind.lane, junction_start + kind.length - 1))
  }
}

// Returns the cells that take a vehicle from where it is to its goal, or none if the cow and its
// own body leave it no way through.
pub fn plan(street: Street, vehicle: Vehicle) -> List<Cell>? {
  claim if course.is_well_placed(vehicle) and result is some(cells) {
    course.is_good_route(vehicle, cells, street.cow)
  }

  trip = vehicle.driver.trip
  (gate, end) = goal_of(vehicle.driver)

  var route = List<Cell>(), cell = vehicle.cells[0]
  if vehicle.is_queued() {
    stop_line = grid.way_in(trip.from, trip.kind.lane, 0)
    route = straight(cell, stop_line)
    cell = stop_line
  }

  if cell.road() != gate.road() {
    route += try crossing(street, vehicle, cell, gate)
    cell = gate
  }

  route + straight(cell, end)
}

// Returns the cells after `from`, up to and including `to`, which is in the same row or column.
fn straight(from: Cell, to: Cell) -> List<Cell> {
  (dx, dy) = ((to.x - from.x).sign(), (to.y - from.y).sign())
  List.filled_by(from.distance(to), i => Cell {
    x: from.x + dx * (i + 1),
    y: from.y + dy * (i + 1),
  })
}

// A route that the search has tried. `previous` is the position of the one that it extends.
data Trial { cell: Cell, heading: Side, cost: Int, previous: Size? }

spec fn is_open(cow: Spot, cell: Cell) -> Bool { cell.is_in_junction() and not cow.covers(cell) }

// Each trial but the first extends an earlier one that's short of the gate, by an open cell or the
// gate.
spec fn is_tree(trials: [Trial], cow: Spot, gate: Cell) -> Bool {
  every i in 0..trials.size {
    match trials[i].previous {
      none => i == 0
      some(previous) => previous < i
        and trials[previous].cell != gate
        and (trials[i].cell == gate or is_open(cow, trials[i].cell))
    }
  }
}

// Finds the cheapest cells from `start` to `gate`, by Dijkstra's algorithm.
fn crossing(street: Street, vehicle: Vehicle, start: Cell, gate: Cell) -> List<Cell>? {
  claim if start != gate and result is some(cells) {
    cells.size > 0
      and cells[cells.size - 1] == gate
      and every i in 0..cells.size - 1 { is_open(street.cow, cells[i]) }
  }

  tolls = entry_costs(street, vehicle)
  taste = taste_of(vehicle.driver)
  var trials = [Trial { cell: start, heading: vehicle.heading(), cost: 0, previous: none }].list()
  var open = Heap.of([(0, 0)], (a, b) => a < b), seen = Set<(Cell, Side)>()

  while open.pop((a, b) => a < b) is some((_, index)) {
    invariant trials.size > 0 and trials[0].cell == start and is_tree(trials, street.cow, gate)

    trial = trials[index]
    if trial.cell == gate { return cells_of(trials, index) }
    if not seen.add((trial.cell, trial.heading)) { continue }

    for heading in Side.all {
      cell = trial.cell.step(heading)
      toll = (if cell == gate { 0 } else { tolls.get(cell) }) else continue
      cost = trial.cost
        + toll
        + (if heading != trial.heading { taste.turn } else { 0 })
        + (if is_on_wrong_side(cell, heading) { taste.wrong_side } else { 0 })
      open.push((cost, trials.size), (a, b) => a < b)
      trials.push(Trial { cell, heading, cost, previous: index })
    }
  }

  none
}

// Returns the cost of each cell of the junction that this vehicle could drive into.
fn entry_costs(street: Street, vehicle: Vehicle) -> Map<Cell, Int> {
  claim every cell: Cell {
    if result.has(cell) { is_open(street.cow, cell) }
  }

  taste = taste_of(vehicle.driver)
  var costs = Map<Cell, Int>()
  for y in junction_start..junction_start + junction_size {
    for x in junction_start..junction_start + junction_size {
      cell = Cell { x, y }
      if street.cow.covers(cell) or vehicle.cells.has(cell) { continue }
      costs[cell] = step_cost + (if is_beside(street.cow, cell) { taste.beside_cow } else { 0 })
    }
  }

  for other in street.vehicles {
    is_facing = other.driver.route.first() is some(next) and vehicle.cells.has(next)
    toll = if is_facing { standoff_factor * taste.traffic } else { taste.traffic }
    for cell in other.cells {
      if edit costs.get(cell) is some(cost) { cost += toll }
    }
  }

  costs
}

fn is_beside(cow: Spot, cell: Cell) -> Bool { Side.all.any(side => cow.covers(cell.step(side))) }

// Traffic that keeps left has the middle of the junction on its right.
fn is_on_wrong_side(cell: Cell, heading: Side) -> Bool {
  right = grid.clockwise(heading)
  (map_size - 1 - 2 * cell.x) * right.dx + (map_size - 1 - 2 * cell.y) * right.dy < 0
}

fn cells_of(trials: [Trial], last: Size) -> List<Cell> {
  require last < trials.size
  claim every cow: Spot {
    if is_tree(trials, cow, trials[last].cell) and last > 0 {
      result.size > 0
        and result[result.size - 1] == trials[last].cell
        and every i in 0..result.size - 1 { is_open(cow, result[i]) }
    }
  }

  var cells = List<Cell>(), index = last
  while trials[index].previous is some(previous) {
    invariant if cells.size == 0 { index == last } else { cells[0] == trials[last].cell }
    invariant every cow: Spot {
      if is_tree(trials, cow, trials[last].cell) and cells.size > 0 {
        index < last
          and trials[index].cell != trials[last].cell
          and every i in 1..cells.size { is_open(cow, cells[i]) }
      }
    }

    cells.push(trials[index].cell)
    index = previous
  }

  cells.reversed()
}
