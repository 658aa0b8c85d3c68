// How vehicles arrive, queue, cross and leave, under the officer's signals.
part backing, blockers, proofs/closed_chains, proofs/emptying

import ./chains
import ./course
import ./grid { Cell, Lane, Side, junction_start }
import ./horns
import ./pushes { Pushes }
import ./routes
import ./signal { Signal }
import ./street { Spot, Street }
import ./vehicle { Driver, Trip, Vehicle }

// After this many swerves in one crossing, a scooter keeps to its route. So scooters can't dance
// around each other forever, in a jam that would never be declared a gridlock.
const max_swerves = 12

pub type Traffic {
  pub readonly street: Street,
  // These are in the order of the sides.
  pub readonly signals: [Signal; 4] = [:halt; 4],
  // Those who have arrived, but whose queue reaches past the edge of the screen.
  pub readonly backlog: List<Trip> = [],
  pub readonly arrived: Int = 0,
  pub readonly cleared: Int = 0,
  pub readonly pushed_off: Pushes = Pushes(),
  next_id: Int = 0,
}
  // No vehicle vanishes, or is counted twice.
  claim @arrived == @backlog.size + @street.vehicles.size + @cleared
  // Every vehicle is on course, so none is blocked by the cow.
  claim every driven in @street.vehicles { course.is_on_course(driven, @street.cow) }
  // Each vehicle has its own id, and the oldest comes first.
  claim every i in 0..@street.vehicles.size {
    id = @street.vehicles[i].driver.id
    id < @next_id and every j in 0..i { @street.vehicles[j].driver.id < id }
  }
  // Nobody crosses a stop line at a halt or a wait: whoever is over it was over it already.
  claim every method { @keeps_stop_lines(old self) }
  // A halt lasts until the officer beckons that side.
  claim every method except [beckon] {
    every side: Side {
      if (old self).signal(side) is :halt { @signal(side) is :halt }
    }
  }
  // Only the officer's keys and the passing of time change a signal.
  claim every method except [beckon, halt, back_out, tick] { @signals == old @signals }
  // While everyone is halted, only the cow can set back the emptying of the junction.
  claim every method except [move_cow] {
    if (old self).is_all_halted() { not (old self).is_emptier(self) }
  }
  // And until the junction is emptier, nobody in it stirs, so a closed chain lasts and is declared.
  claim every method except [move_cow] {
    if (old self).is_all_halted() and not @is_emptier(old self) { @keeps_places(old self) }
  }

pub spec fn Traffic.keeps_stop_lines(self, before: Traffic) -> Bool {
  every side: Side {
    every id: Int {
      if not before.is_beckoned(side) and @is_over_line(side, id) { before.is_over_line(side, id) }
    }
  }
}

spec fn Traffic.is_over_line(self, side: Side, id: Int) -> Bool {
  any driven in @street.vehicles {
    driven.driver.id == id and driven.driver.trip.from == side and not course.is_in_queue(driven)
  }
}

pub fn Traffic.new(cow: Spot) -> Traffic { Traffic { street: Street(cow) } }

pub fn Traffic.signal(self, side: Side) -> Signal { @signals[Int(side)] }

pub fn Traffic.is_beckoned(self, side: Side) -> Bool { @signal(side) is :go(_) }

pub fn Traffic.beckon(edit self, side: Side) {
  claim every other: Side {
    @signal(other) == if other == side { :go(grace: 0) } else { (old self).signal(other) }
  }

  @signals[Int(side)] = :go(grace: 0)
}

pub fn Traffic.halt(edit self, side: Side) {
  claim every other: Side {
    @signal(other) == if other == side { :halt } else { (old self).signal(other) }
  }

  @signals[Int(side)] = :halt
}

pub fn Traffic.arrive(edit self, trip: Trip) {
  join_backlog(edit @backlog, trip)
  @arrived += 1
}

fn join_backlog(edit backlog: List<Trip>, trip: Trip) {
  place = backlog.find_where(other => trip.has_priority_over(other)) else backlog.size
  backlog.insert(place, trip)
}

// Moves the cow, and sends everyone around her. Returns false, and changes nothing, if she'd tread
// on a vehicle or leave one with no way through. So she never blocks anyone.
pub fn Traffic.move_cow(edit self, to: Spot) -> Bool {
  from = @street.cow
  if not @street.move_cow(to) { return false }

  var new_routes = List<List<Cell>>()
  for index, driven in @street.vehicles {
    invariant new_routes.size == index
    invariant every i in 0..index { course.is_good_route(@street.vehicles[i], new_routes[i], to) }

    // Whoever is next to go needn't drive around where she used to be.
    is_stale = driven.is_at_stop_line() or driven.driver.route.any(cell => to.covers(cell))
    route = (if is_stale { routes.plan(@street, driven) } else { driven.driver.route }) else {
      if not @street.move_cow(from) { panic("she has only just left that spot") }
      return false
    }

    new_routes.push(route)
  }

  for index, route in new_routes {
    @street.edit_driver(index, (edit driver) => driver.route = route)
  }

  true
}

// Counts those who have yet to reach the junction from this side.
pub fn Traffic.queue_size(self, side: Side) -> Int {
  @backlog.count(trip => trip.from == side)
    + @street.vehicles.count(queued => queued.is_queued() and queued.driver.trip.from == side)
}

// Returns the noise of the horns that were sounded.
pub fn Traffic.tick(edit self) -> ignorable Size {
  claim result == Traffic.drive.calls.sum(call => call.result else 0)

  // A wait runs down by a tick, unless one of its vehicles was reversing before this tick or after.
  claim every side: Side {
    has_reversed = (old self).has_reverser(side) or @has_reverser(side)
    signal.follows((old self).signal(side), has_reversed, @signal(side))
  }

  // No approach goes by itself while one of its vehicles is reversing, or has only just stopped.
  claim every side: Side {
    if @is_beckoned(side) and not (old self).is_beckoned(side) {
      not (old self).has_reverser(side) and not @has_reverser(side)
    }
  }

  // There's no jam but a closed chain.
  claim if (old self).is_all_halted() and (old self).should_flow() { @is_emptier(old self) }

  // Someone can go, and will when their turn comes, unless another vehicle has gone first.
  spec start = self
  prove if @should_flow() {
    any index in 0..@street.vehicles.size { @can_go(index) }
  } by {
    @someone_can_go()
  }

  were_backing = Side.all.map(side => @is_backing_into(side))
  @pushed_off.tick()
  for side in Side.all {
    for lane in Lane.all { @admit(side, lane) }
  }

  // The oldest goes first, so that a queue moves off together.
  var noise: Size = 0
  for index in 0..@street.vehicles.size {
    invariant if start.is_all_halted() { not start.is_emptier(self) }
    invariant if start.is_all_halted() and not @is_emptier(start) { @keeps_places(start) }
    invariant if start.is_all_halted() and not @is_emptier(start) {
      every other: Size {
        if start.can_go(other) { other >= index and @can_go(other) }
      }
    }

    noise += @drive(index)
  }

  for index in reverse 0..@street.vehicles.size {
    if @street.vehicles[index].driver.route.is_empty() { @finish_route(index) }
  }

  // This comes after all the moves, so that a scooter can swerve before its chain is timed.
  for index in 0..@street.vehicles.size { @weave(index) }
  @clear_way_back()

  // This comes last, so that it sees anyone who has only just begun to reverse.
  for side in Side.all {
    has_reversed = were_backing[Int(side)] or @is_backing_into(side)
    @signals[Int(side)] = @signal(side).after_tick(has_reversed)
  }

  noise
}

fn Traffic.finish_route(edit self, index: Size) {
  require index < @street.vehicles.size
  proved require @street.vehicles[index].driver.route.is_empty()

  if @street.vehicles[index].driver.is_backing { return @rejoin_queue(index) }
  _ = @street.remove(index)
  @cleared += 1
}

// Brings the next vehicle for this lane to the edge of the screen, if there's room.
fn Traffic.admit(edit self, side: Side, lane: Lane) {
  claim @loses_no_way(old self)

  index = @backlog.find_where(trip => trip.from == side and trip.kind.lane == lane) else return
  var newcomer = Vehicle(id: @next_id, trip: @backlog[index], back: junction_start)
  if not newcomer.cells.all(cell => @street.is_free(cell)) { return }
  if newcomer.driver.trip.kind is :ambulance and @is_rolled_past_edge(side, lane) { return }

  newcomer.driver.route = routes.plan(@street, newcomer) else panic("there's room around the cow")
  if @street.add(newcomer) {
    _ = @backlog.remove(index)
    @next_id += 1
  }
}

// Says whether someone in this lane is further back than where newcomers join it.
fn Traffic.is_rolled_past_edge(self, side: Side, lane: Lane) -> Bool {
  stop_line = grid.way_in(side, lane, 0)
  @street.vehicles.any(other => {
    other.is_queued()
      and other.driver.trip.from == side
      and other.driver.trip.kind.lane == lane
      and other.cells[0].distance(stop_line) > junction_start
  })
}

// Says whether it's the officer who keeps this vehicle still: by a halt or a wait, or to let
// someone back into its queue.
pub fn Traffic.is_held(self, driven: Vehicle) -> Bool {
  side = driven.driver.trip.from
  (driven.is_at_stop_line() and not @is_beckoned(side))
    or (driven.is_queued() and @is_backing_into(side))
}

// Gives one vehicle its turn, and returns the noise that it makes.
fn Traffic.drive(edit self, index: Size) -> Size {
  require index < @street.vehicles.size
  claim @street.vehicles.size == old @street.vehicles.size
  claim if @is_all_halted() { @loses_no_way(old self) }
  claim if @is_all_halted() and (old self).can_go(index) { @is_emptier(old self) }

  // The only noise is one horn, from a driver on the screen who's standing and has waited too long.
  claim if result > 0 {
    Vehicle { cells, driver } = @street.vehicles[index]
    cells == (old @street).vehicles[index].cells
      and 0 <= cells[0].x < grid.map_size
      and 0 <= cells[0].y < grid.map_size
      and driver.temper.impatience >= horns.patience(driver.trip.kind)
      and result == horns.loudness(driver.trip.kind)
  }

  // A driver who has crossed is neither heard nor seen to start a honk.
  claim if course.has_crossed(@street.vehicles[index]) {
    (was, now) = ((old @street).vehicles[index].driver, @street.vehicles[index].driver)
    result == 0 and (was.temper.is_honking() or not now.temper.is_honking())
  }

  // No horn that's sounded is left out.
  claim result == horns.Temper.stand.calls.sum(call => call.result else 0)

  if @street.vehicles[index].driver.rest > 0 {
    @street.edit_driver(index, (edit driver) => driver.note_rest())
    return 0
  }

  if @try_to_move(index) { return 0 }

  // Those who can't be seen are too far away to be heard, and those who have crossed are content.
  // A honk that has begun still ends.
  front = @street.vehicles[index].cells[0]
  if not front.is_on_screen() or @street.vehicles[index].has_crossed() {
    @street.edit_driver(index, (edit driver) => driver.temper.roll(has_gained_cell: false))
    return 0
  }

  var noise: Size = 0
  @street.edit_driver(index, (edit driver) => {
    noise = driver.temper.stand(driver.trip.kind, front.is_in_junction())
  })

  noise
}

fn Traffic.try_to_move(edit self, index: Size) -> Bool {
  require index < @street.vehicles.size
  proved require @street.vehicles[index].driver.rest == 0
  claim @street.vehicles.size == old @street.vehicles.size
  claim if @is_all_halted() { @loses_no_way(old self) }
  claim if @is_all_halted() and (old self).can_go(index) { @is_emptier(old self) }

  // A vehicle at its stop line stays where it is unless it's beckoned.
  claim if (old @street).vehicles[index].is_at_stop_line()
      and not @is_beckoned((old @street).vehicles[index].driver.trip.from) {
    not result and @street == old @street
  }

  if @is_held(@street.vehicles[index]) { return false }
  prove every other in 0..@street.vehicles.size {
    if @can_go(index) and @needs_cell_of(index, other) { @street.vehicles[index].driver.is_backing }
  }

  if @street.vehicles[index].driver.is_backing { @make_room_in_queue(index) }
  if not @move_along(index) { return false }

  // Its dots appear as it reaches the line, so this is its last chance to change its mind.
  if @street.vehicles[index].is_at_stop_line() { @replan(index) }
  true
}

// Moves a vehicle into the next cell of its route. Returns false if that's taken.
fn Traffic.move_along(edit self, index: Size) -> Bool {
  require index < @street.vehicles.size
  proved require not @street.vehicles[index].is_at_stop_line()
    or @is_beckoned(@street.vehicles[index].driver.trip.from)
  proved require @street.vehicles[index].driver.rest == 0
  claim @street.vehicles.size == old @street.vehicles.size
  claim result == (old @street).is_free((old @street).vehicles[index].driver.route[0])
  claim if @is_all_halted() { @loses_no_way(old self) }
  claim if result and not course.is_in_queue((old @street).vehicles[index]) {
    @is_emptier(old self)
  }

  spec before = @street.vehicles
  if not @street.advance(index, @street.vehicles[index].driver.route[0]) { return false }
  @street.edit_driver(index, (edit driver) => driver.note_move())
  proof course.moves_on(before[index], @street.vehicles[index], @street.cow)
  prove @street.vehicles == before.with_item_at(index, @street.vehicles[index])
  true
}

// A scooter that's blocked in the junction turns into a gap, if a better route begins with one.
fn Traffic.weave(edit self, index: Size) {
  require index < @street.vehicles.size
  claim @street.vehicles.size == old @street.vehicles.size

  driven = @street.vehicles[index]
  if driven.driver.trip.kind is not :scooter or driven.is_queued() { return }
  if driven.driver.swerves >= max_swerves { return }

  // If both of two scooters stepped aside, they'd only meet again.
  other = @street.vehicles[@blocker(driven) else return]
  if other.driver.trip.kind is :scooter and @blocker(other) is none { return }

  route = routes.plan(@street, driven) else return
  if not @street.is_free(route[0]) { return }
  @street.edit_driver(index, (edit driver) => {
    driver.route = route
    driver.swerves += 1
  })
}

// Looks for a better route. If there's none at all, the old one is still good.
fn Traffic.replan(edit self, index: Size) {
  require index < @street.vehicles.size
  proved require @street.vehicles[index].is_queued()

  route = routes.plan(@street, @street.vehicles[index]) else return
  @street.edit_driver(index, (edit driver) => driver.route = route)
}
