// Backing a vehicle out of a gridlock, and making way for it.
part of traffic

// Sends a gridlocked vehicle back behind its stop line, and stops its approach so that it doesn't
// drive straight back in.
pub fn Traffic.back_out(edit self, index: Size) {
  require index < @street.vehicles.size
  proved require not course.is_in_queue(@street.vehicles[index])
  claim if (old self).is_all_halted() { @is_emptier(old self) }

  // Its own approach has all of two seconds to wait, unless it's halted. No other signal changes.
  claim every other: Side {
    was = (old self).signal(other)
    is_stopped = other == (old @street).vehicles[index].driver.trip.from and was is not :halt
    @signal(other) == if is_stopped { :wait(20) } else { was }
  }

  side = @street.vehicles[index].driver.trip.from
  @signals[Int(side)] = @signal(side).after_pick()
  if @street.vehicles[index].driver.is_backing { @push_off(index) } else { @start_backing(index) }
  @clear_way_back()
}

pub fn Traffic.is_backing_into(self, side: Side) -> Bool {
  @street.vehicles.any(other => other.driver.is_backing and other.driver.trip.from == side)
}

pub spec fn Traffic.has_reverser(self, side: Side) -> Bool {
  any driven in @street.vehicles { driven.driver.trip.from == side and driven.driver.is_backing }
}

fn Traffic.start_backing(edit self, index: Size) {
  require index < @street.vehicles.size
  proved require not @street.vehicles[index].is_queued()
    and not @street.vehicles[index].driver.is_backing
  claim @is_emptier(old self)

  Vehicle { cells, driver } = @street.vehicles[index]
  turned = Vehicle { cells: cells.reversed(), driver: Driver { ..driver, is_backing: true } }
  route = routes.plan(@street, turned) else return @push_off(index)
  @street.swap_ends(index)
  @street.edit_driver(index, (edit backing) => (backing.is_backing, backing.route) = (true, route))
}

// Bystanders push a vehicle that can't even reverse off the road, and it joins its queue again.
// That's why every gridlock can be undone.
fn Traffic.push_off(edit self, index: Size) {
  require index < @street.vehicles.size
  proved require not course.is_in_queue(@street.vehicles[index])

  pushed = @street.remove(index)
  join_backlog(edit @backlog, pushed.driver.trip)
  @pushed_off.note(pushed.driver.trip)
}

// Whoever is stuck in the way of a vehicle that's backing out has to back out too.
fn Traffic.clear_way_back(edit self) {
  while @stuck_in_way_back() is some(index) { @start_backing(index) }
}

fn Traffic.stuck_in_way_back(self) -> Size? {
  claim if result is some(index) {
    index < @street.vehicles.size
      and not @street.vehicles[index].is_queued()
      and not @street.vehicles[index].driver.is_backing
  }

  if not @street.vehicles.any(driven => driven.driver.is_backing) { return none }

  blockers = @blockers()
  for index, driven in @street.vehicles {
    if not driven.driver.is_backing { continue }
    other = blockers[index] else continue
    if not @street.vehicles[other].driver.is_backing
        and chains.through(blockers, index) is not none {
      proof course.blocked_by_queue(driven, @street.vehicles[other], @street.cow)
      return other
    }
  }

  none
}

// If this vehicle is about to back into its queue, everyone in that lane rolls back by a cell.
fn Traffic.make_room_in_queue(edit self, index: Size) {
  require index < @street.vehicles.size
  claim @street.vehicles.size == old @street.vehicles.size

  // It only moves those who are queued, and they make way.
  claim @ticks_left() == (old self).ticks_left() and @changes_left() == (old self).changes_left()
  claim every i in 0..@street.vehicles.size {
    (was, now) = ((old @street).vehicles[i], @street.vehicles[i])
    now == was or (course.is_in_queue(was) and course.is_in_queue(now))
  }

  claim if (old self).can_go(index) and @street.vehicles[index].driver.route.first() is some(next) {
    @street.is_free(next)
  }

  blocking = @blocker(@street.vehicles[index]) else return
  prove if @can_go(index) {
    @street.vehicles[blocking].is_queued()
      and @street.vehicles[blocking].cells[0] == @street.vehicles[index].driver.route[0]
  } by {
    @meets_queue(index, blocking)
  }

  if @street.vehicles[blocking].is_queued() { @roll_back(blocking) }
}

// Moves a queued vehicle back by a cell, after any that are right behind it.
fn Traffic.roll_back(edit self, index: Size) {
  require index < @street.vehicles.size
  proved require @street.vehicles[index].is_queued()
  claim @street.vehicles.size == old @street.vehicles.size
  claim @ticks_left() == (old self).ticks_left() and @changes_left() == (old self).changes_left()
  claim @street.is_free((old @street).vehicles[index].cells[0])

  // It moves nobody who's ahead of this one, or who has left the queue.
  claim every i in 0..@street.vehicles.size {
    (was, now) = ((old @street).vehicles[i], @street.vehicles[i])
    now == was
      or (was.is_queued()
        and now.is_queued()
        and course.lead(was) >= course.lead((old @street).vehicles[index]))
  }

  queued = @street.vehicles[index]
  front = queued.cells[0]
  behind = queued.cells[queued.cells.size - 1].step(queued.driver.trip.from)
  spec before = queued
  prove course.is_just_behind(before, behind) by { course.queued_is_in_lane(before) }
  if @street.occupant(behind) is some(next) {
    proof course.follows_in_queue(before, behind, @street.vehicles[next])
    @roll_back(next)
  }

  spec others = @street.vehicles
  @street.swap_ends(index)
  if not @street.advance(index, behind) { panic("the cell behind it has just been freed") }
  @street.swap_ends(index)
  @street.edit_driver(index, (edit driver) => driver.route.insert(0, front))
  proof course.rolls_back(before, behind, @street.vehicles[index], @street.cow)
  prove @street.vehicles == others.with_item_at(index, @street.vehicles[index])
}

fn Traffic.rejoin_queue(edit self, index: Size) {
  require index < @street.vehicles.size
  proved require @street.vehicles[index].driver.is_backing
    and @street.vehicles[index].driver.route.is_empty()

  @street.swap_ends(index)
  @street.edit_driver(index, (edit driver) => (driver.is_backing, driver.swerves) = (false, 0))
  route = routes.plan(@street, @street.vehicles[index]) else panic("there's room around the cow")
  @street.edit_driver(index, (edit driver) => driver.route = route)
}
