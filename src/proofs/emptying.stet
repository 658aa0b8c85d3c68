// Why the junction can always be emptied. Once everyone is halted, what's left to do is measured by
// two counts: the changes of plan that are left, and then the ticks that the present plans need.
// Nothing but the cow's moving adds to it, and it can't shrink forever. Backing a vehicle out
// shrinks it, and so does any tick with no closed chain. A tick that doesn't shrink it leaves each
// closed chain as it was, so after five of those a gridlock is declared.
part of traffic

// A vehicle may swerve until it has used up its swerves, start backing out, and finish.
spec fn changes_left(driven: Vehicle) -> Int {
  claim result >= 0

  if course.is_in_queue(driven) { return 0 }
  max(max_swerves - driven.driver.swerves, 0) + if driven.driver.is_backing { 1 } else { 2 }
}

// The slowest move, a cart's in reverse, takes 8 ticks.
spec fn ticks_left(driven: Vehicle) -> Int {
  claim result >= 0

  if course.is_in_queue(driven) { 0 } else { 8 * driven.driver.route.size + driven.driver.rest }
}

spec fn Traffic.changes_left(self) -> Int { @street.vehicles.sum(driven => changes_left(driven)) }

spec fn Traffic.ticks_left(self) -> Int { @street.vehicles.sum(driven => ticks_left(driven)) }

pub spec fn Traffic.is_emptier(self, before: Traffic) -> Bool {
  @changes_left() < before.changes_left()
    or (@changes_left() == before.changes_left() and @ticks_left() < before.ticks_left())
}

pub spec fn Traffic.is_all_halted(self) -> Bool {
  every side: Side { @signal(side) is :halt }
}

// Someone is still out of their queue, and there's no closed chain for the officer to break.
pub spec fn Traffic.should_flow(self) -> Bool {
  (any driven in @street.vehicles { not course.is_in_queue(driven) })
    and every chain: List<Size> { not @is_closed_chain(chain) }
}

// Everyone who had left their queue is where they were, and needs the same cell.
pub spec fn Traffic.keeps_places(self, before: Traffic) -> Bool {
  every i in 0..before.street.vehicles.size {
    was = before.street.vehicles[i]
    course.is_in_queue(was)
      or (i < @street.vehicles.size and is_as_before(@street.vehicles[i], was))
  }
}

spec fn is_as_before(now: Vehicle, was: Vehicle) -> Bool {
  not course.is_in_queue(now)
    and now.driver.id == was.driver.id
    and now.cells == was.cells
    and now.driver.route == was.driver.route
}

// If nobody has stirred, a closed chain is still there, with the same links.
pub proof fn Traffic.keeps_closed_chain(self, before: Traffic, chain: [Size]) {
  require @keeps_places(before), before.is_closed_chain(chain)
  claim @is_closed_chain(chain)
  claim every a in chain {
    every b: Size {
      @is_blocked_by(a, b) == before.is_blocked_by(a, b)
        and if @is_blocked_by(a, b) { @link(a, b) == before.link(a, b) }
    }
  }

  prove every i in 0..chain.size {
    next = chain[if i == chain.size - 1 { 0 } else { i + 1 }]
    before.is_blocked_by(chain[i], next)
  }

  prove every i in 0..chain.size {
    chain[i] < @street.vehicles.size
      and is_as_before(@street.vehicles[chain[i]], before.street.vehicles[chain[i]])
  }

  prove every i in 0..chain.size {
    next = chain[if i == chain.size - 1 { 0 } else { i + 1 }]
    @is_blocked_by(chain[i], next) and every b: Size {
      if @is_blocked_by(chain[i], b) { b == next }
    }
  }
}

// This vehicle has left its queue, and nothing is in its way but a queue that can roll back.
spec fn Traffic.can_go(self, index: Size) -> Bool {
  index < @street.vehicles.size
    and not course.is_in_queue(@street.vehicles[index])
    and every other in 0..@street.vehicles.size {
      if @needs_cell_of(index, other) { course.is_in_queue(@street.vehicles[other]) }
    }
}

// Until something has been gained, whoever could go still can.
spec fn Traffic.loses_no_way(self, before: Traffic) -> Bool {
  @is_emptier(before) or every index: Size {
    if before.can_go(index) { @can_go(index) }
  }
}

// If everyone were blocked by someone, following them would have to come round in a closed chain.
proof fn Traffic.someone_can_go(self) {
  require @should_flow()
  claim any index in 0..@street.vehicles.size { @can_go(index) }

  if @street.vehicles.find_where(driven => not course.is_in_queue(driven)) is some(first) {
    @follow_blockers([first])
  }
}

proof fn Traffic.follow_blockers(self, chain: [Size]) {
  require every other: List<Size> { not @is_closed_chain(other) }
  require chain.size > 0, every i in 0..chain.size { chain[i] < @street.vehicles.size }
  require every i in 1..chain.size { @is_blocked_by(chain[i - 1], chain[i]) }
  require every i in 0..chain.size {
    every j in 0..i { chain[i] != chain[j] }
  }

  require not course.is_in_queue(@street.vehicles[chain[chain.size - 1]])
  claim any index in 0..@street.vehicles.size { @can_go(index) }
  decreases @street.vehicles.size - chain.size

  pigeonhole_in_range(chain, member => member, 0, @street.vehicles.size)
  last = chain[chain.size - 1]
  next = range_list(0, @street.vehicles.size).find_where(
    other => @needs_cell_of(last, other) and not course.is_in_queue(@street.vehicles[other])
  ) else {
    prove @can_go(last)
    return
  }

  if chain.find(next) is some(start) {
    prove @is_closed_chain(chain[start..])
  } else {
    pigeonhole_in_range(chain + [next], member => member, 0, @street.vehicles.size)
    @follow_blockers(chain + [next])
  }
}

// Only a vehicle that's backing out can meet a queue, and then it's at the front.
proof fn Traffic.meets_queue(self, index: Size, other: Size) {
  require @can_go(index), @needs_cell_of(index, other)
  claim @street.vehicles[index].driver.is_backing and @street.vehicles[other].is_queued()
  claim @street.vehicles[other].cells[0] == @street.vehicles[index].driver.route[0]

  course.backs_onto_front(@street.vehicles[index], @street.vehicles[other], @street.cow)
}
