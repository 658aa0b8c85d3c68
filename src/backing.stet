// Backing a vehicle out of a gridlock, and making way for it.
part of traffic

// Sends a gridlocked vehicle back behind its stop line, and halts its approach so that it doesn't
// drive straight back in.
pub fn Traffic.back_out(edit self, index: Size) {
  require index < @street.vehicles.size

  @halt(@street.vehicles[index].driver.trip.from)
  if @street.vehicles[index].driver.is_backing { @push_off(index) } else { @start_backing(index) }
  @clear_way_back()
}

pub fn Traffic.is_backing_into(self, side: Side) -> Bool {
  @street.vehicles.any(other => other.driver.is_backing and other.driver.trip.from == side)
}

fn Traffic.start_backing(edit self, index: Size) {
  require index < @street.vehicles.size

  @street.swap_ends(index)
  @street.edit_driver(index, (edit driver) => driver.is_backing = true)
  route = routes.plan(@street, @street.vehicles[index]) else return @push_off(index)
  @street.edit_driver(index, (edit driver) => driver.route = route)
}

// Bystanders push a vehicle that can't even reverse off the road, and it joins its queue again.
// That's why every gridlock can be undone.
fn Traffic.push_off(edit self, index: Size) {
  require index < @street.vehicles.size

  pushed = @street.remove(index)
  @backlog.push(pushed.driver.trip)
}

// Whoever is stuck in the way of a vehicle that's backing out has to back out too.
fn Traffic.clear_way_back(edit self) {
  while @stuck_in_way_back() is some(index) { @start_backing(index) }
}

fn Traffic.stuck_in_way_back(self) -> Size? {
  if not @street.vehicles.any(driven => driven.driver.is_backing) { return none }

  waits = @waits()
  for index, driven in @street.vehicles {
    if not driven.driver.is_backing { continue }
    other = waits[index] else continue
    if not @street.vehicles[other].driver.is_backing and chains.through(waits, index) is not none {
      return other
    }
  }

  none
}

// If this vehicle is about to back into its queue, everyone in that lane rolls back by a cell.
fn Traffic.make_room_in_queue(edit self, index: Size) {
  require index < @street.vehicles.size
  claim @street.vehicles.size == old @street.vehicles.size

  blocking = @blocker(@street.vehicles[index]) else return
  if @street.vehicles[blocking].is_queued() { @roll_back(blocking) }
}

// Moves a queued vehicle back by a cell, after any that are right behind it.
fn Traffic.roll_back(edit self, index: Size) {
  require index < @street.vehicles.size
  claim @street.vehicles.size == old @street.vehicles.size

  queued = @street.vehicles[index]
  front = queued.cells[0]
  behind = queued.cells[queued.cells.size - 1].step(queued.driver.trip.from)
  if @street.occupant(behind) is some(next) { @roll_back(next) }

  @street.swap_ends(index)
  if not @street.advance(index, behind) { panic("the cell behind it has just been freed") }
  @street.swap_ends(index)
  @street.edit_driver(index, (edit driver) => driver.route.insert(0, front))
}

fn Traffic.rejoin_queue(edit self, index: Size) {
  require index < @street.vehicles.size

  @street.swap_ends(index)
  @street.edit_driver(index, (edit driver) => (driver.is_backing, driver.swerves) = (false, 0))
  route = routes.plan(@street, @street.vehicles[index]) else panic("there's room around the cow")
  @street.edit_driver(index, (edit driver) => driver.route = route)
}
