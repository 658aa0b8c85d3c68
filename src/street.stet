// Who is standing where. Nothing takes up a cell except through this module, so its claims hold for
// the whole game, whatever the drivers and the cow decide.
import ./grid { Cell, junction_end, junction_start }
import ./vehicle { Driver, Vehicle }

pub const cow_width = 3
pub const cow_height = 2

// A place for the cow, by its top left cell. It leaves room to drive all the way around her.
pub data Spot { x: Int, y: Int }
  where junction_start < x < junction_end - cow_width
    and junction_start < y < junction_end - cow_height

pub fn Spot.covers(self, cell: Cell) -> Bool {
  @x <= cell.x < @x + cow_width and @y <= cell.y < @y + cow_height
}

// Lists the places where the cow may be.
pub fn spots() -> List<Spot> {
  var all = List<Spot>()
  for y in junction_start + 1..junction_end - cow_height {
    for x in junction_start + 1..junction_end - cow_width { all.push(Spot { x, y }) }
  }

  all
}

pub type Street { pub readonly cow: Spot, pub readonly vehicles: List<Vehicle> = [] }
  // No vehicle is on the cow.
  claim every vehicle in @vehicles {
    every cell in vehicle.cells { not @cow.covers(cell) }
  }
  // No two vehicles share a cell.
  claim every a in 0..@vehicles.size {
    every b in 0..@vehicles.size {
      if a != b { are_apart(@vehicles[a].cells, @vehicles[b].cells) }
    }
  }

spec fn are_apart(these: [Cell], those: [Cell]) -> Bool {
  every this in these {
    every that in those { this != that }
  }
}

pub fn Street.new(cow: Spot) -> Street { Street { cow } }

// Returns the position in `vehicles` of the one that's on this cell.
pub fn Street.occupant(self, cell: Cell) -> Size? {
  @vehicles.find_where(vehicle => vehicle.cells.has(cell))
}

pub fn Street.is_free(self, cell: Cell) -> Bool {
  not @cow.covers(cell) and @occupant(cell) is none
}

// Returns false, and adds nothing, if there's no room.
pub fn Street.add(edit self, take vehicle: Vehicle) -> Bool {
  claim result == vehicle.cells.all(cell => (old self).is_free(cell))
  claim @vehicles == if result { old @vehicles + [vehicle] } else { old @vehicles }

  if not vehicle.cells.all(cell => @is_free(cell)) { return false }
  @vehicles.push(vehicle)
  true
}

pub fn Street.remove(edit self, index: Size) -> Vehicle {
  require index < @vehicles.size

  @vehicles.remove(index)
}

// Moves a vehicle's leading end into `cell`. Returns false, and moves nothing, if that's taken.
pub fn Street.advance(edit self, index: Size, cell: Cell) -> Bool {
  require index < @vehicles.size
  claim result == (old self).is_free(cell)
  claim if result { @vehicles[index].cells[0] == cell } else { self == old self }

  if not @is_free(cell) { return false }
  cells = @vehicles[index].cells
  @vehicles[index].cells = [cell] + cells[..cells.size - 1]
  true
}

// Makes the other end of a vehicle its leading end.
pub fn Street.swap_ends(edit self, index: Size) {
  require index < @vehicles.size

  @vehicles[index].cells = @vehicles[index].cells.reversed()
}

// Returns false, and leaves her where she is, if a vehicle is in the way.
pub fn Street.move_cow(edit self, to: Spot) -> Bool {
  claim result == not @vehicles.any(vehicle => vehicle.cells.any(cell => to.covers(cell)))
  claim @cow == if result { to } else { old @cow }

  if @vehicles.any(vehicle => vehicle.cells.any(cell => to.covers(cell))) { return false }
  @cow = to
  true
}

pub fn Street.edit_driver(edit self, index: Size, change: fn(edit Driver)) {
  require index < @vehicles.size

  change(edit @vehicles[index].driver)
}
