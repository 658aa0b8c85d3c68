// Remembers who has just been pushed off the road, for as long as the screen has to say so.
import ./vehicle { Trip }

// The screen names a vehicle for this long after it was pushed off.
const notice_ticks = 30

data Push { trip: Trip, age: Size = 0 }

pub type Pushes { recent: List<Push> = [] }

pub fn Pushes.new() -> Pushes { Pushes {} }

pub fn Pushes.note(edit self, trip: Trip) { @recent.insert(0, Push { trip }) }

pub fn Pushes.tick(edit self) {
  for edit push in @recent { push.age += 1 }
  @recent.retain(push => push.age < notice_ticks)
}

// The latest comes first.
pub fn Pushes.trips(self) -> List<Trip> { @recent.map(push => push.trip) }

test "each vehicle that's pushed off has its own three seconds" {
  bus = Trip { kind: :bus, from: :north, to: :south }
  cart = Trip { kind: :cart, from: :east, to: :south }
  var pushes = Pushes()
  pushes.note(bus)
  for _ in 0..29 { pushes.tick() }
  pushes.note(cart)
  expect pushes.trips() == [cart, bus]

  for tick in 1..=30 {
    pushes.tick()
    expect pushes.trips() == if tick < 30 { [cart].list() } else { [] }
  }
}
