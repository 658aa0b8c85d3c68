import ./horns
import ./vehicle { Kind }

const middle = Spot { x: 10, y: 10 }

fn Traffic.run(edit self, ticks: Int) {
  for _ in 0..ticks { @tick() }
}

pub fn vehicle_with_id(traffic: Traffic, id: Int) -> Vehicle? {
  traffic.street.vehicles.first_where(driven => driven.driver.id == id)
}

// Finds a closed chain however new it is, where the game looks only for one that has lasted.
pub fn any_closed_chain(traffic: Traffic, first_id: Int? = none) -> List<Size>? {
  traffic.closed_chain(Set.of(traffic.links()), first_id)
}

// Two buses swing around the same corner of the cow, in opposite directions.
pub fn head_on() -> Traffic {
  var traffic = Traffic(middle)
  traffic.arrive(Trip { kind: :bus, from: :north, to: :west })
  traffic.arrive(Trip { kind: :bus, from: :west, to: :east })
  traffic.beckon(:north)
  traffic.beckon(:west)
  traffic
}

// Puts a vehicle straight into the junction. Its cells and its route are given as (x, y).
fn Traffic.place(
  edit self,
  trip: Trip,
  cells: [(Int, Int)],
  route: [(Int, Int)],
  swerves: Size = 0,
) {
  var placed = Vehicle(@next_id, trip, 0)
  placed.cells = cells.map(((x, y)) => Cell { x, y })
  placed.driver.route = route.map(((x, y)) => Cell { x, y })
  placed.driver.swerves = swerves
  expect @street.add(placed)
  @arrived += 1
  @next_id += 1
}

// Puts a vehicle into a gridlock, with a scooter that's on `ahead` and has no swerves left. The
// vehicle can't move for `rest` ticks.
pub fn trap(edit traffic: Traffic, trip: Trip, cells: [(Int, Int)], ahead: (Int, Int), rest: Size) {
  traffic.place(trip, cells, [ahead])
  traffic.street.edit_driver(traffic.street.vehicles.size - 1, (edit driver) => driver.rest = rest)
  traffic.place(Trip { kind: :scooter, from: trip.to, to: trip.from }, [ahead], [cells[0]], 12)
}

// Lets a scooter that `trap` placed swerve again, so that the next tick undoes its gridlock.
pub fn restore_swerves(edit traffic: Traffic, index: Size) {
  traffic.street.edit_driver(index, (edit driver) => driver.swerves = 0)
}

test "a vehicle waits at its stop line until it's beckoned, and is counted once it has left" {
  kind = each(Kind.all)
  from = each(Side.all)
  var traffic = Traffic(middle)
  for other in Side.all.filter(side => side != from) { traffic.beckon(other) }
  traffic.arrive(Trip { kind, from, to: from.opposite() })
  traffic.run(200)
  expect traffic.street.vehicles[0].cells[0] == grid.way_in(from, kind.lane, 0)
  expect traffic.queue_size(from) == 1 and traffic.cleared == 0

  traffic.beckon(from)
  traffic.run(200)
  expect traffic.street.vehicles.is_empty() and traffic.cleared == 1
}

test "a bus that has started across keeps going after a halt, and the next one stops" {
  var traffic = Traffic(middle)
  for _ in 0..2 { traffic.arrive(Trip { kind: :bus, from: :west, to: :east }) }
  traffic.run(100)
  traffic.beckon(:west)
  traffic.tick()
  traffic.halt(:west)
  traffic.run(200)
  expect traffic.cleared == 1 and traffic.street.vehicles[0].is_at_stop_line()
}

test "a queue that's longer than the screen is served in order" {
  var traffic = Traffic(middle)
  for _ in 0..30 {
    traffic.arrive(Trip { kind: :cart, from: :east, to: :north })
  }

  traffic.arrive(Trip { kind: :bus, from: :east, to: :west })
  traffic.run(100)
  expect traffic.queue_size(:east) == 31 and traffic.backlog.size == 27

  traffic.beckon(:east)
  while not traffic.backlog.is_empty() { traffic.tick() }
  expect traffic.street.vehicles.last()?.driver.trip.kind == :bus
  traffic.run(200)
  expect traffic.cleared == 31
}

test "scooters are the quickest, and carts the slowest" {
  ticks = [Kind.scooter, Kind.bus, Kind.cart].map(kind => {
    var traffic = Traffic(Spot { x: 8, y: 8 }), count = 0
    traffic.beckon(:north)
    traffic.arrive(Trip { kind, from: :north, to: :south })
    while traffic.cleared == 0 {
      traffic.tick()
      count += 1
    }

    count
  })

  expect ticks[0] < ticks[1] < ticks[2]
}

test "two buses that meet nose to nose are gridlocked, and those behind them aren't in the chain" {
  var traffic = head_on()
  traffic.arrive(Trip { kind: :bus, from: :north, to: :west })
  traffic.run(200)
  expect any_closed_chain(traffic) == [0, 1] and any_closed_chain(traffic, first_id: 1) == [1, 0]
  expect traffic.blocker(traffic.street.vehicles[2]) == 0
  expect any_closed_chain(traffic, first_id: 2) == [0, 1]
}

test "a long queue at a halt isn't gridlock" {
  var traffic = Traffic(middle)
  for from in Side.all {
    for kind in Kind.all[..] + Kind.all { traffic.arrive(Trip { kind, from, to: from.opposite() }) }
  }

  traffic.run(200)
  expect any_closed_chain(traffic) is none
}

test "a scooter weaves past a gridlock that it isn't part of" {
  var traffic = head_on()
  traffic.run(200)
  traffic.arrive(Trip { kind: :scooter, from: :north, to: :west })
  traffic.run(200)
  expect traffic.cleared == 1 and any_closed_chain(traffic) == [0, 1]
}

test "backing either bus out lets the other through, and then the first goes again by itself" {
  chosen = each(0, 1)
  var traffic = head_on()
  traffic.run(200)
  trip = traffic.street.vehicles[chosen].driver.trip
  traffic.back_out(chosen)
  expect any_closed_chain(traffic) is none and traffic.signals.count(shown => shown is :go(_)) == 1

  while traffic.is_backing_into(trip.from) { traffic.tick() }
  for _ in 0..20 {
    expect traffic.signal(trip.from) is :wait(_)
    traffic.tick()
  }

  expect traffic.is_beckoned(trip.from)
  traffic.run(200)
  expect traffic.cleared == 2
}

test "a bus that's backed out stays at its line if it's halted, before the pick or after" {
  chosen = each(0, 1)
  is_halted_first = each(false, true)
  var traffic = head_on()
  traffic.run(200)
  trip = traffic.street.vehicles[chosen].driver.trip
  if is_halted_first { traffic.halt(trip.from) }
  traffic.back_out(chosen)
  if not is_halted_first { traffic.halt(trip.from) }

  traffic.run(200)
  expect traffic.cleared == 1 and traffic.signal(trip.from) is :halt
  expect traffic.street.vehicles[0].cells == Vehicle(0, trip, 0).cells

  traffic.beckon(trip.from)
  traffic.run(200)
  expect traffic.cleared == 2
}

test "those behind a bus back out with it, and the queue rolls back and keeps its order" {
  var traffic = head_on()
  for _ in 0..9 { traffic.arrive(Trip { kind: :bus, from: :north, to: :west }) }
  traffic.run(200)
  traffic.back_out(0)
  traffic.halt(:north)
  for _ in 0..200 {
    expect any_closed_chain(traffic) is none
    traffic.tick()
  }

  expect traffic.cleared == 1 and traffic.queue_size(:north) == 10
  expect traffic.street.vehicles[0].driver.id == 0 and traffic.street.vehicles[0].is_at_stop_line()
}

test "a queue stays put while someone backs into it, even if it's beckoned" {
  var traffic = head_on()
  traffic.run(200)
  traffic.halt(:west)
  traffic.arrive(Trip { kind: :scooter, from: :west, to: :north })
  traffic.run(50)
  traffic.back_out(1)
  traffic.beckon(:west)
  traffic.run(5)
  expect traffic.is_backing_into(:west) and traffic.street.vehicles[2].is_at_stop_line()
  traffic.run(200)
  expect traffic.cleared == 3
}

test "a vehicle that's backed out twice is pushed off the road, and queues again" {
  var traffic = head_on()
  traffic.run(200)
  traffic.back_out(1)
  traffic.back_out(1)
  expect traffic.street.vehicles.size == 1 and traffic.queue_size(:west) == 1
  traffic.halt(:west)
  traffic.run(200)
  expect traffic.cleared == 1 and traffic.street.vehicles[0].is_at_stop_line()
}

test "a queue stands and grows impatient at a wait just as it does at a halt" {
  var waiting = head_on()
  waiting.run(200)
  waiting.back_out(1)
  for kind in Kind.all { waiting.arrive(Trip { kind, from: :west, to: :north }) }

  var halted = copy waiting, noise = 0
  halted.halt(:west)
  while not waiting.is_beckoned(:west) {
    made = waiting.tick()
    expect made == halted.tick() and waiting.street == halted.street
    noise += made
  }

  expect noise > 0
}

test "a driver who's kept waiting honks, and one who's waved through doesn't" {
  kind = each(Kind.all)
  is_beckoned = each(false, true)
  var traffic = Traffic(middle), noise = 0
  if is_beckoned { traffic.beckon(:south) }
  traffic.arrive(Trip { kind, from: :south, to: :east })
  for _ in 0..horns.patience(kind) { expect traffic.tick() == 0 }
  for _ in 0..100 { noise += traffic.tick() }
  expect (noise == 0) == is_beckoned
}

test "a honk ends even if its driver is rolled back off the screen in the middle of it" {
  var traffic = head_on(), honking_ticks = 0
  for _ in 0..9 { traffic.arrive(Trip { kind: :bus, from: :north, to: :west }) }
  traffic.run(300 + each(0..25))
  traffic.back_out(0)
  for _ in 0..100 {
    traffic.tick()
    unseen = traffic.street.vehicles.filter(driven => not driven.cells[0].is_on_screen())
    honking_ticks = if unseen.any(driven => driven.driver.temper.is_honking()) {
      honking_ticks + 1
    } else {
      0
    }

    expect honking_ticks <= 6
  }
}

test "drivers honk sooner in a gridlock than in a queue" {
  var traffic = head_on(), noise = 0
  for _ in 0..horns.patience(:bus) { noise += traffic.tick() }
  expect noise > 0
}

test "a bus goes around the cow when she steps into its path" {
  var traffic = Traffic(Spot { x: 8, y: 11 })
  traffic.beckon(:north)
  traffic.arrive(Trip { kind: :bus, from: :north, to: :south })
  while traffic.queue_size(:north) > 0 { traffic.tick() }

  in_the_way = Spot { x: 10, y: 11 }
  expect traffic.street.vehicles[0].driver.route.any(cell => in_the_way.covers(cell))
  expect traffic.move_cow(in_the_way)
  traffic.run(200)
  expect traffic.cleared == 1
}

test "the cow doesn't step on a vehicle" {
  var traffic = head_on()
  traffic.run(200)
  before = traffic
  expect not traffic.move_cow(Spot { x: 8, y: 10 }) and traffic == before
}

test "a scooter with room to dodge a bus does so, and no chain closes" {
  from = each(Side.all)
  to = Side.all.filter(side => side != from)[each(0..3)]
  delay = each(0..12)
  var traffic = Traffic(middle)
  for side in Side.all { traffic.beckon(side) }
  traffic.arrive(Trip { kind: :bus, from: :north, to: :west })
  traffic.run(delay * 3)
  traffic.arrive(Trip { kind: :scooter, from, to })
  for _ in 0..200 {
    traffic.tick()
    expect any_closed_chain(traffic) is none
  }

  expect traffic.cleared == 2
}

test "a scooter gives way to a cart from its own approach, when they meet in the gap by the cow" {
  var traffic = Traffic(Spot { x: 8, y: 9 })
  for _ in 0..3 {
    traffic.arrive(Trip { kind: :scooter, from: :west, to: :south })
    traffic.arrive(Trip { kind: :cart, from: :west, to: :east })
  }

  traffic.run(100)
  traffic.beckon(:west)
  traffic.run(300)
  expect traffic.cleared == 6
}

fn scooters_nose_to_nose(swerves: Size) -> Traffic {
  var traffic = Traffic(Spot { x: 9, y: 9 })
  traffic.place(Trip { kind: :scooter, from: :west, to: :east }, [(10, 8)], [(11, 8)], swerves)
  traffic.place(Trip { kind: :scooter, from: :east, to: :west }, [(11, 8)], [(10, 8)], swerves)
  traffic
}

test "when two scooters meet nose to nose, only one steps aside" {
  var traffic = scooters_nose_to_nose(swerves: 0)
  for index in 0..2 { traffic.weave(index) }
  expect traffic.street.vehicles.sum(driven => driven.driver.swerves) == 1
}

test "a scooter swerves 12 times in a crossing, and no more until it has queued again" {
  var nimble = scooters_nose_to_nose(swerves: 11), spent = scooters_nose_to_nose(swerves: 12)
  nimble.tick()
  spent.tick()
  expect any_closed_chain(nimble) is none and any_closed_chain(spent) == [0, 1]

  spent.back_out(0)
  spent.run(100)
  expect spent.street.vehicles[0].is_at_stop_line() and spent.street.vehicles[0].driver.swerves == 0
}

// Returns the ticks from the first vehicle's next move to the one after it.
fn Traffic.time_a_move(edit self) -> Int {
  var ticks = 0
  for _ in 0..2 {
    cells = @street.vehicles[0].cells
    ticks = 0
    while @street.vehicles[0].cells == cells {
      @tick()
      ticks += 1
    }
  }

  ticks
}

test "a vehicle reverses at half speed" {
  kind = each(Kind.all)
  var traffic = Traffic(middle)
  traffic.beckon(:north)
  traffic.arrive(Trip { kind, from: :north, to: :south })
  while traffic.queue_size(:north) > 0 { traffic.tick() }
  forward = traffic.time_a_move()
  traffic.run(2 * forward)
  traffic.back_out(0)
  expect traffic.time_a_move() == 2 * forward
}

test "a bus that has no way to reverse is pushed off the road, to the back of its queue" {
  var traffic = Traffic(middle)
  (bus, cart) =
    (Trip { kind: :bus, from: :north, to: :south }, Trip { kind: :cart, from: :north, to: :east })
  traffic.place(bus, [(7, 8), (8, 8), (8, 7), (7, 7)], [(7, 9)])
  traffic.arrive(cart)
  traffic.back_out(0)
  expect traffic.street.vehicles.is_empty()
    and traffic.backlog == [cart, bus]
    and traffic.cleared == 0
  expect traffic.pushed_off.trips() == [bus]
}

test "the cow doesn't take a step that would leave a vehicle with no way through" {
  // The cart's own rear is across its way out, so no new route can be planned from here.
  var traffic = Traffic(Spot { x: 9, y: 11 })
  traffic.place(
    Trip { kind: :cart, from: :north, to: :west },
    [(7, 12), (7, 11)],
    [(8, 12), (8, 11), (7, 11), (6, 11)],
  )
  before = traffic
  expect not traffic.move_cow(Spot { x: 8, y: 11 }) and traffic == before
  expect traffic.move_cow(Spot { x: 10, y: 11 })
}

// Beckons the only vehicle, and returns the cells of the junction that it drives through.
fn Traffic.follow(edit self) -> List<Cell> {
  @beckon(@street.vehicles[0].driver.trip.from)
  var track = List<Cell>()
  while not @street.vehicles.is_empty() {
    track.push_unique(@street.vehicles[0].cells[0])
    @tick()
  }

  track.filter(cell => cell.is_in_junction())
}

test "a vehicle that was halted while the cow moved still goes the way that its dots show" {
  var traffic = Traffic(middle)
  traffic.arrive(Trip { kind: each(Kind.all), from: :north, to: :south })
  traffic.run(100)
  expect traffic.move_cow(Spot { x: 8, y: 10 })
  traffic.run(10)

  dots = traffic.street.vehicles[0].driver.route.filter(cell => cell.is_in_junction())
  expect traffic.follow() == dots

  // It goes straight across, and not around where she used to be.
  expect dots.size == grid.junction_size
}

// A north bus has just begun to honk at a cart, which stands in its way on the south road. The bus
// has its nose on this row, and the junction's last row is 14.
fn bus_honking_at_cart(nose: Int) -> Traffic {
  var traffic = Traffic(Spot { x: 8, y: 9 })
  for (kind, front) in [(Kind.cart, nose + 2), (Kind.bus, nose)] {
    cells = List.filled_by(kind.length, i => (11, front - i))
    route = List.filled_by(grid.map_size + kind.length - 1 - front, i => (11, front + 1 + i))
    traffic.place(Trip { kind, from: :north, to: :south }, cells, route)
  }

  traffic.street.edit_driver(0, (edit driver) => driver.rest = 100)
  traffic.street.edit_driver(1, (edit driver) => {
    while driver.temper.stand(:bus, is_in_junction: true) == 0 {}
  })

  traffic
}

test "a driver whose nose has left the junction finishes a honk, and starts no other" {
  (nose, honks) = each((14, 3), (15, 0))
  var traffic = bus_honking_at_cart(nose), noise = 0
  for tick in 1..=75 {
    noise += traffic.tick()
    if tick < 25 {
      expect traffic.street.vehicles[1].driver.temper.is_honking() == (tick < 6)
    }
  }

  expect noise == honks * horns.loudness(:bus)
}

test "an ambulance is three cells long, and as fast as a scooter" {
  (kind, length) = each((Kind.scooter, 1), (Kind.ambulance, 3))
  var traffic = Traffic(middle)
  traffic.arrive(Trip { kind, from: :north, to: :south })
  traffic.tick()
  expect traffic.time_a_move() == 2 and traffic.street.vehicles[0].cells.size == length
}

test "an ambulance that's blocked keeps to its route, even if another is free" {
  var traffic = Traffic(middle)
  trip = Trip { kind: :ambulance, from: :north, to: :east }
  traffic.place(trip, [(11, 8), (11, 7), (11, 6)], [(10, 8)])
  traffic.place(Trip { kind: :cart, from: :west, to: :east }, [(10, 8), (9, 8)], [(11, 8)])
  other = routes.plan(traffic.street, traffic.street.vehicles[0]) else panic("there's no route")
  expect traffic.street.is_free(other[0])

  traffic.run(50)
  expect any_closed_chain(traffic) == [0, 1]
}

fn from_north(kind: Kind, serial: Size = 0) -> Trip {
  Trip { kind, from: :north, to: :east, serial }
}

// Beckons the north, and returns those who were waiting for room, in the order that they get it.
fn Traffic.joining_order(edit self) -> List<Trip> {
  @beckon(:north)
  var joined = List<Trip>()
  while not @backlog.is_empty() {
    id = @next_id
    @tick()
    for driven in @street.vehicles {
      if driven.driver.id >= id { joined.push(driven.driver.trip) }
    }
  }

  joined
}

test "ambulances join a full lane in their own order, ahead of those who were waiting for room" {
  (cart, bus) = (from_north(:cart), from_north(:bus))
  (first, second) = (from_north(:ambulance, 1), from_north(:ambulance, 2))
  var traffic = Traffic(middle)
  for trip in [bus, bus, cart, cart, bus] { traffic.arrive(trip) }
  traffic.run(100)
  expect traffic.backlog == [cart, cart, bus]

  // Off the screen, they add nothing to the noise.
  var without = copy traffic
  for ambulance in [first, second] {
    traffic.arrive(ambulance)
    for _ in 0..250 { expect traffic.tick() == without.tick() }
  }

  expect traffic.queue_size(:north) == 7
  expect traffic.joining_order() == [first, second, cart, cart, bus]
}

test "an ambulance that's pushed off waits behind earlier ambulances, and ahead of everyone else" {
  ambulances = List.filled_by(3, i => from_north(:ambulance, i + 1))
  var traffic = Traffic(middle)
  traffic.beckon(:north)
  traffic.arrive(ambulances[1])
  while traffic.queue_size(:north) > 0 { traffic.tick() }

  for trip in [from_north(:cart), ambulances[0], ambulances[2]] { traffic.arrive(trip) }
  for _ in 0..2 { traffic.back_out(0) }
  expect traffic.joining_order() == ambulances + [from_north(:cart)]
}

test "an ambulance doesn't take a gap ahead of a cart that was rolled back off the screen" {
  var traffic = Traffic(middle)
  traffic.arrive(from_north(:cart))
  traffic.tick()
  for _ in 0..each(1..8) { traffic.roll_back(0) }

  traffic.arrive(from_north(:ambulance, 1))
  traffic.run(100)
  expect traffic.street.vehicles.map(driven => (driven.driver.trip.kind, driven.cells[0].y))
    == [(Kind.cart, 6), (Kind.ambulance, 4)]
}
