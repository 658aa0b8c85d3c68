import ./street { Spot }
import ./traffic { any_closed_chain }

fn Game.run(edit self, ticks: Int) {
  for _ in 0..ticks { @tick() }
}

// Replaces the rush's ambulances, for a case that's set up by hand.
pub fn set_ambulances(edit game: Game, trips: [Trip]) {
  game.ambulances = trips.map(trip => Ambulance { trip })
}

// Makes the next tick bring no traffic but an ambulance, by skipping any draws that would.
pub fn hush(edit game: Game) {
  while brings_traffic(game) { _ = game.arrivals.next() }
}

// Tries the next tick on an empty road, with no ambulances, to see whether anyone arrives.
fn brings_traffic(game: Game) -> Bool {
  var trial = Game { ..game, traffic: Traffic(game.traffic.street.cow), ambulances: [] }
  trial.tick()
  trial.traffic.arrived > 0
}

// Sets the clock, with no time passing on the road or for the cow.
pub fn skip_to(edit game: Game, ticks: Size) { game.ticks = ticks }

test "the rush brings scooters, carts and buses from every side" {
  var game = Game(1)
  game.run(rush_ticks)
  for kind in [Kind.scooter, Kind.cart, Kind.bus] {
    for side in Side.all {
      expect game.traffic.backlog.any(trip => trip.kind == kind and trip.from == side)
    }
  }
}

data Arrival { tick: Int, from: Side, busiest: Side }

// Everyone is halted, so each arrival is seen as a queue that has grown. Ambulances are left out,
// since they don't follow the busiest approach.
fn arrivals_in(seed: Int) -> List<Arrival> {
  var game = Game(seed), seen = List<Arrival>()
  set_ambulances(edit game, [])
  while not game.is_over() {
    (tick, was_busiest) = (game.ticks, game.busiest)
    queues = Side.all.map(side => game.traffic.queue_size(side))
    game.tick()
    expect game.busiest == was_busiest or tick % 200 == 0
    for from in Side.all {
      if game.traffic.queue_size(from) > queues[Int(from)] {
        seen.push(Arrival { tick, from, busiest: game.busiest })
      }
    }
  }

  expect seen.size == game.traffic.arrived
  seen
}

test "every 20 seconds an approach is picked, and brings twice as much as each of the others" {
  set_time_limit(120s)
  rushes = List.filled_by(10, seed => arrivals_in(seed))
  all = rushes.flat_map(rush => rush)
  for side in Side.all {
    surge = all.filter(arrival => arrival.busiest == side)
    expect surge.size > 400

    // The shares should be 40% and 20%, and chance moves them by about 2.
    for from in Side.all {
      percent = 100 * surge.count(arrival => arrival.from == from) / surge.size
      expect (percent - if from == side { 40 } else { 20 }).abs() <= 5
    }
  }

  // The pick isn't skipped at any of the 20-second marks.
  for mark in 200..rush_ticks by 200 {
    expect rushes.any(rush => {
      rush.last_where(arrival => arrival.tick < mark)?.busiest
        != rush.first_where(arrival => arrival.tick >= mark)?.busiest
    })
  }

  // What arrives follows the rate that the next test checks.
  counts = [0, 2, 5, 8].map(period => all.count(arrival => arrival.tick / 200 == period))
  expect counts[0] < counts[1] < counts[2] and counts[3] < counts[2]
}

test "traffic builds for two minutes, and then eases" {
  for tick in 1..rush_ticks {
    expect (vehicles_per_second(tick) > vehicles_per_second(tick - 1)) == (tick <= 1200)
  }
}

test "a seed brings the same traffic, whatever the officer does" {
  var idle = Game(5), busy = Game(5), other = Game(6)
  busy.traffic.beckon(:east)
  idle.run(900)
  busy.run(900)
  other.run(900)
  expect busy.traffic.cleared > 0 and idle.traffic.cleared == 0
  expect busy.traffic.arrived == idle.traffic.arrived
  expect busy.traffic.queue_size(:west) == idle.traffic.queue_size(:west)
  expect other.traffic.backlog != idle.traffic.backlog
}

// Empties the road before each tick, so that whoever is there after it has just arrived.
fn timetable(seed: Int) -> List<(Int, Trip)> {
  var game = Game(seed), seen = List<(Int, Trip)>()
  while not game.is_over() {
    game.traffic = Traffic(cow.first_spot)
    game.tick()
    for driven in game.traffic.street.vehicles { seen.push((game.ticks, driven.driver.trip)) }
    for trip in game.traffic.backlog { seen.push((game.ticks, trip)) }
  }

  seen
}

test "a rush brings an ambulance every 25 seconds, on top of the traffic that it always brought" {
  // The checksums of the other arrivals were taken before there were ambulances.
  (seed, total, checksum) = each((8, 304, 994_469_837), (42, 357, 311_550_086))
  arrivals = timetable(seed)
  var ambulances = List<Int>(), sum = 0
  for (tick, trip) in arrivals {
    if trip.kind is :ambulance {
      ambulances.push(tick)
    } else {
      line = "{tick} {trip.kind.name} {trip.from.name} {trip.to.name}\n"
      for byte in line.bytes { sum = (sum * 257 + byte) % 1_000_000_007 }
    }
  }

  expect ambulances == [250, 500, 750, 1000, 1250, 1500]
  expect arrivals.size == total and sum == checksum
}

test "each of a rush's ambulances can make any of the twelve trips" {
  index = each(0..6)
  trips = List.filled_by(200, seed => Game(seed).ambulances[index].trip)
  expect Set.of(trips.map(trip => (trip.from, trip.to))).size == 12
}

test "nothing moves once the rush is over" {
  var game = Game(2)
  game.run(rush_ticks - 1)
  expect not game.is_over()
  game.tick()
  expect game.is_over()

  game.traffic.beckon(:north)
  before = game.traffic
  game.run(50)
  expect game.traffic == before and game.ticks == rush_ticks
}

test "an officer who halts everyone soon wakes the cow" {
  var game = Game(each(0..3))
  game.run(60 * ticks_per_second)
  expect game.cow.times_woken > 0 and game.traffic.street.cow != cow.first_spot
}

test "the score is 10 for each vehicle, and 10 for each whole second of the longest nap" {
  var game = Game(1)
  for side in Side.all { game.traffic.beckon(side) }
  game.run(109)
  expect game.traffic.cleared > 0 and game.cow.times_woken == 0
  expect game.score() == 10 * game.traffic.cleared + 100
}

// Holds everyone while the junction is crowded, and otherwise beckons whoever has waited longest.
fn wave_with_care(edit flow: Traffic) {
  vehicles = flow.street.vehicles
  crowd = vehicles.count(driven => driven.cells[0].is_in_junction() and driven.cells.size > 1)
  if crowd >= 3 or any_closed_chain(flow) is not none {
    for side in Side.all { flow.halt(side) }
    return
  }

  halted = Side.all.filter(side => not flow.is_beckoned(side))
  neediest = halted.max_by(side => {
    vehicles
      .filter(driven => driven.driver.trip.from == side)
      .sum(driven => driven.driver.temper.impatience + 1)
  })

  if halted.size > 1 and neediest is some(side) { flow.beckon(side) }
}

// Keeps an ambulance's approach going, from five seconds before it arrives until its deadline.
fn wave_ambulance_on(edit game: Game) {
  for ambulance in game.ambulances {
    if ambulance.crossed_at is none
        and ambulance.arrival() - 50 <= game.ticks < ambulance.deadline() {
      game.traffic.beckon(ambulance.trip.from)
    }
  }
}

const reaction_ticks = 12

// This officer watches the road and not the screen. The count starts when a chain closes, which is
// five ticks before a player could see it, and goes on for as long as any chain is closed. So a
// pick may be from one that isn't shown yet. That's fair for comparing two ways of waving or two
// spots, but a player couldn't always get the same score.
type Officer { locked_ticks: Int = 0 }

// Backs a vehicle out if it's time to, and says whether it did. Call this after each tick.
fn Officer.react(edit self, edit flow: Traffic) -> Bool {
  chain = any_closed_chain(flow) else {
    @locked_ticks = 0
    return false
  }

  @locked_ticks += 1
  if @locked_ticks <= reaction_ticks { return false }
  flow.back_out(chain[0])
  true
}

// Plays at about a person's speed.
fn played(seed: Int, is_careful: Bool, heeds_ambulances: Bool = false) -> Game {
  var game = Game(seed), officer = Officer {}
  while not game.is_over() {
    if game.ticks % 8 == 0 {
      if is_careful {
        wave_with_care(edit game.traffic)
        if heeds_ambulances { wave_ambulance_on(edit game) }
      } else {
        for side in Side.all { game.traffic.beckon(side) }
      }
    }

    game.tick()
    _ = officer.react(edit game.traffic)
  }

  game
}

test "care pays: it beats waving everyone in, and can keep the cow asleep all through" {
  set_time_limit(120s)
  careful = List.filled_by(6, seed => played(seed, is_careful: true))
  careless = List.filled_by(6, seed => played(seed, is_careful: false))
  heedful = List.filled_by(6, seed => played(seed, is_careful: true, heeds_ambulances: true))
  expect heedful.sum(game => game.score()) > careless.sum(game => game.score())
  expect heedful.sum(game => game.score()) > careful.sum(game => game.score())

  // Care that ignores the ambulances still pays, apart from their bonus.
  expect careful.sum(game => game.score() - game.ambulance_points())
    > careless.sum(game => game.score() - game.ambulance_points())
  expect careful.any(game => game.cow.times_woken == 0)
  expect careless.all(game => game.cow.times_woken > 0)
}

// Plays the same rushes with care, around a cow who never leaves this spot, and counts gridlocks.
fn gridlocks_around(spot: Spot) -> Int {
  var gridlocks = 0
  for seed in 0..20 {
    var source = Game(seed), flow = Traffic(spot), officer = Officer {}
    for tick in 0..rush_ticks {
      if tick % 5 == 0 { flow.arrive(source.next_trip()) }
      if tick % 8 == 0 { wave_with_care(edit flow) }
      flow.tick()
      if officer.react(edit flow) { gridlocks += 1 }
    }
  }

  gridlocks
}

test "waking her in rush 1 doesn't make the junction easier" {
  set_time_limit(120s)
  var game = Game(1)
  while game.cow.is_asleep() { game.tick() }
  target = game.cow.target else panic("she's awake")
  expect gridlocks_around(target) > gridlocks_around(cow.first_spot)
}

// Wakes many cows again and again, and returns the spots where they lay down.
fn later_spots() -> List<Spot> {
  var spots = List<Spot>()
  for seed in 0..30 {
    var sleeper = Cow(random.new(seed)), flow = Traffic(cow.first_spot)
    for _ in 0..8 {
      sleeper.tick(edit flow, cow.waking_din)
      while not sleeper.is_asleep() { sleeper.tick(edit flow, 0) }
      spots.push_unique(flow.street.cow)
    }
  }

  spots
}

test "every spot that she moves to brings a careful officer more gridlocks than her first" {
  set_time_limit(120s)
  at_first = gridlocks_around(cow.first_spot)
  expect later_spots().filter(spot => gridlocks_around(spot) <= at_first) == []
}
