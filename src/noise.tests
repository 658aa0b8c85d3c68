// Follows rules 5 and 7 through whole rush hours, from each driver's wait to the cow's next spot.
// The model has its own numbers, and learns who stood still by watching the vehicles.
import random
import ./app { App }
import ./game { Game }
import ./grid { Cell, Side }
import ./street { Spot }
import ./traffic { Traffic, vehicle_with_id }
import ./vehicle { Kind, Vehicle }

// Times are in tenths of a second.
table patience(kind: Kind) -> Int {
  :scooter   => 120
  :bus       => 150
  :cart      => 180
  :ambulance => 50
}

table loudness(kind: Kind) -> Int {
  :scooter   => 20
  :cart      => 25
  :bus       => 50
  :ambulance => 100
}

data Nerves { impatience: Int = 0, honked_at: Int? = none, has_crossed: Bool = false }

data Model {
  // These are by the vehicle's id.
  drivers: Map<Int, Nerves> = Map(),
  din: Int = 0,
  // This is none while she sleeps.
  woke_at: Spot? = none,
  times_woken: Int = 0,
}

// Returns where a vehicle's front was when its turn came, or none if it was on the move.
fn stood_at(was: Vehicle, before: Traffic, after: Traffic) -> Cell? {
  if was.driver.rest > 0 { return none }
  now = vehicle_with_id(after, was.driver.id) else {
    return if before.street.is_free(was.driver.route[0]) { none } else { was.cells[0] }
  }

  if now.driver.rest > 0 { return none }

  // The oldest goes first, so an older vehicle that's backing in may already have rolled it back.
  is_rolled_first = was.is_queued() and before.street.vehicles.any(other => {
    other.driver.is_backing
      and other.driver.id < was.driver.id
      and before.street.occupant(other.driver.route[0]) is some(index)
      and before.street.vehicles[index].is_queued()
      and other.driver.trip.from == was.driver.trip.from
      and other.driver.trip.kind.lane == was.driver.trip.kind.lane
  })

  if is_rolled_first { now.cells[0] } else { was.cells[0] }
}

fn is_in_junction(cell: Cell) -> Bool { 7 <= cell.x < 15 and 7 <= cell.y < 15 }

// Says whether a vehicle's nose left the junction in this tick, other than by reversing.
fn is_driving_out(was: Vehicle, after: Traffic) -> Bool {
  now = vehicle_with_id(after, was.driver.id) else return false
  not (was.driver.is_backing or now.driver.is_backing)
    and is_in_junction(was.cells[0])
    and not is_in_junction(now.cells[0])
}

// Returns the noise that the drivers should have made in this tick.
fn Model.listen(edit self, before: Traffic, after: Traffic, time: Int) -> Int {
  var noise = 0
  for was in before.street.vehicles {
    edit nerves = @drivers.get_or_insert(was.driver.id, Nerves {})
    kind = was.driver.trip.kind
    if is_driving_out(was, after) { nerves.has_crossed = true }
    front = stood_at(was, before, after) else {
      has_gained_cell = was.driver.rest == 0 and not was.driver.is_backing
      if has_gained_cell { nerves.impatience = max(nerves.impatience - 8, 0) }
      continue
    }

    if nerves.has_crossed or not (0 <= front.x < 22 and 0 <= front.y < 22) { continue }
    nerves.impatience += if is_in_junction(front) { 8 } else { 1 }
    if nerves.impatience < patience(kind) { continue }
    if nerves.honked_at is some(last) and time - last < 25 { continue }
    nerves.honked_at = time
    noise += loudness(kind)
  }

  noise
}

// Those who are seen to honk are just those who were heard to, in the last 0.6 seconds.
fn Model.check_drivers(self, game: Game) {
  for driven in game.traffic.street.vehicles {
    nerves = @drivers.get(driven.driver.id) else Nerves {}
    expect driven.driver.temper.impatience == nerves.impatience
    expect driven.has_crossed() == nerves.has_crossed
    expect driven.driver.temper.is_honking()
      == (nerves.honked_at is some(last) and game.ticks - last < 6)
  }
}

fn Model.check_cow(edit self, before: Game, after: Game, noise: Int) {
  (was, now) = (before.traffic.street.cow, after.traffic.street.cow)
  if @woke_at is some(bed) {
    expect (now.x - was.x).abs() + (now.y - was.y).abs() <= 1
    if after.cow.is_asleep() {
      expect now != bed and now == before.cow.target
      (@woke_at, @din) = (none, 0)
    }
  } else {
    expect now == was
    @din = max(@din - 2, 0) + noise
    if @din >= 400 { (@woke_at, @times_woken) = (now, @times_woken + 1) }
  }

  expect after.cow.din == @din and after.cow.times_woken == @times_woken
  expect after.cow.is_asleep() == (@woke_at is none)
}

test "the cow hears just the horns of those on the screen who have waited too long" {
  set_time_limit(120s)
  seed = each(0..4)

  // These are the average ticks between waves, and before a gridlock is dealt with.
  (wave_ticks, reaction_ticks) = each((10, 1), (30, 30), (200, 10))

  var state = App(seed), whims = random.new(seed), model = Model {}
  while not state.game.is_over() {
    if whims.below(wave_ticks) == 0 { state.wave(Side.all[whims.below(4)]) }
    if not state.chain().is_empty() and whims.below(reaction_ticks) == 0 {
      state.back_out(1 + whims.below(state.chain().size))
    }

    before = state.game
    state.tick()
    noise = model.listen(before.traffic, state.game.traffic, state.game.ticks)
    model.check_drivers(state.game)
    model.check_cow(before, state.game, noise)
  }

  // She has been woken, has lain down, and has been woken again.
  expect model.times_woken >= 2
}
