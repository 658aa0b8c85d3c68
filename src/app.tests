import ./game { hush }
import ./traffic { any_closed_chain, head_on, vehicle_with_id }
import ./vehicle { Trip }

// Plays on to this tick, with no new traffic but ambulances.
pub fn run_quietly_until(edit state: App, ticks: Int) {
  while state.game.ticks < ticks {
    arrived = state.game.traffic.arrived
    hush(edit state.game)
    state.tick()
    due = state.game.ambulances.count(ambulance => ambulance.arrival() == state.game.ticks)
    expect state.game.traffic.arrived == arrived + due
  }
}

// Returns the id of each vehicle in the highlighted chain, by its number.
pub fn numbered_ids(state: App) -> List<Int> {
  state.chain().map(index => state.game.traffic.street.vehicles[index].driver.id)
}

// Checks what the digit with this number did. Unless it should have been dropped, its vehicle has
// begun to back out, or has been pushed off the road.
pub fn check_pick(before: App, after: App, number: Int, is_dropped: Bool) {
  if is_dropped {
    expect after.game.traffic == before.game.traffic and numbered_ids(after) == numbered_ids(before)
    return
  }

  id = numbered_ids(before)[number - 1]
  picked = vehicle_with_id(after.game.traffic, id) else return
  expect picked.driver.is_backing
  expect vehicle_with_id(before.game.traffic, id)?.driver.is_backing == false
}

// Returns the approach that each vehicle in the highlighted chain came from, by its number.
fn App.numbered_sides(self) -> List<Side> {
  @chain().map(index => @game.traffic.street.vehicles[index].driver.trip.from)
}

// Beckons two approaches until their buses meet, and then gives the app time to declare it.
fn App.lock(edit self, sides: [Side]) {
  for side in sides { @wave(side) }
  for _ in 0..100 { @game.traffic.tick() }
  for _ in 0..=5 { @tick() }
}

// A bus is halted on each side. North's would meet west's, and south's would meet east's.
fn four_buses() -> App {
  var state = App(1)
  state.game.traffic = head_on()
  state.halt_all()
  for (from, to) in [(Side.south, Side.east), (:east, :west)] {
    state.game.traffic.tick()  // This lets in those before it, so that they're numbered first.
    state.game.traffic.arrive(Trip { kind: :bus, from, to })
  }

  state
}

test "a gridlock keeps its numbers when a second one closes, which is shown once the first is broken" {
  (first, second) = each(
    ([Side.north, Side.west], [Side.south, Side.east]),
    ([Side.south, Side.east], [Side.north, Side.west]),
  )
  var state = four_buses()
  state.lock(first)
  expect state.numbered_sides() == first
  state.lock(second)
  expect state.numbered_sides() == first

  state.back_out(1)
  expect state.game.traffic.is_backing_into(first[0]) and state.numbered_sides() == second
}

// Says whether the bus from this side is in a closed chain, whether or not that has been declared.
fn App.is_locked(self, side: Side) -> Bool {
  flow = @game.traffic
  index =
    flow.street.vehicles.find_where(driven => driven.driver.trip.from == side) else return false
  any_closed_chain(flow, first_id: flow.street.vehicles[index].driver.id)?.first() == index
}

test "of two chains the earlier is declared first, and the other is timed while it's shown" {
  (first, second) = each(
    ([Side.north, Side.west], [Side.south, Side.east]),
    ([Side.south, Side.east], [Side.north, Side.west]),
  )
  var state = four_buses()
  for _ in 0..50 { state.game.traffic.tick() }
  for side in first { state.wave(side) }
  for _ in 0..2 { state.tick() }
  for side in second { state.wave(side) }
  while not state.is_locked(first[0]) { state.tick() }

  for ticks in 1..=15 {
    state.tick()
    expect state.is_locked(second[0]) == (ticks >= 2)
    expect state.numbered_sides() == if ticks >= 5 { first.list() } else { [] }
  }

  state.back_out(1)
  expect state.numbered_sides() == second
}

test "numbers that Tab has moved stay where they were moved to" {
  var state = four_buses()
  state.lock([Side.north, Side.west])
  state.shift_numbers()
  state.lock([Side.south, Side.east])
  expect state.numbered_sides() == [Side.west, Side.north]
}

// Plays out a rush with every approach halted but these, and returns its score.
fn App.play(edit self, beckoned: [Side]) -> Int {
  @restart(1)
  for side in beckoned { @wave(side) }
  best_before = @best_score
  while @phase is :playing {
    expect @best_score == best_before
    @tick()
  }

  @game.score()
}

test "the best score is raised by a better rush, and outlasts a worse one" {
  var state = App(1)
  poor = state.play([])
  expect poor > 0 and state.best_score == poor
  good = state.play([Side.north])
  expect good > poor and state.best_score == good
  expect state.play([]) == poor and state.best_score == good
}
