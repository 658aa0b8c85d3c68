import ./app { App, run_quietly_until }
import ./game { set_ambulances }
import ./street

// The first ambulance has just arrived, on an empty road.
fn lone_ambulance(from: Side, to: Side) -> App {
  var state = App(0)
  set_ambulances(edit state.game, [Trip { kind: :ambulance, from, to, serial: 1 }])
  run_quietly_until(edit state, 250)
  expect state.game.traffic.arrived == 1 and state.game.traffic.queue_size(from) == 1
  state
}

test "an ambulance earns 300 as it crosses at tick 330, but not at 331, and 10 when it's cleared" {
  (crossing, bonus) = each((329, 300), (330, 300), (331, 0))
  var state = lone_ambulance(:north, :east)

  // From the line, this turn takes it eight moves, which are two ticks apart.
  run_quietly_until(edit state, crossing - 15)
  state.game.traffic.beckon(:north)
  run_quietly_until(edit state, crossing - 1)
  expect not state.game.traffic.street.vehicles[0].has_crossed()
    and state.game.score() == state.game.nap_points()

  run_quietly_until(edit state, crossing)
  expect state.game.traffic.street.vehicles[0].has_crossed()
  while state.game.traffic.cleared == 0 {
    expect state.game.score() == state.game.nap_points() + bonus
    run_quietly_until(edit state, state.game.ticks + 1)
  }

  expect state.game.score() == state.game.nap_points() + bonus + 10
}

test "alone on a beckoned road, an ambulance is on time for every trip and every spot of the cow's" {
  spot = street.spots()[each(0..street.spots().size)]
  for from in Side.all {
    for to in Side.all.filter(side => side != from) {
      var state = lone_ambulance(from, to)
      expect state.game.traffic.move_cow(spot)
      state.game.traffic.beckon(from)
      run_quietly_until(edit state, 330)
      expect state.game.ambulance_points() == 300
    }
  }
}

test "backing out and being pushed off neither restart an ambulance's clock nor earn it anything" {
  // One pick backs it out, and a second pushes it off.
  picks = each(1, 2)
  (last_beckon, bonus) = each((330 - 15, 300), (331 - 15, 0))
  var state = lone_ambulance(:north, :east)
  for _ in 0..2 {
    state.game.traffic.beckon(:north)
    while state.game.traffic.queue_size(:north) == 1 {
      run_quietly_until(edit state, state.game.ticks + 1)
    }

    for _ in 0..picks { state.game.traffic.back_out(0) }
    state.game.traffic.halt(:north)
    while state.game.traffic.queue_size(:north) == 0 {
      run_quietly_until(edit state, state.game.ticks + 1)
    }
  }

  run_quietly_until(edit state, last_beckon)
  expect state.game.ambulance_points() == 0
  state.game.traffic.beckon(:north)
  run_quietly_until(edit state, 450)
  expect state.game.ambulance_points() == bonus and state.game.traffic.cleared == 1
}
