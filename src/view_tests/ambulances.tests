// An ambulance's look, its announcement and countdown, its sign's mark, and its siren.
import ../grid { Side }
import ../street { Spot }
import ../vehicle { Kind, Trip }
import ./model { check_road }
import ./player { Player, player_with_ambulances, reckless_player }

fn ambulance_trip(serial: Size, from: Side, to: Side) -> Trip {
  Trip { kind: :ambulance, from, to, serial }
}

// An ambulance and a bus have reversed into each other. Behind the ambulance, its lane is full, and
// a cart is waiting for room.
fn reversing_gridlock() -> Player {
  var player = player_with_ambulances([ambulance_trip(1, :north, :east)])
  player.run_quietly_until(200)
  player.state.game.traffic.arrive(Trip { kind: :bus, from: :south, to: :north })
  player.run_quietly_until(250)
  for _ in 0..5 {
    player.state.game.traffic.arrive(Trip { kind: :cart, from: :north, to: :east })
  }

  for (key, until) in [("s", 270), ("w", 271), ("w", 286)] {
    player.press(key)
    player.run_quietly_until(until)
  }

  for index in [1, 0] { player.state.game.traffic.back_out(index) }
  player.run_quietly_until(300)
  expect player.screen().contains("2  north ambulance waits on 1")
  player
}

test "an ambulance and its dots have a look of their own, which the legend explains" {
  var player = Player()
  expect player.screen().contains("++++>>  ambulances") and not player.screen().contains("*")

  player.state.game.traffic.arrive(Trip { kind: :ambulance, from: :west, to: :east })
  for _ in 0..20 { player.state.game.traffic.tick() }
  expect player.screen().count("++++>>") == 2 and player.screen().contains("* * * ")
  check_road(player.screen(), player.state)
}

test "an ambulance is announced at tick 200 and arrives at 250, with or without a pause" {
  var player = Player()
  player.state.restart(each(0..4))
  trip = player.state.game.ambulances[0].trip
  player.run_until(199)
  expect player.screen().news() == "" and player.screen().marked_sides() == []

  player.run_until(200)
  expect player.screen().news() == "{trip.from.name}: Arrives in 5"
  expect player.screen().marked_sides() == [trip.from]
  expect player.screen().count("HALT") == 4 and player.screen().count(" waiting") == 4

  player.run_until(220)
  if each(false, true) {
    player.press("\x1b")
    player.run(100)
    player.press("\x1b")
  }

  expect player.state.game.ticks == 220
  player.run_until(249)
  expect player.screen().news() == "{trip.from.name}: Arrives in 1"
  waiting = player.state.game.traffic.queue_size(trip.from)

  player.run_quietly_until(250)
  expect player.screen().news() == "{trip.from.name}: Cross within 8"
  expect player.state.game.traffic.queue_size(trip.from) == waiting + 1
  expect player.state.game.traffic.backlog.has(trip)
}

test "the panel says On time for three seconds, and goes on counting that ambulance" {
  var player = reckless_player(1)
  from = player.state.game.ambulances[0].trip.from
  player.run_quietly_until(251)
  while not player.first_vehicle().has_crossed() {
    expect player.screen().marked_sides() == [from] and player.screen().contains("0 on time")
    player.run_quietly_until(player.state.game.ticks + 1)
  }

  for tick in 0..=30 {
    expect player.screen().news() == if tick < 30 { "{from.name}: On time +300" } else { "" }
    expect player.screen().marked_sides() == [] and player.screen().contains("1 on time")
    player.run_quietly_until(player.state.game.ticks + 1)
  }
}

test "a sign is marked until all its ambulances have crossed, and the panel follows the latest" {
  second = ambulance_trip(2, each(Side.north, Side.east), :south)
  var player = player_with_ambulances([ambulance_trip(1, :north, :east), second])
  for kind in [Kind.bus, Kind.bus, Kind.cart, Kind.cart, Kind.bus] {
    player.state.game.traffic.arrive(Trip { kind, from: :north, to: :east })
  }

  player.run_quietly_until(449)
  expect player.screen().news() == "north: Late"
  player.run_quietly_until(450)
  expect player.screen().news() == "{second.from.name}: Arrives in 5"
  player.run_quietly_until(500)
  expect player.screen().news() == "{second.from.name}: Cross within 8"

  player.press("wd")
  var awaited = player.state.game.ambulances.map(ambulance => ambulance.trip)
  for now in 501..=800 {
    player.run_quietly_until(now)
    for driven in player.state.game.traffic.street.vehicles {
      if driven.has_crossed() { awaited.retain(trip => trip != driven.driver.trip) }
    }

    expect Set.of(player.screen().marked_sides()) == Set.of(awaited.map(trip => trip.from))
  }

  expect awaited.is_empty()
}

test "a lone ambulance sounds its siren after 50 ticks at a halt, and the seventh wakes the cow" {
  var player = player_with_ambulances([ambulance_trip(1, :north, :south)])
  player.run_quietly_until(251)
  while not player.first_vehicle().is_at_stop_line() or player.first_vehicle().driver.rest > 0 {
    player.run_quietly_until(player.state.game.ticks + 1)
    expect player.state.game.cow.din == 0
  }

  stopped = player.state.game.ticks
  var sirens = List<(Int, Int)>()
  for stood in 1..=200 {
    din = player.state.game.cow.din
    player.run_quietly_until(stopped + stood)
    if player.state.game.cow.din > din { sirens.push((stood, player.state.game.cow.din)) }
    expect player.state.game.cow.is_asleep() == (stood < 200)
  }

  expect sirens == List.filled_by(7, i => (50 + 25 * i, 100 + 50 * i))
  expect player.first_vehicle().is_at_stop_line() and player.screen().news() == "north: Late"
}

test "the panel shows a gridlocked ambulance's seconds, and backing it out earns nothing" {
  var player = player_with_ambulances([ambulance_trip(1, :north, :west)])
  expect player.state.game.traffic.move_cow(Spot { x: 10, y: 10 })
  player.run_quietly_until(230)
  player.state.game.traffic.arrive(Trip { kind: :bus, from: :west, to: :east })
  player.run_quietly_until(270)
  player.press("wa")
  player.run_quietly_until(290)
  expect player.screen().shows_gridlock()
    and player.screen().contains("2  north ambulance waits on 1")
  expect player.screen().news() == "north: Cross within 4"
  check_road(player.screen(), player.state)

  player.press("2")
  expect player.screen().contains("North WAIT")
  player.press(" ")
  player.run_quietly_until(330)
  expect player.state.game.traffic.queue_size(:north) == 1
  expect player.screen().news() == "north: Late" and player.screen().marked_sides() == [Side.north]

  player.press("w")
  player.run_quietly_until(400)
  expect player.state.game.traffic.cleared == 2 and player.state.game.ambulance_points() == 0
  expect player.screen().news() == "" and player.screen().marked_sides() == []
}

test "an ambulance that's pushed off keeps its mark, its deadline and its priority" {
  notice = "The north ambulance was pushed off the road, and has rejoined its queue."
  var player = reversing_gridlock()
  player.press("2")
  for now in 300..=330 {
    player.run_quietly_until(now)
    screen = player.screen()
    expect screen.contains(notice) == (now < 330) and screen.marked_sides() == [Side.north]
    expect screen.news()
      == if now < 330 { "north: Cross within {33 - now / 10}" } else { "north: Late" }
  }

  player.press("w")
  edit traffic = player.state.game.traffic
  expect traffic.backlog.size == 2
  while traffic.backlog.size == 2 { traffic.tick() }
  expect traffic.backlog[0].kind is :cart

  // The bus is cleared too, since the south has gone again by itself.
  player.run_quietly_until(600)
  expect player.state.game.traffic.cleared == 7 and player.state.game.ambulance_points() == 0
}

test "a retry brings the same ambulances, with none on time and no notice left over" {
  var player = reckless_player(each(8, 42))
  fresh = player.state.game.ambulances
  player.run_quietly_until(1780)
  player.state.game.traffic.arrive(Trip { kind: :scooter, from: :north, to: :south })
  player.run_quietly_until(1799)
  for _ in 0..2 { player.state.game.traffic.back_out(0) }
  player.run(1)
  expect player.screen().contains("6 of 6") and player.screen().contains("pushed off")

  player.press("r")
  screen = player.screen()
  expect player.state.game.ambulances == fresh and screen.has_words("Ambulances 0 on time")
  expect screen.news() == "" and screen.marked_sides() == [] and not screen.contains("pushed off")
}
