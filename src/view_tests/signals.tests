// GO, HALT and WAIT: the keys that change them, when a wait ends, and the grace that follows it.
import ../game
import ../traffic { trap }
import ../vehicle { Trip }
import ./player { Player, beckoning_player, reckless_player }

// Picks the south cart in rush 8's first gridlock, at tick 87.
fn waiting_player() -> Player {
  var player = reckless_player(8)
  player.run_until(87)
  expect player.screen().contains("1  south cart waits on 2")
  player.press("1")
  player
}

test "an arrow or a letter beckons its own approach, and then halts it" {
  (key, sign) = each(
    ("\x1b[A", "North  GO"),
    ("\x1b[C", "East   GO"),
    ("\x1b[B", "South  GO"),
    ("\x1b[D", "West   GO"),
    ("w", "North  GO"),
    ("W", "North  GO"),
    ("d", "East   GO"),
    ("s", "South  GO"),
    ("a", "West   GO"),
  )
  var player = Player()
  player.press(key)
  expect player.screen().contains(sign) and player.screen().count("HALT") == 3
  player.press(key)
  expect player.screen().count("HALT") == 4
}

test "Space halts every approach" {
  var player = Player()
  player.press("wasd")
  expect player.screen().count("HALT") == 0
  player.press(" ")
  expect player.screen().count("HALT") == 4
}

test "in rush 8, the south goes again 20 ticks after its cart has reversed, pause or no pause" {
  is_paused = each(false, true)
  var player = waiting_player()
  for now in 87..=132 {
    player.run_until(now)
    if is_paused and now == 120 {
      player.press("p")
      player.run(100)
      player.press("p")
    }

    expect player.screen().lamps() == if now < 132 { "GO GO WAIT GO" } else { "GO GO GO GO" }
    expect player.is_reversing(:south) == (now < 112)
    expect player.state.game.traffic.street.vehicles.any(driven => {
      driven.driver.trip.kind is :cart
        and driven.driver.trip.from == :south
        and driven.is_at_stop_line()
    }) == (now >= 112)
  }
}

test "an approach's key or Space ends a wait, and nothing happens when it would have run out" {
  (keys, signs) = each(
    ("\x1b[B", "GO GO GO GO"),
    ("\x1b[B,\x1b[B", "GO GO HALT GO"),
    (" ", "HALT HALT HALT HALT"),
  )

  // The cart is still reversing at tick 100.
  pressed = each(100, 120)
  var player = waiting_player()
  player.run_until(pressed)
  for key in keys.split(',') { player.press(key) }
  for now in pressed..=160 {
    player.run_until(now)
    expect player.screen().lamps() == signs
  }
}

test "in rush 7, a bus that only reverses to make way starts no wait on its approach" {
  var player = reckless_player(7), has_bus_reversed = false
  player.run_until(209)
  expect player.screen().contains("1  east cart waits on 2") and player.state.chain().size == 3
  player.press("1")
  for now in 209..=284 {
    player.run_until(now)
    expect player.screen().lamps() == if now < 284 { "GO WAIT GO GO" } else { "GO GO GO GO" }
    expect player.is_reversing(:east) == (now < 264)
    has_bus_reversed = has_bus_reversed or player.is_reversing(:south)
  }

  expect has_bus_reversed
}

test "two approaches wait at once, and each goes 20 ticks after its own vehicle has reversed" {
  var player = beckoning_player(380)
  edit road = player.state.game.traffic
  bus = Trip { kind: :bus, from: :north, to: :south }
  trap(edit road, bus, [(11, 14), (11, 13), (11, 12), (11, 11)], ahead: (12, 14), rest: 0)
  cart = Trip { kind: :cart, from: :west, to: :east }
  trap(edit road, cart, [(7, 11), (7, 10)], ahead: (7, 12), rest: 0)

  player.run_quietly_until(387)
  player.pick("north bus")
  player.run_quietly_until(391)
  player.pick("west cart")
  for now in 391..=450 {
    player.run_quietly_until(now)
    expect player.is_reversing(:west) == (now < 400) and player.is_reversing(:north) == (now < 430)
    expect player.screen().lamps() == match now {
      391..=419 => "WAIT GO GO WAIT"
      420..=449 => "WAIT GO GO GO"
      else => "GO GO GO GO"
    }
  }
}

test "a second pick from the same approach starts its wait afresh" {
  var player = beckoning_player(380)
  edit road = player.state.game.traffic
  cart = Trip { kind: :cart, from: :south, to: :north }
  trap(edit road, cart, [(10, 13), (10, 14)], ahead: (9, 13), rest: 0)
  bus = Trip { kind: :bus, from: :south, to: :north }
  trap(edit road, bus, [(14, 10), (14, 11), (13, 11), (12, 11)], ahead: (14, 9), rest: 31)

  player.run_quietly_until(391)
  player.pick("south cart")
  for now in 391..=480 {
    player.run_quietly_until(now)
    if now == 410 { player.pick("south bus") }
    expect player.is_reversing(:south) == (now < 400 or 410 <= now < 460)
    expect player.screen().lamps() == if now < 480 { "GO GO WAIT GO" } else { "GO GO GO GO" }
  }
}

test "if the picked vehicle is pushed off, the wait runs from the pick" {
  var player = beckoning_player(490)

  // Its own nose is across its way back.
  cart = Trip { kind: :cart, from: :east, to: :south }
  trap(edit player.state.game.traffic, cart, [(14, 11), (13, 11)], ahead: (14, 12), rest: 0)
  player.run_quietly_until(500)
  player.pick("east cart")
  expect player.screen().contains("The east cart was pushed off")
  for now in 500..=520 {
    player.run_quietly_until(now)
    expect player.screen().lamps() == if now < 520 { "GO WAIT GO GO" } else { "GO GO GO GO" }
  }
}

test "no wait is left over for a retry or the next rush" {
  var player = beckoning_player(1785)
  cart = Trip { kind: :cart, from: :north, to: :south }
  trap(edit player.state.game.traffic, cart, [(11, 8), (11, 7)], ahead: (11, 9), rest: 0)
  player.run_quietly_until(1795)
  player.pick("north cart")
  player.run_quietly_until(1800)
  expect player.screen().contains("IS OVER") and player.screen().contains("North WAIT")

  player.press(each("r", "\r"))
  for now in 0..=100 {
    player.run_until(now)
    expect player.screen().lamps() == "HALT HALT HALT HALT"
  }
}

test "in rush 8, a key that's up to five ticks late for a wait leaves the south at GO, but once" {
  key = each("s", "\x1b[B")
  (first, second, halted_at): (Int, Int?, Int?) = each(
    (132, none, none),
    (136, none, none),
    (137, none, 137),
    (132, 132, 132),
    (132, 133, 133),
    (130, 132, 132),  // This GO comes from the key, so it has no grace.
  )

  var player = waiting_player()
  for now in 130..=140 {
    player.run_until(now)
    if now == first { player.press(key) }
    if now == second { player.press(key) }
    is_halted = halted_at is some(halted) and now >= halted
    south = if is_halted { "HALT" } else if now >= min(first, 132) { "GO" } else { "WAIT" }
    expect player.screen().lamps() == "GO GO {south} GO"
  }
}

test "Space halts an approach that has just gone by itself, and leaves it no grace" {
  var player = waiting_player()
  for (now, key, south) in [(132, " ", "HALT"), (133, "s", "GO"), (134, "s", "HALT")] {
    player.run_until(now)
    player.press(key)
    expect player.screen().lamps() == "HALT HALT {south} HALT"
  }
}

test "neither a pause nor another approach's key uses up an approach's grace" {
  var player = waiting_player()
  player.run_until(133)
  player.press("wps")
  player.run(100)
  player.press("p")
  player.run_until(136)
  player.press("s")
  expect player.screen().lamps() == "HALT GO GO GO"
}

test "no grace is left over for a retry or the next rush" {
  var player = waiting_player()
  player.run_until(131)
  game.skip_to(edit player.state.game, 1799)
  player.run(1)
  expect player.screen().contains("IS OVER") and player.state.game.traffic.is_beckoned(:south)

  player.press(each("r", "\r"))
  for south in ["HALT", "GO", "HALT"] {
    expect player.screen().lamps() == "HALT HALT {south} HALT"
    player.press("s")
  }
}
