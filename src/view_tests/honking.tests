// The yellow bars, the honks that take their place, and the cow's stirring.
import ../grid { Side }
import ../vehicle { Trip }
import ./player { Player, gridlocked_player }
import ./screen { bar, honk }

test "an approach that's kept waiting is seen to honk" {
  var player = Player(), has_honked = false
  player.run(100)
  expect not player.screen().contains("HONK") and player.screen().contains("■")
  for _ in 0..200 {
    player.run(1)
    has_honked = has_honked or player.screen().contains("HONK")
  }

  expect has_honked
}

test "it's the sign of the driver's own approach that honks" {
  from = each(Side.all)
  var player = Player()
  player.state.game.traffic.arrive(Trip { kind: :bus, from, to: from.opposite() })
  while player.state.game.traffic.tick() == 0 {}

  screen = player.screen()
  expect screen.count("HONK HONK!") == 1
  expect screen.sign(from).bar == honk
}

test "in rush 37, a bus that's driving away behind a cart fills no bar and doesn't honk" {
  var player = Player()
  player.state.restart(37)
  for tick in 0..221 {
    if tick % 35 == 0 { player.press(" " + ["w", "d", "s", "a"][tick / 35 % 4]) }
    if tick == 216 {
      expect player.state.game.traffic.street.vehicles.any(driven => {
        driven.driver.trip == Trip { kind: :bus, from: :east, to: :south }
          and driven.cells[0].road() == :south
      })

      expect player.screen().sign(:east).bar == bar(0)
    }

    player.run(1)
  }

  expect player.state.game.ticks == 221 and player.state.game.cow.din == 0
  expect not player.screen().contains("HONK")
}

test "a bar follows a cart through the junction, and is empty once its nose is on the road out" {
  var player = Player()
  player.state.game.traffic.arrive(Trip { kind: :cart, from: :north, to: :south })
  while player.screen().sign(:north).bar != bar(11) { player.state.game.traffic.tick() }

  player.press("w")
  while player.first_vehicle().cells[0].road() != :south {
    length = player.first_vehicle().driver.temper.impatience * 12 / 180
    expect length > 0 and player.screen().sign(:north).bar == bar(length)
    player.state.game.traffic.tick()
  }

  expect player.first_vehicle().cells[1].is_in_junction()
  while not player.state.game.traffic.street.vehicles.is_empty() {
    expect player.screen().sign(:north).bar == bar(0) and player.state.game.traffic.cleared == 0
    expect player.first_vehicle().cells.any(cell => cell.is_on_screen())
    player.state.game.traffic.tick()
  }

  expect player.state.game.traffic.cleared == 1
}

test "a bus that has reversed onto its own road still fills its bar, and honks when it stands" {
  var player = gridlocked_player()
  expect player.first_vehicle().driver.temper.impatience >= 150
  player.press("1")
  while player.first_vehicle().cells[0].road() != :north { player.state.game.traffic.tick() }
  while player.first_vehicle().driver.is_backing {
    expect player.screen().sign(:north).bar == bar(12)
    player.state.game.traffic.tick()
  }

  while player.first_vehicle().driver.rest > 0 { player.state.game.traffic.tick() }
  expect player.state.game.traffic.tick() == 50 and player.screen().sign(:north).bar == honk
}

test "the cow is seen to stir before she gets up" {
  var player = Player()
  for words in ["Her ears twitch", "One eye is open", "She's up"] {
    while not player.screen().contains(words) {
      expect player.state.game.cow.times_woken == 0
      player.run(1)
    }
  }

  expect player.screen().count("(OO)") == 2
}
