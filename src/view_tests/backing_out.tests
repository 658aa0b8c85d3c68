// What a digit does, what the screen then says, and when digits are dropped.
import ../grid { Side }
import ../traffic { restore_swerves, trap }
import ../vehicle { Trip }
import ./model { check_road, check_signs }
import ./player { beckoning_player, gridlocked_player, reckless_player }

test "a number backs out the vehicle that shows it" {
  (keys, side) =
    each(("1", Side.north), ("2", Side.west), ("\t1", Side.west), ("\t\t1", Side.north))
  var player = gridlocked_player()
  player.press(keys)
  expect Side.all.filter(from => player.state.game.traffic.is_backing_into(from)) == [side]
  expect not player.screen().contains("GRIDLOCK") and player.screen().contains("!!")
}

test "a number that no vehicle shows does nothing" {
  var player = gridlocked_player()
  before = player.state.game.traffic
  player.press("39")
  expect player.state.game.traffic == before
}

test "in rush 7, a sign shows REVERSING beside all else, for a picked cart or a bus that makes way" {
  is_halted = each(false, true)
  var player = reckless_player(7)
  player.run_until(209)
  expect player.screen().reversing_sides() == []
  player.pick("east cart")
  if is_halted { player.press(" ") }
  for now in 209..=if is_halted { 228 } else { 264 } {
    player.run_until(now)
    screen = player.screen()
    expect screen.reversing_sides() == match now {
      209..=227 => [Side.east, Side.south].list()
      228..=263 => [Side.east].list()
      else => []
    }

    expect player.screen().lamps()
      == if is_halted { "HALT HALT HALT HALT" } else { "GO WAIT GO GO" }
    expect screen.marked_sides() == [Side.south]
    check_signs(screen, player.state.game.traffic)
    check_road(screen, player.state)
  }
}

test "for three seconds of play, the screen says that a vehicle was pushed off" {
  notice = "The west bus was pushed off the road, and has rejoined its queue."
  var player = gridlocked_player()
  player.press("2")
  expect not player.screen().contains("pushed off")

  player.state.game.traffic.back_out(1)
  player.press("p")
  player.run(50)
  player.press("p")
  for tick in 0..=30 {
    expect player.screen().contains(notice) == (tick < 30)
    player.run(1)
  }
}

test "in rush 196, the digits do nothing for five ticks of play after another chain takes over" {
  var player = reckless_player(196)
  for now in 274..=328 {
    player.run_until(now)
    expect player.screen().contains("1  west cart waits on 2") and player.state.chain().size == 3
  }

  for now in 329..=333 {
    player.run_until(now)
    if now == 330 {
      player.press("p")
      player.run(100)
      player.press("p")
    }

    if now is 329 | 333 { player.press("1") }
    expect player.screen().contains("1  west bus waits on 2")
    expect player.screen().contains("2  south bus waits on 1")
    expect player.screen().lamps() == "GO GO GO GO"
      and not Side.all.any(side => player.is_reversing(side))
  }

  player.run_until(334)
  bus = player.state.chain()[0]
  player.pick("west bus")
  expect player.state.game.traffic.street.vehicles[bus].driver.is_backing
  expect player.screen().lamps() == "GO GO GO WAIT"
}

test "in rush 196, a pick doesn't delay the next one" {
  var player = reckless_player(196)
  player.run_until(284)
  player.pick("west cart")
  expect player.is_reversing(:west) and player.screen().contains("1  west bus waits on 2")

  player.run_until(each(284, 285))
  expect player.screen().contains("2  south bus waits on 1")
  player.press("2")
  expect player.is_reversing(:south) and player.screen().lamps() == "GO GO WAIT WAIT"
}

test "the digits' five ticks run from when a gridlock undid itself, if the next is declared later" {
  var player = beckoning_player(380)
  bus = Trip { kind: :bus, from: :north, to: :south }
  cells = [(11, 14), (11, 13), (11, 12), (11, 11)]
  trap(edit player.state.game.traffic, bus, cells, ahead: (12, 14), rest: 0)
  player.run_quietly_until(396)
  cart = Trip { kind: :cart, from: :west, to: :east }
  trap(edit player.state.game.traffic, cart, [(7, 11), (7, 10)], ahead: (7, 12), rest: 0)
  for now in 397..=404 {
    player.run_quietly_until(now)
    expect player.screen().shows_gridlock() == (now < 400 or now >= 402)
    if now == 399 { restore_swerves(edit player.state.game.traffic, 1) }
  }

  before = player.state.game.traffic
  player.pick("west cart")
  expect player.state.game.traffic == before

  player.run_quietly_until(405)
  expect not player.is_reversing(:west)
  player.pick("west cart")
  expect player.is_reversing(:west) and player.screen().lamps() == "GO GO GO WAIT"
}

test "the digits' delay isn't left over for a retry or the next rush" {
  var player = beckoning_player(1785)
  cart = Trip { kind: :cart, from: :north, to: :south }
  trap(edit player.state.game.traffic, cart, [(11, 8), (11, 7)], ahead: (11, 9), rest: 0)
  player.run_quietly_until(1799)
  restore_swerves(edit player.state.game.traffic, 1)
  player.run_quietly_until(1800)
  expect player.state.gridlock.undone_at == 1800

  (rush, key) = each((8, "r"), (7, "\r"))
  player.state.seed = rush
  player.press(key + "wasd")
  player.run_until(75)
  player.pick("south cart")
  expect player.is_reversing(:south)
}
