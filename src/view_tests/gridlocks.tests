// When a gridlock is shown, and how its vehicles are numbered.
import ./player { Player, gridlocked_player, reckless_player }

test "a gridlock is announced, and its vehicles are numbered" {
  var calm = Player(), player = gridlocked_player()
  expect not calm.screen().contains("GRIDLOCK")

  screen = player.screen()
  expect screen.contains("GRIDLOCK") and screen.contains("2→←1XXXX") and screen.count("XX") == 6
  expect screen.contains("north bus waits on 2") and screen.contains("west bus waits on 1")
}

test "in rush 1, three chains undo themselves unseen, and a gridlock is declared at tick 520" {
  var player = reckless_player(1), changes = List<Int>()
  for tick in 1..=520 {
    was_closed = player.has_closed_chain()
    player.run_until(tick)
    if player.has_closed_chain() != was_closed { changes.push(tick) }
    expect player.screen().shows_gridlock() == (tick == 520)
  }

  expect changes == [449, 451, 467, 471, 512, 514, 515]
  screen = player.screen()
  expect screen.contains("south scooter waits on") and screen.contains("west scooter waits on")
}

test "in rush 4, a highlight goes as soon as its chain has undone itself" {
  var player = reckless_player(4)
  for tick in 169..=178 {
    player.run_until(tick)
    expect player.has_closed_chain() == (170 <= tick <= 177)
    expect player.screen().shows_gridlock() == (175 <= tick <= 177)
    for words in ["east scooter waits on", "west cart waits on"] {
      expect player.screen().contains(words) == (175 <= tick <= 177)
    }
  }
}

test "in rush 8, the digits and Tab do nothing until the gridlock is declared" {
  var player = reckless_player(8)
  player.run_until(74)
  before = player.state.game.traffic
  player.press(each("1", "2", "\t"))
  expect player.has_closed_chain() and not player.screen().shows_gridlock()
  expect player.state.game.traffic == before and player.screen().count("  GO") == 4

  player.run_until(75)
  expect player.screen().contains("1  south cart waits on 2")
  expect player.screen().contains("2  north bus waits on 1")
  player.press("1")
  expect player.state.game.traffic.is_backing_into(:south) and not player.screen().shows_gridlock()
  expect player.screen().contains("South WAIT") and player.screen().count("  GO") == 3
}

test "paused time doesn't count toward declaring a gridlock" {
  var player = reckless_player(8)
  player.run_until(72)
  player.press("p")
  player.run(100)
  player.press("\r")
  for tick in 72..=75 {
    player.run_until(tick)
    expect player.screen().shows_gridlock() == (tick == 75)
  }
}

test "in rush 6, the panel lists four of a chain of six, and a digit picks one that isn't listed" {
  var player = Player()
  player.state.restart(6)
  player.play_by_the_clock(until: 489)
  for (keys, listed) in [
    ("", ["1 south cart", "2 west bus", "3 north bus", "4 north bus"]),
    ("\t", ["1 west bus", "2 north bus", "3 north bus", "4 east cart"]),
  ] {
    player.press(keys)
    for words in listed { expect player.screen().has_words(words) }
    expect player.screen().has_words("and 2 more (Tab renumbers)")
  }

  sixth = player.state.chain()[5]
  cart = player.state.game.traffic.street.vehicles[sixth].driver
  expect cart.trip.kind is :cart and cart.trip.from is :south and not cart.is_backing
  player.press("6")
  picked = player.state.game.traffic.street.vehicles[sixth].driver
  expect picked.id == cart.id and picked.is_backing
}

test "in rush 196, Tab moves the numbers as soon as another chain takes over" {
  var player = reckless_player(196)
  player.run_until(329)
  player.press("\t")
  expect player.screen().contains("1  south bus waits on 2")

  player.run_until(334)
  player.pick("south bus")
  expect player.screen().lamps() == "GO GO WAIT GO"
}
