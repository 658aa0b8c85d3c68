// Works out what each part of the screen should show for a state of the game, and checks it.
import ../app { App }
import ../board
import ../game { Game }
import ../grid { Cell, Side }
import ../horns
import ../palette
import ../signal { Signal }
import ../traffic { Traffic }
import ../vehicle { Vehicle }
import ./screen { Screen, Tile, bar, clock, honk }

pub fn check_screen(screen: Screen, state: App) {
  check_road(screen, state)
  check_signs(screen, state.game.traffic)
  check_panel(screen, state)
  check_scores(screen, state.game)
  check_ambulances(screen, state.game)
}

// Accounts for every cell of the road, so that nothing is missing, misplaced or drawn twice.
pub fn check_road(screen: Screen, state: App) {
  var tiles = screen.road()
  road = state.game.traffic.street
  cow = List.filled_by(6, i => {
    cell = Cell { x: road.cow.x + i % 3, y: road.cow.y + i / 3 }
    tiles.swap_remove(cell) else panic("the cow is on the road")
  })

  expect cow.all(tile => tile.background == palette.white)
  expect cow[0].text + cow[1].text == "^__^"
  expect cow[3].text + cow[4].text == "({board.eyes(state.game.cow.mood())})"

  chain = state.chain()
  for index, driven in road.vehicles {
    for i, cell in driven.cells {
      if not cell.is_on_screen() { continue }
      expect tiles.swap_remove(cell) == tile_for(driven, is_front: i == 0, chain.find(index))
    }
  }

  // The rest has only markings.
  for cell, tile in tiles {
    expect tile.background == palette.asphalt
    if cell.is_in_junction() {
      expect tile.text == marking(cell, state)
    } else {
      expect ["  ", "▔▔", " ▕", "▁▁", "▏ "].any(line => tile.text == line)
    }
  }
}

// Returns how a vehicle's cell should look. `place` is its place in the gridlock, if it has one.
fn tile_for(driven: Vehicle, is_front: Bool, place: Size?) -> Tile {
  kind = driven.driver.trip.kind
  if place is some(n) {
    body = if kind is :ambulance { "++" } else { "XX" }
    return Tile {
      text: if is_front { numbered(driven, n + 1) } else { body },
      background: palette.red,
    }
  }

  paint = board.paintwork(kind).background
  if not is_front { return Tile { text: board.body(kind), background: paint } }
  if driven.driver.is_backing { return Tile { text: "!!", background: palette.white } }
  background = if driven.driver.temper.is_honking() { palette.yellow } else { paint }
  Tile { text: board.nose(kind, driven.heading()), background }
}

// The front of a gridlocked vehicle has its number, and an arrow to the cell that it needs.
fn numbered(driven: Vehicle, number: Int) -> Text {
  (front, next) = (driven.cells[0], driven.driver.route[0])
  digit = if number <= 9 { "{number}" } else { "+" }
  if next.x < front.x { return "←{digit}" }
  if next.x > front.x { return "{digit}→" }
  if next.y < front.y { "{digit}↑" } else { "{digit}↓" }
}

// An empty cell of the junction shows a stop line, or else the outline of the cow's next spot, or
// else a dot if it's on the route of someone who has reached their stop line. An ambulance's dot
// hides any other.
fn marking(cell: Cell, state: App) -> Str {
  flow = state.game.traffic
  (side, line) = match (cell.x, cell.y) {
    (11 | 12, 7) => (Side.north, "▔▔")
    (14, 11 | 12) => (Side.east, " ▕")
    (9 | 10, 14) => (Side.south, "▁▁")
    (7, 9 | 10) => (Side.west, "▏ ")
    else => (Side.north, "")
  }

  if line != "" and not flow.is_beckoned(side) { return line }
  if state.game.cow.target is some(spot) and spot.covers(cell) {
    return [["┌ ", "  ", " ┐"], ["└ ", "  ", " ┘"]][cell.y - spot.y][cell.x - spot.x]
  }

  passing = flow.street.vehicles.filter(
    driven => (driven.is_at_stop_line() or not driven.is_queued()) and driven.driver.route.has(cell)
  )
  if passing.any(driven => driven.driver.trip.kind is :ambulance) { return "* " }
  if passing.is_empty() { "  " } else { "· " }
}

pub fn check_signs(screen: Screen, flow: Traffic) {
  for side in Side.all {
    sign = screen.sign(side)
    expect sign.lamp == lamp_for(flow.signal(side))
    expect sign.queue == "{flow.queue_size(side)} waiting"
    expect sign.bar == bar_for(side, flow.street.vehicles)
  }

  backing = flow.street.vehicles.filter(driven => driven.driver.is_backing)
  expect Set.of(screen.reversing_sides()) == Set.of(backing.map(driven => driven.driver.trip.from))
}

table lamp_for(shown: Signal) -> Tile {
  :halt    => Tile { text: "HALT", background: palette.red }
  :wait(_) => Tile { text: "WAIT", background: palette.yellow }
  :go(_)   => Tile { text: " GO ", background: palette.green }
}

// A bar is as long as its drivers' greatest impatience, leaving out those on their road out.
fn bar_for(side: Side, vehicles: [Vehicle]) -> Text {
  own = vehicles.filter(driven => driven.driver.trip.from == side)
  if own.any(driven => driven.driver.temper.is_honking()) { return honk }

  lengths = own
    .filter(driven => driven.cells.all(cell => cell.road() is none or cell.road() == side))
    .map(driven => driven.driver.temper.impatience * 12 / horns.patience(driven.driver.trip.kind))
  bar(min(lengths.max() else 0, 12))
}

fn check_panel(screen: Screen, state: App) {
  chain = state.chain()
  expect screen.contains("GRIDLOCK") == not chain.is_empty()
  expect screen.count("waits on") == min(chain.size, 4)
  expect screen.count("^__^") == 2
  for place, index in chain.first_items(4) {
    trip = state.game.traffic.street.vehicles[index].driver.trip
    next = if place + 1 == chain.size { 1 } else { place + 2 }
    expect screen.contains(" {place + 1}  {trip.from.name} {trip.kind.name} waits on {next}")
  }
}

fn check_scores(screen: Screen, rush: Game) {
  expect screen.has_words("Cleared {rush.traffic.cleared}")
    and screen.has_words("Score {rush.score()}")
  expect screen.has_words("This nap {clock(rush.cow.nap)}")
  expect screen.has_words("Longest nap {clock(rush.cow.longest_nap)}")
}

fn check_ambulances(screen: Screen, rush: Game) {
  var news = "", awaited = Set<Side>(), on_time = 0
  for index, ambulance in rush.ambulances {
    (arrival, now) = (250 * (index + 1), rush.ticks)
    if now < arrival - 50 { break }
    if ambulance.crossed_at is some(crossed) {
      if crossed <= arrival + 80 { on_time += 1 }
      news = if crossed <= arrival + 80 and now - crossed < 30 { "On time +300" } else { "" }
    } else {
      awaited.add(ambulance.trip.from)
      news = match now - arrival {
        -50..=-1 => "Arrives in {(arrival - now + 9) / 10}"
        0..=79 => "Cross within {8 - (now - arrival) / 10}"
        else => "Late"
      }
    }

    if news != "" { news = "{ambulance.trip.from.name}: {news}" }
  }

  expect screen.news() == news and Set.of(screen.marked_sides()) == awaited
  expect screen.has_words("Ambulances {on_time} on time")
}
