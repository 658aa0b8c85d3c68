// Draws the junction from above. A cell is two columns wide, which makes it about square.
import extra/tui { Color, Frame, Style }
import ./course
import ./cow { Mood }
import ./game { Game }
import ./grid { Cell, Lane, Side, map_size }
import ./horns
import ./palette { asphalt, black, bold, pavement, plain, white }
import ./signal { Signal }
import ./street { Spot }
import ./traffic { Traffic }
import ./vehicle { Driver, Kind, Vehicle }

pub const columns = 2 * map_size
pub const rows = map_size

// A vehicle in a gridlock is picked by one digit, so only this many have numbers at a time.
pub const max_number = 9

// `chain` is the gridlock, as positions in the street's vehicles. It's empty if there's none.
pub fn draw(game: Game, chain: [Size]) -> Frame {
  var frame = Frame((columns, rows))
  draw_roads(edit frame)
  draw_scenery(edit frame)
  vehicles = game.traffic.street.vehicles
  draw_routes(edit frame, vehicles)
  if game.cow.target is some(target) { draw_target(edit frame, target) }
  for side in Side.all { draw_signal(edit frame, game.traffic, side) }
  for ambulance in game.ambulances {
    if ambulance.is_awaited(game.ticks) { mark_sign(edit frame, ambulance.trip.from) }
  }

  for driven in vehicles { draw_vehicle(edit frame, driven) }
  for place, index in chain { draw_gridlocked(edit frame, vehicles[index], place + 1) }
  draw_cow(edit frame, game)
  frame
}

fn paint(edit frame: Frame, cell: Cell, text: Str, style: Style) {
  frame.put(2 * cell.x, cell.y, text, style)
}

fn draw_roads(edit frame: Frame) {
  for y in 0..map_size {
    for x in 0..map_size {
      cell = Cell { x, y }
      paint(edit frame, cell, "  ", plain(white, if cell.is_paved() { asphalt } else { pavement }))
    }
  }

  for side in Side.all {
    for back in 0..grid.junction_start by 2 {
      center_line = edge(grid.clockwise(side.opposite()))
      paint(edit frame, grid.way_in(side, :inner, back), center_line, plain(palette.gray, asphalt))
    }
  }
}

fn draw_scenery(edit frame: Frame) {
  for (column, row) in [(2, 0), (10, 2), (37, 18), (29, 19)] {
    frame.put(column + 1, row, "&%&", plain(palette.green, palette.leaf))
    frame.put(column, row + 1, "%&&%&", plain(palette.green, palette.leaf))
    frame.put(column + 2, row + 2, "┃", plain(palette.tan, pavement))
  }

  for (column, row, name) in [(35, 0, "CHAI"), (2, 20, "MANGOES")] {
    frame.put(column, row, "▼".repeat(name.size + 2), plain(palette.tan, pavement))
    frame.put(column, row + 1, " {name} ", plain(palette.tan, asphalt))
  }
}

// A line along one edge of a cell.
table edge(side: Side) -> Str {
  :north => "▔▔"
  :east  => " ▕"
  :south => "▁▁"
  :west  => "▏ "
}

// Each approach has a sign on the pavement beside its stop line. An ambulance and a vehicle that's
// reversing are each marked on a row of their own, above or below it.
data Sign { title: Str, column: Int, row: Int, mark_row: Int, reversing_row: Int }

table sign_for(side: Side) -> Sign {
  :north => Sign { title: "↑ North", column: 27, row: 3, mark_row: 2, reversing_row: 6 }
  :east  => Sign { title: "→ East ", column: 31, row: 13, mark_row: 16, reversing_row: 17 }
  :south => Sign { title: "↓ South", column: 4, row: 16, mark_row: 15, reversing_row: 19 }
  :west  => Sign { title: "← West ", column: 1, row: 6, mark_row: 5, reversing_row: 4 }
}

table lamp(shown: Signal) -> (Str, Style) {
  :halt    => ("HALT", bold(white, palette.red))
  :wait(_) => ("WAIT", bold(black, palette.yellow))
  :go(_)   => (" GO ", bold(black, palette.green))
}

fn draw_signal(edit frame: Frame, flow: Traffic, side: Side) {
  sign = sign_for(side)
  frame.put(sign.column, sign.row, sign.title, bold(white, pavement))
  frame.put(sign.column, sign.row + 1, "{flow.queue_size(side)} waiting", plain(white, pavement))
  draw_impatience(edit frame, flow, side)
  (word, style) = lamp(flow.signal(side))
  frame.put(sign.column + 8, sign.row, word, style)
  if flow.is_backing_into(side) {
    frame.put(sign.column, sign.reversing_row, " REVERSING ", bold(black, white))
  }

  if flow.is_beckoned(side) { return }

  for lane in Lane.all {
    paint(edit frame, grid.way_in(side, lane, -1), edge(side), bold(palette.red, asphalt))
  }
}

fn mark_sign(edit frame: Frame, side: Side) {
  sign = sign_for(side)
  frame.put(sign.column, sign.mark_row, "++ AMBULANCE", paintwork(:ambulance))
}

const bar_width = 12

fn draw_impatience(edit frame: Frame, flow: Traffic, side: Side) {
  Sign { column, row, .. } = sign_for(side)
  vehicles = flow.street.vehicles
  if vehicles.any(driven => driven.driver.trip.from == side and driven.driver.temper.is_honking()) {
    return frame.put(column, row + 2, " HONK HONK! ", bold(black, palette.yellow))
  }

  bar = palette.gauge(bar_length(flow, side), bar_width)
  frame.put(column, row + 2, bar, plain(palette.yellow, pavement))
}

// Measures how near the most impatient driver who has yet to cross from this side is to honking.
fn bar_length(flow: Traffic, side: Side) -> Int {
  claim every driven in flow.street.vehicles { result >= share_of_bar(driven, side) }
  claim result == 0 or any driven in flow.street.vehicles { result == share_of_bar(driven, side) }

  var longest = 0
  for driven in flow.street.vehicles {
    Driver { trip, temper, .. } = driven.driver
    if trip.from != side or driven.has_crossed() { continue }
    longest = max(longest, temper.impatience * bar_width / horns.patience(trip.kind))
  }

  longest
}

// How much of this side's bar one driver would fill. It's none of it for a driver who has crossed.
spec fn share_of_bar(driven: Vehicle, side: Side) -> Int {
  if driven.driver.trip.from != side or course.has_crossed(driven) { return 0 }
  driven.driver.temper.impatience * 12 / horns.patience(driven.driver.trip.kind)
}

pub table color_of(kind: Kind) -> Color {
  :scooter   => palette.cyan
  :cart      => palette.tan
  :bus       => palette.blue
  :ambulance => palette.pink
}

// An ambulance's dots go over any others.
fn draw_routes(edit frame: Frame, vehicles: [Vehicle]) {
  for driven in vehicles {
    if driven.driver.trip.kind is not :ambulance { draw_route(edit frame, driven, "· ") }
  }

  for driven in vehicles {
    if driven.driver.trip.kind is :ambulance { draw_route(edit frame, driven, "* ") }
  }
}

// Dots show where each driver in the junction, or next into it, means to go.
fn draw_route(edit frame: Frame, driven: Vehicle, dot: Str) {
  if driven.is_queued() and not driven.is_at_stop_line() { return }
  style = plain(color_of(driven.driver.trip.kind), asphalt)
  for cell in driven.driver.route {
    if cell.is_in_junction() { paint(edit frame, cell, dot, style) }
  }
}

pub table nose(kind: Kind, heading: Side) -> Str {
  :ambulance | :north => "^^"
  :ambulance | :east  => ">>"
  :ambulance | :south => "vv"
  :ambulance | :west  => "<<"
  _          | :north => `/\`
  _          | :south => `\/`
  :scooter   | :east  => "o>"
  :scooter   | :west  => "<o"
  _          | :east  => "=>"
  _          | :west  => "<="
}

pub table body(kind: Kind) -> Str {
  :bus       => "[]"
  :ambulance => "++"
  else       => "##"
}

pub table paintwork(kind: Kind) -> Style {
  :scooter   => bold(palette.cyan, asphalt)
  :cart      => bold(black, palette.tan)
  :bus       => bold(white, palette.blue)
  :ambulance => bold(black, palette.pink)
}

fn draw_vehicle(edit frame: Frame, driven: Vehicle) {
  kind = driven.driver.trip.kind
  for cell in driven.cells { paint(edit frame, cell, body(kind), paintwork(kind)) }

  style = if driven.driver.temper.is_honking() {
    bold(black, palette.yellow)
  } else {
    paintwork(kind)
  }

  if driven.driver.is_backing {
    // It has reversing lights on its rear. A scooter has no room for more than those.
    paint(edit frame, driven.cells[0], "!!", bold(black, white))
  } else {
    paint(edit frame, driven.cells[0], nose(kind, driven.heading()), style)
  }
}

table arrow(heading: Side) -> Str {
  :north => "↑"
  :east  => "→"
  :south => "↓"
  :west  => "←"
}

// Its leading end has its number, and an arrow to the vehicle that blocks it.
fn draw_gridlocked(edit frame: Frame, driven: Vehicle, number: Int) {
  mark = if driven.driver.trip.kind is :ambulance { body(:ambulance) } else { "XX" }
  for cell in driven.cells { paint(edit frame, cell, mark, plain(black, palette.red)) }

  toward = driven.cells[0].direction_to(driven.driver.route[0]) else panic("a route is joined up")
  digit = if number <= max_number { "{number}" } else { "+" }
  label = if toward is :west { "{arrow(toward)}{digit}" } else { "{digit}{arrow(toward)}" }
  paint(edit frame, driven.cells[0], label, bold(white, palette.red))
}

pub table eyes(mood: Mood) -> Str {
  :deep_asleep  => "--"
  :stirring     => "~~"
  :one_eye_open => "o-"
  :up           => "OO"
}

fn draw_cow(edit frame: Frame, game: Game) {
  Spot { x, y } = game.traffic.street.cow
  beat = game.ticks / 8 % 2
  snore = if game.cow.is_asleep() { ["z ", "zZ"][beat] } else { "!?" }
  flank = if game.cow.is_asleep() { "@)" } else { [`/\`, "||"][beat] }
  paint(edit frame, Cell { x, y }, "^__^{snore}", bold(black, white))
  paint(edit frame, Cell { x, y: y + 1 }, "({eyes(game.cow.mood())}){flank}", bold(black, white))
}

// Marks where she's about to lie down.
fn draw_target(edit frame: Frame, target: Spot) {
  for row, corners in ["┌    ┐", "└    ┘"] {
    paint(edit frame, Cell { x: target.x, y: target.y + row }, corners, bold(white, asphalt))
  }
}
