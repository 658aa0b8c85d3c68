// Draws the panel beside the junction.
import extra/tui { Frame }
import ./board
import ./game { Game }
import ./palette { bold, gray, plain, white }
import ./vehicle { Kind, Vehicle }

pub const columns = 34

const notice_row = 14
const max_listed = 4

// `chain` is the gridlock, as positions in the street's vehicles. It's empty if there's none.
pub fn draw(game: Game, chain: [Size]) -> Frame {
  var frame = palette.blank_frame(columns, board.rows)
  frame.put(0, 0, "LET THE COW SLEEP", bold(palette.yellow))
  if chain.is_empty() {
    draw_legend(edit frame)
  } else {
    draw_gridlock(edit frame, game.traffic.street.vehicles, chain)
  }

  frame
}

table habit(kind: Kind) -> Str {
  :scooter => "scooters dart through"
  :cart    => "carts keep left"
  :bus     => "buses swing wide"
}

fn draw_legend(edit frame: Frame) {
  for index, kind in Kind.all {
    row = notice_row + 2 * index
    picture = board.body(kind).repeat(kind.length - 1) + board.nose(kind, :east)
    frame.put(8 - picture.size, row, picture, board.paintwork(kind))
    frame.put(10, row, habit(kind), plain(gray))
  }
}

fn draw_gridlock(edit frame: Frame, vehicles: [Vehicle], chain: [Size]) {
  frame.put(0, notice_row, " GRIDLOCK! ".pad_end(columns - 1), bold(white, palette.red))
  frame.put(0, notice_row + 1, "Press a number to back one out.", bold(white))
  for place, index in chain.first_items(max_listed) {
    trip = vehicles[index].driver.trip
    row = notice_row + 2 + place
    next = (place + 1) % chain.size + 1
    frame.put(0, row, " {place + 1} ", bold(white, palette.red))
    frame.put(4, row, "{trip.from.name} {trip.kind.name} waits on {next}", plain(white))
  }

  if chain.size > max_listed {
    more = "and {chain.size - max_listed} more (Tab renumbers)"
    frame.put(4, notice_row + 2 + max_listed, more, plain(gray))
  }
}
