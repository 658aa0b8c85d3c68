// Reads a screen back, as a player would. It has its own positions, and takes none from the code
// that draws.
import extra/tui { Color, Frame }
import ../grid { Cell, Side }
import ../palette

// Some columns of a row, and the color that's behind all of them.
pub data Tile { text: Text, background: Color }

pub type Screen {
  pub readonly text: Text,
  rows: List<List<(Char, Color)>>,
  // Where the game's 80 columns and 24 rows begin, in the middle of the terminal.
  left: Size,
  top: Size,
}

pub fn Screen.new(frame: Frame) -> Screen {
  rows = frame.runs().map(runs => {
    runs.flat_map(run => run.text.char_list().map(c => (c, run.style.background)))
  })

  (left, top) = (max(frame.columns - 80, 0) / 2, max(frame.rows - 24, 0) / 2)
  Screen { text: frame.text(), rows, left, top }
}

fn Screen.text_at(self, column: Size, row: Size, width: Size) -> Text {
  List.filled_by(width, i => "{@rows[@top + row][@left + column + i].0}").join("")
}

fn Screen.tile_at(self, column: Size, row: Size, width: Size) -> Tile {
  colors = List.filled_by(width, i => @rows[@top + row][@left + column + i].1)
  expect colors.all(color => color == colors[0])
  Tile { text: @text_at(column, row, width), background: colors[0] }
}

pub fn Screen.contains(self, words: Str) -> Bool { @text.contains(words) }

pub fn Screen.count(self, words: Str) -> Int { @text.count(words) }

// Says whether a line has these words together, however they're spaced.
pub fn Screen.has_words(self, words: Str) -> Bool {
  @text.lines().any(line => " {line.words().list().join(" ")} ".contains(" {words} "))
}

// Writes a time as the panel and the result do.
pub fn clock(ticks: Int) -> Text { "{ticks / 600}:{(ticks / 10 % 60).zero_pad(2)}" }

// The north's sign looks like this. The others have their first and last rows in other places.
//
//   ++ AMBULANCE    is_marked
//   ↑ North WAIT    lamp
//   3 waiting       queue
//   ■■■■········    bar
//    REVERSING      is_reversing
pub data Sign { is_marked: Bool, lamp: Tile, queue: Text, bar: Text, is_reversing: Bool }

pub fn bar(length: Int) -> Text { "■".repeat(length) + "·".repeat(12 - length) }

// This takes the bar's place while a driver honks.
pub const honk = " HONK HONK! "

data SignPlace { title: Str, column: Size, row: Size, mark_row: Size, reversing_row: Size }

table sign_place(side: Side) -> SignPlace {
  :north => SignPlace { title: "↑ North", column: 27, row: 3, mark_row: 2, reversing_row: 6 }
  :east  => SignPlace { title: "→ East ", column: 31, row: 13, mark_row: 16, reversing_row: 17 }
  :south => SignPlace { title: "↓ South", column: 4, row: 16, mark_row: 15, reversing_row: 19 }
  :west  => SignPlace { title: "← West ", column: 1, row: 6, mark_row: 5, reversing_row: 4 }
}

pub fn Screen.sign(self, side: Side) -> Sign {
  SignPlace { title, column, row, mark_row, reversing_row } = sign_place(side)
  expect @text_at(column, row, 8) == "{title} "
  Sign {
    is_marked: @text_at(column, mark_row, 12) == "++ AMBULANCE",
    lamp: @tile_at(column + 8, row, 4),
    queue: @text_at(column, row + 1, 12).trim(),
    bar: @text_at(column, row + 2, 12),
    is_reversing: @text_at(column, reversing_row, 12).contains("REVERSING"),
  }
}

// Lists the lamps' words clockwise from the north, as in "GO WAIT GO HALT".
pub fn Screen.lamps(self) -> Text {
  Side.all.map(side => "{@sign(side).lamp.text.trim()}").join(" ")
}

// Returns the approaches whose signs are marked for an ambulance.
pub fn Screen.marked_sides(self) -> List<Side> {
  sides = Side.all.filter(side => @sign(side).is_marked)
  expect @count("AMBULANCE") == sides.size
  sides
}

pub fn Screen.reversing_sides(self) -> List<Side> {
  sides = Side.all.filter(side => @sign(side).is_reversing)
  expect @count("REVERSING") == sides.size
  sides
}

// Reads each cell of the road, which is two columns wide.
pub fn Screen.road(self) -> Map<Cell, Tile> {
  var tiles = Map<Cell, Tile>()
  for y in 0..22 {
    for x in 0..22 {
      cell = Cell { x, y }
      if cell.is_paved() { tiles[cell] = @tile_at(2 * x, y, 2) }
    }
  }

  tiles
}

// Says whether a gridlock is shown, which the board and the panel have to agree on.
pub fn Screen.shows_gridlock(self) -> Bool {
  is_red = @road().any((_, tile) => tile.background == palette.red)
  expect @contains("GRIDLOCK") == is_red
  is_red
}

// Reads the panel's line about the latest ambulance, as in "north: Late". It's empty if there's
// none.
pub fn Screen.news(self) -> Text {
  for side in Side.all {
    (_, some(rest)) = @text.cut_text("{side.name} ambulance: ") else continue
    return "{side.name}: {rest.lines()[0].trim()}"
  }

  ""
}

// Joins the lines of the card that's shown. One that's cut off at either side is left out.
pub fn Screen.card(self) -> Text {
  lines = @text.lines().filter_map(line => line.trim().strip_prefix("│")?.strip_suffix("│"))
  lines.join(" ").words().list().join(" ")
}

// Each of these has to be a whole line of the card, however it's spaced.
pub fn Screen.expect_card(self, lines: [Str]) {
  for line in lines { expect @has_words("│ {line} │") }
}
