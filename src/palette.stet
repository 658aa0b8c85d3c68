// The game's colors. Everything that a color shows is also shown by a shape or a word.
import extra/tui { Color, Frame, Style }

pub const night: Color = :numbered(233)
pub const asphalt: Color = :numbered(235)
pub const pavement: Color = :numbered(239)
pub const black: Color = :numbered(16)
pub const white: Color = :numbered(231)
pub const gray: Color = :numbered(246)
pub const red: Color = :numbered(160)
pub const green: Color = :numbered(77)
pub const yellow: Color = :numbered(220)
pub const cyan: Color = :numbered(87)
pub const tan: Color = :numbered(179)
pub const leaf: Color = :numbered(22)
pub const blue: Color = :numbered(27)
pub const pink: Color = :numbered(213)

pub fn plain(color: Color, background: Color = night) -> Style { Style { color, background } }

pub fn bold(color: Color, background: Color = night) -> Style {
  Style { color, background, bold: true }
}

// Makes a frame with the game's own background, whatever the terminal's is.
pub fn blank_frame(columns: Size, rows: Size) -> Frame {
  var frame = Frame((columns, rows))
  for row in 0..rows { frame.put(0, row, " ".repeat(columns), plain(white)) }
  frame
}

// Returns a bar that's `width` long. It's full for any `filled` from `width` up.
pub fn gauge(filled: Int, width: Size) -> Text {
  lit = min(filled, width)
  "■".repeat(lit) + "·".repeat(width - lit)
}
