// Paints cells on the terminal. A character shows two colors in four quadrants, and lies inside a
// single cell, which has at most two fabrics. So no color is ever lost or blended.
import extra/tui { Color, Frame, Style }
import ./inks { Inks }
import ./patch { Cell, Side }
import ./place { Area, Place, Span }
import ./quilt { Quilt }

// How many rows of the terminal a cell takes. It takes twice as many columns, which looks square.
pub type Scale = Int where 1 <= it <= 16

// The index has a bit for each quadrant that's filled, in reading order from the lowest bit.
const quadrant_glyphs: [Str; 16] = [
  " ", "▘", "▝", "▀", "▖", "▌", "▞", "▛", "▗", "▚", "▐", "▜", "▄", "▙", "▟", "█",
]

// Returns the wedge that holds a point of a cell, in quarters of a column from its top left. A row
// is twice as tall as a column is wide. No character or quadrant has its center on a diagonal, so
// the two triangles of a cell are drawn the same size.
fn wedge_at(across: Size, down: Size, scale: Scale) -> Side {
  (x, y) = (across - 4 * scale, down - 4 * scale)
  if x.abs() > y.abs() {
    if x > 0 { :right } else { :left }
  } else {
    if y > 0 { :bottom } else { :top }
  }
}

// Returns the character at a column and row inside a cell.
fn character(cell: Cell, column: Size, row: Size, scale: Scale, inks: Inks) -> (Str, Style) {
  match inks {
    :colors(colors) => colored_character(cell, column, row, scale, colors)
    :marks(marks) => (marks[cell.fabric_on(wedge_at(4 * column + 2, 8 * row + 4, scale))], Style {})
  }
}

fn colored_character(
  cell: Cell,
  column: Size,
  row: Size,
  scale: Scale,
  colors: [Color],
) -> (Str, Style) {
  (left, top) = (4 * column + 1, 8 * row + 2)
  background = cell.fabric_on(wedge_at(left, top, scale))
  var filled = 0, foreground = background
  for quadrant in 1..4 {
    fabric = cell.fabric_on(wedge_at(left + quadrant % 2 * 2, top + quadrant / 2 * 4, scale))
    if fabric != background {
      filled += 1 << quadrant
      foreground = fabric
    }
  }

  (quadrant_glyphs[filled], Style { color: colors[foreground], background: colors[background] })
}

// Fills the screen with the quilt, so that the top left corner of `center` is in the middle.
pub fn paint_quilt(edit screen: Frame, quilt: Quilt, center: Place, scale: Scale, inks: Inks) {
  area = visible_area((screen.columns, screen.rows), center, scale)
  grid = quilt.cells(area)
  left = screen.columns / 2 - area.width * scale
  top = screen.rows / 2 - area.height / 2 * scale
  for row in 0..screen.rows {
    for column in 0..screen.columns {
      (x, y) = (column - left, row - top)
      cell = grid.at(x / (2 * scale), y / scale)
      (glyph, style) = character(cell, x % (2 * scale), y % scale, scale, inks)
      screen.put(column, row, glyph, style)
    }
  }
}

// Returns an area that reaches past the screen's edges, equally far on each side of `center`.
fn visible_area(size: (Size, Size), center: Place, scale: Scale) -> Area {
  (across, down) = (size.0 / (4 * scale) + 1, size.1 / (2 * scale) + 1)
  Area { top_left: center.moved(-across, -down), width: 2 * across, height: 2 * down }
}

// Draws a border just outside the frame, so that it hides none of the patches inside.
pub fn paint_frame(edit screen: Frame, width: Span, height: Span, scale: Scale) {
  style = Style { color: :white, background: :black, bold: true }
  left = screen.columns / 2 - width / 2 * 2 * scale - 1
  top = screen.rows / 2 - height / 2 * scale - 1
  (columns, rows) = (width * 2 * scale, height * scale)
  screen.put(left, top, "┏{"━".repeat(columns)}┓", style)
  screen.put(left, top + rows + 1, "┗{"━".repeat(columns)}┛", style)
  for row in 1..=rows {
    screen.put(left, top + row, "┃", style)
    screen.put(left + columns + 1, top + row, "┃", style)
  }
}

// Returns the width and height of the largest frame whose border fits on a screen.
pub fn largest_frame(columns: Size, rows: Size, scale: Scale) -> (Int, Int) {
  (cells_between_borders(columns, 2 * scale), cells_between_borders(rows, scale))
}

// A frame has half of its cells before the middle, and an odd one goes after it.
fn cells_between_borders(room: Size, cell_size: Span) -> Int {
  (before, after) = ((room / 2 - 1) / cell_size, (room - room / 2 - 1) / cell_size)
  before + min(after, before + 1)
}
