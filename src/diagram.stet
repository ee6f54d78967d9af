// Draws pieces in SVG, with their letters and the numbers of their columns and rows.
import markup
import ./patch { Corner }
import ./pattern { Piece }
import ./recipe { Cloth, Recipe }

// A cell's side in the diagram's own units. The diagram is then scaled to fit on the page.
pub const cell_size = 60

// The numbers are above the pieces and to their left. They go on from `left` and `top`.
pub fn draw(
  recipe: Recipe,
  pieces: [Piece],
  columns: Size,
  rows: Size,
  left: Size = 0,
  top: Size = 0,
) -> List<Html> {
  var parts = pieces.map(piece => draw_piece(piece, recipe.cloth(piece.fabric)))
  for column in 0..columns {
    parts.push(label("{left + column + 1}", column * cell_size + 30, -16, "gray"))
  }

  for row in 0..rows {
    parts.push(label("{top + row + 1}", -22, row * cell_size + 30, "gray"))
  }

  parts
}

pub fn corners_of(piece: Piece) -> List<(Int, Int)> {
  corners: List<Corner> = match piece.shape {
    :square => Corner.all
    :triangle(corner) => [corner.turned(3), corner, corner.turned(1)]
  }

  corners.map(corner => ((piece.x + corner.column) * cell_size, (piece.y + corner.row) * cell_size))
}

// Writes the points of a polygon.
pub fn outline(points: [(Int, Int)]) -> Text { points.map(((x, y)) => "{x},{y}").join(" ") }

pub fn draw_piece(piece: Piece, cloth: Cloth) -> Html {
  points = corners_of(piece)
  (x, y) = (points.sum(point => point.0) / points.size, points.sum(point => point.1) / points.size)
  letter = label("{cloth.letter}", x, y, lettering(cloth))
  "<polygon points=\"{outline(points)}\" fill=\"{cloth.hex()}\" stroke=\"black\"/>{letter}"
}

// Returns text that's centered on a point of the diagram.
fn label(text: Str, x: Int, y: Int, color: Str) -> Html {
  "<text x=\"{x}\" y=\"{y + 4}\" fill=\"{color}\">{text}</text>\n"
}

// Returns a color that can be read against a fabric.
pub fn lettering(cloth: Cloth) -> Str {
  if cloth.color.to_oklab().0 > 0.62 { "black" } else { "white" }
}
