// The pictures in a booklet. Their sizes are in points, so they print the same on any paper.
import markup
import ./diagram { cell_size }
import ./grid { Grid }
import ./patch { Fabric }
import ./pattern { Piece }
import ./recipe { Recipe }
import ./sections { Section }

// The room that the cover has for the quilt.
const cover_width = 476
const cover_height = 440

// The number of a narrow section reaches past the quilt's edge.
const largest_badge = 13

const sample_side = 26

fn svg(width: Int, height: Int, description: Str, parts: Html) -> Html {
  """
    <svg width="{width}pt" height="{height}pt" viewBox="0 0 {width} {height}" role="img" aria-label="{description}" font-family="sans-serif" text-anchor="middle" stroke-linejoin="round">
    {parts}</svg>
    """
}

// The whole quilt, with its sections outlined and numbered.
pub fn whole_quilt(recipe: Recipe, frame: Grid, sections: [Section]) -> Html {
  // A square is a whole number of points, which keeps its edges crisp.
  side = min(cover_width / frame.width, cover_height / frame.height)
  patches = pattern.cut(frame).map(piece => unlettered(piece, recipe))
  edge = largest_badge + 1
  var backdrops = List<Html>(), outlines = List<Html>(), badges = List<Html>()
  for index, section in sections {
    (x, y) = (edge + side * section.left, edge + side * section.top)
    (width, height) = (side * section.grid.width, side * section.grid.height)
    backdrops.push("<path d=\"M {x} {y} h {width} v {height} H {x} Z\"/>\n")
    outlines.push("<rect x=\"{x}\" y=\"{y}\" width=\"{width}\" height=\"{height}\"/>\n")
    (center_x, center_y) = (F64(x) + F64(width) / 2.0, F64(y) + F64(height) / 2.0)
    badges.push(badge(index + 1, center_x, center_y, radius: min(3 * side, largest_badge)))
  }

  // A dark line on a white one shows against any fabric.
  parts: Html = """
    <g transform="translate({edge} {edge}) scale({F64(side) / F64(cell_size)})" stroke="black" stroke-opacity="0.2">
    {patches}</g>
    <g fill="none" stroke="white" stroke-width="2.5">{backdrops}</g>
    <g fill="none" stroke="#2b2622">{outlines}</g>
    {badges}
    """
  svg(side * frame.width + 2 * edge, side * frame.height + 2 * edge, "The whole quilt", parts)
}

fn unlettered(piece: Piece, recipe: Recipe) -> Html {
  "<polygon points=\"{diagram.outline(piece)}\" fill=\"{recipe.cloth(piece.fabric).hex()}\"/>\n"
}

fn badge(number: Int, x: F64, y: F64, radius: Int) -> Html {
  """
    <circle cx="{x}" cy="{y}" r="{radius}" fill="white" stroke="#2b2622" stroke-width="0.75"/>
    <text x="{x}" y="{y}" dy="0.35em" font-size="{radius - 1}" font-weight="bold">{number}</text>

    """
}

// A sample of a fabric, with its letter.
pub fn swatch(recipe: Recipe, fabric: Fabric) -> Html {
  sample(recipe, [Piece { x: 0, y: 0, shape: :square, fabric }])
}

fn sample(recipe: Recipe, pieces: [Piece]) -> Html {
  parts = pieces.map(piece => diagram.draw_piece(piece, recipe.cloth(piece.fabric)))
  letters = pieces.map(piece => "{recipe.cloth(piece.fabric).letter}").join(" and ")
  svg(sample_side, sample_side, letters, """
    <g transform="translate(1 1) scale({F64(sample_side - 2) / F64(cell_size)})" font-size="23">{parts}</g>
    """)
}
