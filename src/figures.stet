// The pictures in a booklet. Their sizes are in points, so they print the same on any paper.
import markup
import ./diagram { cell_size }
import ./grid { Grid }
import ./needs { Pair }
import ./patch { Corner, Fabric }
import ./pattern { Piece }
import ./recipe { Recipe }
import ./sections { Section }

// The room that the cover has for the quilt.
const cover_width = 476
const cover_height = 440

// The number of a narrow section reaches past the quilt's edge.
const largest_badge = 13

// A section is drawn at this scale, which makes its letters just under 10 points.
const section_scale = 0.52
const section_margin = 24

const locator_side = 84
const sample_side = 26

const step_width = 150
const step_height = 88

fn svg(width: Int, height: Int, description: Str, parts: Html) -> Html {
  """
    <svg width="{width}pt" height="{height}pt" viewBox="0 0 {width} {height}" role="img" aria-label="{description}" font-family="sans-serif" text-anchor="middle" stroke-linejoin="round">
    {parts}</svg>
    """
}

// The whole quilt, with its sections outlined and numbered.
pub fn whole_quilt(recipe: Recipe, frame: Grid, sections: [Section]) -> Html {
  // A square is a whole number of points, which keeps its edges crisp.
  side = min(cover_width / frame.width, cover_height / frame.height)
  patches = pattern.cut(frame).map(piece => unlettered(piece, recipe))
  edge = largest_badge + 1
  var backdrops = List<Html>(), outlines = List<Html>(), badges = List<Html>()
  for index, part in sections {
    (x, y) = (edge + side * part.left, edge + side * part.top)
    (width, height) = (side * part.grid.width, side * part.grid.height)
    backdrops.push("<path d=\"M {x} {y} h {width} v {height} H {x} Z\"/>\n")
    outlines.push("<rect x=\"{x}\" y=\"{y}\" width=\"{width}\" height=\"{height}\"/>\n")
    (center_x, center_y) = (F64(x) + F64(width) / 2.0, F64(y) + F64(height) / 2.0)
    badges.push(badge(index + 1, center_x, center_y, radius: min(3 * side, largest_badge)))
  }

  // A dark line on a white one shows against any fabric.
  parts: Html = """
    <g transform="translate({edge} {edge}) scale({F64(side) / F64(cell_size)})" stroke="black" stroke-opacity="0.2">
    {patches}</g>
    <g fill="none" stroke="white" stroke-width="2.5">{backdrops}</g>
    <g fill="none" stroke="#2b2622">{outlines}</g>
    {badges}
    """
  svg(side * frame.width + 2 * edge, side * frame.height + 2 * edge, "The whole quilt", parts)
}

fn unlettered(piece: Piece, recipe: Recipe) -> Html {
  points = diagram.outline(diagram.corners_of(piece))
  "<polygon points=\"{points}\" fill=\"{recipe.cloth(piece.fabric).hex()}\"/>\n"
}

fn badge(number: Int, x: F64, y: F64, radius: Int) -> Html {
  """
    <circle cx="{x}" cy="{y}" r="{radius}" fill="white" stroke="#2b2622" stroke-width="0.75"/>
    <text x="{x}" y="{y}" dy="0.35em" font-size="{radius - 1}">{number}</text>

    """
}

// A section's pieces and their letters, with the whole frame's row and column numbers.
pub fn section(recipe: Recipe, shown: Section) -> Html {
  grid = shown.grid
  parts = diagram.draw(recipe, pattern.cut(grid), grid.width, grid.height, shown.left, shown.top)
  drawing: Html = """
    <g transform="translate({section_margin} {section_margin}) scale({section_scale})" font-size="19">
    {parts}</g>
    """
  svg(room_for(grid.width), room_for(grid.height), "The section's pieces", drawing)
}

fn room_for(squares: Size) -> Int {
  points =
    (F64(squares * cell_size) * section_scale).ceil().to_int() else panic("a section is small")
  section_margin + points + 2
}

// A small map of all the sections, with one filled in.
pub fn locator(sections: [Section], shown: Section) -> Html {
  last = sections[sections.size - 1]
  (columns, rows) = (last.left + last.grid.width, last.top + last.grid.height)
  scale = F64(locator_side - 2) / F64(max(columns, rows))
  lines = sections.map(part => outline_of(part)).join(" ")
  drawing: Html = """
    <g transform="translate(1 1) scale({scale})">
    <path d="{outline_of(shown)}" fill="#9a4426"/>
    <path d="{lines}" fill="none" stroke="#655b52" stroke-width="{0.5 / scale}"/></g>
    """
  svg(locator_side, locator_side, "Where the section goes", drawing)
}

// Returns a path whose unit is a square.
fn outline_of(part: Section) -> Text {
  "M{part.left} {part.top}h{part.grid.width}v{part.grid.height}H{part.left}Z"
}

// A sample of a fabric, with its letter.
pub fn swatch(recipe: Recipe, fabric: Fabric) -> Html {
  sample(recipe, [Piece { x: 0, y: 0, shape: :square, fabric }])
}

// A unit of a pair's fabrics, with their letters.
pub fn unit(recipe: Recipe, pair: Pair) -> Html { sample(recipe, triangles(pair, :top_left)) }

fn triangles(pair: Pair, corner: Corner) -> List<Piece> {
  [
    Piece { x: 0, y: 0, shape: :triangle(corner), fabric: pair.first },
    Piece { x: 0, y: 0, shape: :triangle(corner.turned(2)), fabric: pair.second },
  ]
}

fn sample(recipe: Recipe, pieces: [Piece]) -> Html {
  parts = pieces.map(piece => diagram.draw_piece(piece, recipe.cloth(piece.fabric)))
  letters = pieces.map(piece => "{recipe.cloth(piece.fabric).letter}").join(" and ")
  svg(sample_side, sample_side, letters, """
    <g transform="translate(1 1) scale({F64(sample_side - 2) / F64(cell_size)})" font-size="23">{parts}</g>
    """)
}

// A pair's squares, with the lighter on top and a diagonal drawn on it.
pub fn stacked_squares(recipe: Recipe, pair: Pair, is_sewn: Bool) -> Html {
  (first, second) = (recipe.cloth(pair.first), recipe.cloth(pair.second))
  (lighter, darker) = if first.color.to_oklab().0 > second.color.to_oklab().0 {
    (first, second)
  } else {
    (second, first)
  }

  seams: Html = if is_sewn {
    "<path d=\"M 1 70 L 70 1 M 10 79 L 79 10\" stroke-dasharray=\"3 2\"/>"
  } else {
    ""
  }

  parts: Html = """
    <g stroke="black" stroke-width="0.5">
    <rect x="6" y="6" width="78" height="78" fill="{darker.hex()}"/>
    <rect x="1" y="1" width="78" height="78" fill="{lighter.hex()}"/>
    </g>
    <g fill="none" stroke="{diagram.lettering(lighter)}"><path d="M 1 79 L 79 1"/>{seams}</g>
    """
  svg(step_width, step_height, if is_sewn { "Two seams" } else { "A diagonal line" }, parts)
}

// The two units that a pair's squares open out into.
pub fn opened_units(recipe: Recipe, pair: Pair) -> Html {
  left = triangles(pair, :top_left).map(piece => unlettered(piece, recipe))
  right = triangles(pair, :bottom_right).map(piece => unlettered(piece, recipe))
  parts: Html = """
    <g stroke="black" stroke-width="0.5">
    <g transform="translate(1 7) scale(1.1)">{left}</g>
    <g transform="translate(77 7) scale(1.1)">{right}</g>
    </g>
    """
  svg(step_width, step_height, "Two units", parts)
}
