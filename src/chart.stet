// Draws a pattern as a chart to print: the pieces, how many to cut of each fabric, and its recipe.
import io
import markup
import unicode
import ./diagram { cell_size }
import ./notation
import ./patch { Fabric }
import ./pattern { Piece }
import ./quilt { Quilt }
import ./recipe { Recipe }
import ./saving
import ./viewfinder { Viewfinder }

const page_width = 800
const margin = 40
const text_width = page_width - 2 * margin

// How wide a letter is taken to be, as a share of its font's size. Most are narrower.
const letter_width = 0.65

// How much of a row of the table is for the fabric's name.
const name_width = 420

// The parts of a chart so far, and how far down the page they reach.
type Page { parts: List<Html> = [], bottom: Int = 20 }

// Saves the chart under the first name that's free, and returns that name.
pub fn save(quilt: Quilt, finder: Viewfinder) -> Text {
  claim never uses files except [io.save_new, io.exists]

  saving.save_as_new("svg", draw(quilt, finder))
}

pub fn draw(quilt: Quilt, finder: Viewfinder) -> Text {
  (recipe, frame) = (quilt.recipe, finder.frame())
  pieces = pattern.cut(quilt.cells(frame))

  var page = Page {}
  page.add_line(recipe.name, size: size_to_fit(recipe.name, 28.0, text_width), font: "serif")
  page.add_line(
    "{frame.width} by {frame.height} squares, in {pieces.size.with_noun("piece", "pieces")}"
  )
  page.add_diagram(recipe, pieces, frame.width, frame.height)
  page.add_counts(recipe, pieces)
  page.add_line(
    "Choose a finished size for one square. For ¼ inch seams, cut squares ½ inch larger than that."
  )
  page.add_line(
    "For triangles, cut squares ⅞ inch larger, and halve each one from corner to corner."
  )
  page.bottom += 16
  page.add_line("To come back here, save this recipe in a file:")
  for line in notation.write(recipe).lines() { page.add_small_print(line) }
  page.add_line("Then open that file with these options:")
  page.add_options(finder.options())

  height = page.bottom + margin
  svg: Html = """
    <svg xmlns="http://www.w3.org/2000/svg" viewBox="0 0 {page_width} {height}" font-family="sans-serif" font-size="14">
    <rect width="{page_width}" height="{height}" fill="white"/>
    {page.parts}</svg>

    """
  svg.xml()
}

fn Page.add_line(edit self, text: Str, size: F64 = 14.0, font: Str = "sans-serif") {
  @bottom += (1.5 * max(size, 11.0)).to_int() else panic("a font is small")
  @parts.push("""
    <text x="{margin}" y="{@bottom}" font-size="{size}" font-family="{font}">{text}</text>

    """)
}

// Returns `size`, or a smaller one if that's what it takes for the text to fit in `room`. A name
// may be of any length, and a recipe's line wouldn't read back if it were broken in two.
fn size_to_fit(text: Str, size: F64, room: Int) -> F64 {
  min(size, F64(room) / (letter_width * F64(unicode.display_width(text))))
}

fn Page.add_small_print(edit self, line: Str) {
  @add_line(line, size: size_to_fit(line, 11.0, text_width), font: "monospace")
}

// A deep address is too long for the page at any size, so it goes on below. All that comes before
// it fits on the first line.
fn Page.add_options(edit self, options: Str) {
  for chunk in options.char_list().chunks(100) {
    @add_small_print(chunk.map(char => "{char}").join(""))
  }
}

// The diagram has a cell's worth of room above it and to its left, for the numbers of the columns
// and rows.
fn Page.add_diagram(edit self, recipe: Recipe, pieces: [Piece], columns: Size, rows: Size) {
  parts = diagram.draw(recipe, pieces, columns, rows)
  (width, height) = ((columns + 1) * cell_size, (rows + 1) * cell_size)
  scale = min(F64(text_width) / F64(max(width, height)), 1.25)
  @parts.push("""
    <g transform="translate({margin} {@bottom}) scale({scale}) translate(50 50)" text-anchor="middle" stroke-linejoin="round">
    {parts}</g>

    """)
  @bottom += ((F64(height) * scale).ceil().to_int() else panic("it was scaled to fit")) + 10
}

fn Page.add_counts(edit self, recipe: Recipe, pieces: [Piece]) {
  @add_row(margin, ["Fabric", "Squares", "Triangles", "Pieces"], "bold")
  for fabric, cloth in recipe.cloths {
    count = pattern.count(pieces, Fabric(fabric))
    total = count.squares + count.triangles
    cells: [Text; 4] = [
      "{cloth.letter}: {cloth.name}",
      "{count.squares}",
      "{count.triangles}",
      "{total}",
    ]
    @add_row(margin + 30, cells, "normal")
    @parts.push("""
      <rect x="{margin}" y="{@bottom - 15}" width="20" height="20" fill="{cloth.hex()}" stroke="black"/>

      """)
  }

  @bottom += 16
}

fn Page.add_row(edit self, left: Int, cells: [Text; 4], weight: Str) {
  @bottom += 26
  size = size_to_fit(cells[0], 14.0, name_width)
  var parts: List<Html> = [
    "<text x=\"{left}\" y=\"{@bottom}\" font-size=\"{size}\">{cells[0]}</text>",
  ]
  for column in 1..4 {
    right = page_width - margin - 100 * (3 - column)
    parts.push("<text x=\"{right}\" y=\"{@bottom}\" text-anchor=\"end\">{cells[column]}</text>")
  }

  parts.push("<path d=\"M {margin} {@bottom + 8} H {page_width - margin}\" stroke=\"silver\"/>")
  @parts.push("<g font-weight=\"{weight}\">{parts}</g>\n")
}
