import big { Integer }
import colors
import ./chart_reader { Label, Printout, bounds_of }
import ./patch { Side }
import ./place { Place }
import ./samples { any_quilt, framed }

type Small = Int where 1 <= it <= 7

fn printed(quilt: Quilt, finder: Viewfinder) -> Printout { Printout.read(draw(quilt, finder)) }

// The scale is written in decimal, so positions on the page are only as exact as floats are.
fn is_near(a: F64, b: F64) -> Bool { (a - b).abs() < 1e-6 }

test "the chart's pieces cover the frame once, in the quilt's colors" (
  seed: Int,
  width: Small,
  height: Small,
) {
  (quilt, finder) = (any_quilt(seed), framed(width, height, Place.new(3, seed, 9)))
  page = printed(quilt, finder)
  ruler = page.ruler(width)
  expect is_near(bounds_of(page.pieces).bottom, ruler.on_page(0.0, F64(height)).y)

  // Every corner of a piece is a corner of a cell, so a point in each wedge tells the rest.
  for point in page.pieces.flat_map(piece => piece.points) {
    at = ruler.in_squares(point)
    expect is_near(at.x, at.x.round()) and is_near(at.y, at.y.round())
  }

  wedges = [(Side.top, 0.5, 0.08), (:right, 0.92, 0.5), (:bottom, 0.5, 0.92), (:left, 0.08, 0.5)]
  for y, row in quilt.cells(finder.frame()).rows {
    for x, cell in row {
      for (side, east, south) in wedges {
        fills = page.fills_at(ruler.on_page(F64(x) + east, F64(y) + south))
        expect fills.map(fill => colors.parse(fill))
          == [some(quilt.recipe.cloth(cell.fabric_on(side)).color)]
      }
    }
  }
}

test "each piece has its fabric's letter on it" (seed: Int, width: Small, height: Small) {
  quilt = any_quilt(seed)
  page = printed(quilt, framed(width, height, Place.new(3, seed, 9)))
  for cloth in quilt.recipe.cloths {
    for piece in page.pieces.filter(piece => piece.fill == cloth.hex()) {
      on_it = page.labels.filter(label => piece.holds(label.at))
      expect on_it.map(label => (label.text, label.anchor)) == [("{cloth.letter}", "middle")]
    }
  }
}

test "a letter is white on dark cloth, and black on light" {
  (color, ink) = each(
    ("black", "white"),
    ("#1f3a5f", "white"),
    ("#c0452e", "white"),
    ("#e8a93a", "black"),
    ("#4fa8a8", "black"),
    ("white", "black"),
  )
  recipe = notation.parse("fabric k {color} Plain\nsquare k = k k k k\ntriangle k = k k k")
  page = printed(Quilt.new(recipe), framed(1, 1))
  expect page.labels.filter(label => label.text == "k").map(label => label.fill) == [ink]
}

test "the columns and rows are numbered from 1" (width: Small, height: Small) {
  page = printed(any_quilt(1), framed(width, height))
  ruler = page.ruler(width)
  above = page.labels.filter(label => label.at.y < ruler.corner.y)
  beside = page.labels.filter(label => label.at.x < ruler.corner.x)
  expect above.map(label => (label.text, ruler.in_squares(label.at).x.floor()))
    == List.filled_by(width, x => ("{x + 1}", F64(x)))
  expect beside.map(label => (label.text, ruler.in_squares(label.at).y.floor()))
    == List.filled_by(height, y => ("{y + 1}", F64(y)))
}

test "the table counts the pieces that are drawn, each under its heading" (
  seed: Int,
  width: Small,
  height: Small,
) {
  quilt = any_quilt(seed)
  page = printed(quilt, framed(width, height, Place.new(3, seed, 9)))
  for cloth in quilt.recipe.cloths {
    title = "{cloth.letter}: {cloth.name}"
    own = page.pieces.filter(piece => piece.fill == cloth.hex())
    expect page.entry(title, "Squares") == "{own.count(piece => piece.points.size == 4)}"
    expect page.entry(title, "Triangles") == "{own.count(piece => piece.points.size == 3)}"
    expect page.entry(title, "Pieces") == "{own.size}"
  }

  noun = if page.pieces.size == 1 { "piece" } else { "pieces" }
  expect page.lines[0].text == "Sample"
  expect page.lines[1].text == "{width} by {height} squares, in {page.pieces.size} {noun}"
}

test "each fabric's swatch is beside its name" (seed: Int) {
  quilt = any_quilt(seed)
  page = printed(quilt, framed(2, 2))
  expect page.swatches.size == quilt.recipe.cloths.size
  for cloth in quilt.recipe.cloths {
    name = page.line("{cloth.letter}: {cloth.name}")
    beside = page.swatches.filter(swatch => {
      bounds = bounds_of([swatch])
      bounds.top < name.at.y < bounds.bottom and bounds.right < name.at.x
    })

    expect beside.map(swatch => swatch.fill) == [cloth.hex()]
  }
}

// A finished square grows by a seam on each side. A triangle's long seam adds ⅜ inch more.
test "the seam allowances are a quilter's usual ones" {
  lines = printed(any_quilt(1), framed(1, 1)).lines.map(line => line.text)
  expect lines.any(line => line.ends_with("For ¼ inch seams, cut squares ½ inch larger than that."))
  expect lines.any(line => line.starts_with("For triangles, cut squares ⅞ inch larger, and halve"))
}

test "a frame of any shape fits the page, clear of the text, and as large as there's room for" {
  (width, height) = each((1, 1), (8, 8), (9, 9), (40, 3), (3, 40), (38, 19), (500, 1), (1, 500))
  page = printed(any_quilt(1), framed(width, height))
  diagram = bounds_of(page.pieces)
  (across, down) = (diagram.right - diagram.left, diagram.bottom - diagram.top)
  expect is_near(across / F64(width), down / F64(height))
  expect 40.0 < diagram.left and diagram.right < page.width - 40.0 and down < page.width - 80.0
  expect max(across, down) >= F64(min(70 * max(width, height), 600))

  // From the top down, no line of text is printed over another, or over the diagram.
  (subtitle, headings) = (page.lines[1], page.line("Fabric"))
  expect page.labels.all(label => label.at.x > 40.0 and label.at.y - label.size > subtitle.at.y)
  expect diagram.bottom < headings.at.y - headings.size
  for i in 1..page.lines.size {
    (before, line) = (page.lines[i - 1], page.lines[i])
    expect line.at.y - line.size >= before.at.y
      or (line.at.y == before.at.y and line.at.x > before.at.x)
    expect line.at.y < page.height and 0.0 < line.at.x < page.width
  }
}

test "a name can't break the chart" {
  recipe = Recipe { ..any_quilt(1).recipe, name: "<Ann & Bo>" }
  expect draw(Quilt.new(recipe), Viewfinder.new(Place.new(0, 0, 0)))
    .contains("&lt;Ann &amp; Bo&gt;")
}

test "the chart says how to come back, however long the address is" {
  (quilt, center) =
    (any_quilt(5), Place { ..Place.new(-2, 0, -9), x: Integer.from_int(14).shl(each(0, 900)) })
  (width, height) = each((8, 8), (500, 1), (2, 12))
  page = printed(quilt, framed(width, height, center))
  expect page.lines.all(line => line.size >= 11.0)
  (recipe, options) = page.way_back()
  expect notation.parse(recipe) == quilt.recipe
  expect options == "--frame={width}x{height} --at={center}"
}

// Few letters of a usual font are wider than 0.6 of its size.
fn right_end(line: Label) -> F64 { line.at.x + 0.6 * line.size * F64(line.text.char_count()) }

test "a long name stays on the page, clear of the counts, and in a recipe that reads back" {
  name = "Wine " + "from the second shelf ".repeat(each(0, 2, 3, 5, 40)) + "of the closet"
  recipe =
    notation.parse("name {name}\nfabric k red {name}\nsquare k = k k k k\ntriangle k = k k k")
  page = printed(Quilt.new(recipe), framed(2, 2))
  expect notation.parse(page.way_back().0) == recipe
  expect right_end(page.line("k: {name}")) < page.line("Squares").at.x - 60.0
  for line in page.lines.filter(line => line.text.contains(name)) {
    expect right_end(line) <= page.width - 40.0
  }
}
