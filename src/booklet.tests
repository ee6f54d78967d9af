import big { Integer }
import crc
import random
import ./booklet_reader { Passage, letter_on, sheets_of, way_back_to }
import ./chart
import ./chart_reader { Printout, bounds_of }
import ./place { Place }
import ./samples { all_red, any_quilt, evening_star, framed, scrappy_recipe }

const one_inch = SquareSize { quarters: 4 }
const three_inches = SquareSize { quarters: 12 }

fn sheets(quilt: Quilt, finder: Viewfinder, square: SquareSize = three_inches) -> List<Passage> {
  sheets_of(write(quilt, finder, square))
}

fn whole(number: F64) -> Int {
  expect (number - number.round()).abs() < 1e-6
  number.round().to_int() else panic("it's on the page")
}

// A piece's corners, in squares from the frame's top left, and its color.
type Placed = (List<(Int, Int)>, Text)

fn placed(picture: Printout, columns: Int, left: Int = 0, top: Int = 0) -> List<Placed> {
  ruler = picture.ruler(columns)
  picture.pieces.map(piece => {
    corners = piece.points.map(point => ruler.in_squares(point))
    (corners.map(at => (left + whole(at.x), top + whole(at.y))), piece.fill)
  })
}

fn on_chart(quilt: Quilt, finder: Viewfinder) -> List<Placed> {
  placed(Printout.read(chart.draw(quilt, finder)), finder.size.width)
}

test "the cover has the name, the finished size, and the chart's pieces" {
  (quilt, finder) = (evening_star(), framed(5, 14))
  cover = sheets(quilt, finder, SquareSize { quarters: 7 })[0]
  expect cover.texts("h1") == ["Evening Star"] and cover.texts("p").has("Finished size 8¾×24½ in")
  expect cover.texts("li")
    == ["5 by 14 squares", "Each finishes at 1¾ in", "3 fabrics", "2 sections"]
  expect placed(cover.pictures()[0], 5) == on_chart(quilt, finder)
}

test "the cover outlines each section, and has its number inside" {
  picture = sheets(evening_star(), framed(13, 25))[0].pictures()[0]
  ruler = picture.ruler(13)
  corners = picture.swatches.map(
    outline => [0, 2]
      .map(corner => {
        at = ruler.in_squares(outline.points[corner])
        "{whole(at.x)},{whole(at.y)}"
      })
      .join(" to ")
  )
  expect corners == [
    "0,0 to 12,12", "12,0 to 13,12", "0,12 to 12,24", "12,12 to 13,24", "0,24 to 12,25",
    "12,24 to 13,25",
  ]

  for index, outline in picture.swatches {
    inside = picture.lines.filter(number => outline.holds(number.at))
    expect inside.map(number => number.text) == ["{index + 1}"]
  }
}

test "a quilt of any shape fits the cover, and its numbers are whole and apart" {
  (width, height) = each((1, 1), (8, 8), (144, 1), (1, 144), (133, 2), (2, 133))
  picture = sheets(evening_star(), framed(width, height), one_inch)[0].pictures()[0]
  expect picture.width <= 7.0 * 72.0 and picture.height <= 6.5 * 72.0
  for index, number in picture.lines {
    radius = number.size + 1.0
    expect number.size >= 8.0
    expect radius < number.at.x < picture.width - radius
    expect radius < number.at.y < picture.height - radius
    for other in picture.lines[..index] {
      expect max(number.at.x - other.at.x, number.at.y - other.at.y) >= 2.0 * radius
    }
  }
}

test "the shopping list has each fabric with its letter and swatch, then backing and binding" {
  shopping = sheets(evening_star(), framed(30, 36))[1]
  expect shopping.texts("h2") == ["Shopping list"]
  expect shopping.words().contains("40 inches wide") and shopping.words().contains("¼ inch seams")
  expect shopping.rows() == [
    ["", "Indigo", "6 yards"],
    ["", "Muslin", "1⅝ yards"],
    ["", "Cheddar", "4⅜ yards"],
    ["", "Backing", "9 yards"],
    ["", "Binding, for 11 strips", "⅞ yard"],
  ]
  expect shopping.swatches() == ["a #1f3a5f", "b #f3ead7", "c #e8a93a"]
}

test "the cutting has just the sizes that are needed" {
  cuts = sheets(evening_star(), framed(30, 36))[2]
  expect cuts.texts("th") == ["Fabric", "For", "Cut size", "Strips", "Squares"]
  expect cuts.rows() == [
    ["", "Indigo", "Plain squares", "3½ in", "35", "384"],
    ["", "Indigo", "Units", "3⅞ in", "19", "181"],
    ["", "Muslin", "Units", "3⅞ in", "13", "130"],
    ["", "Cheddar", "Plain squares", "3½ in", "12", "129"],
    ["", "Cheddar", "Units", "3⅞ in", "26", "257"],
  ]
  expect cuts.texts("p")[1..] == [
    "Cut 3 whole widths, 98 inches long, and sew them side by side.",
    "Cut 11 strips across the fabric, 2½ inches wide.",
  ]
}

// Returns what a booklet says to buy of a fabric, and then its rows in the cutting.
fn sums_for(pages: [Passage], name: Str) -> List<Text> {
  (pages[1].rows() + pages[2].rows()).filter(row => row[1] == name).map(row => row[2..].join(" | "))
}

test "a lap quilt's last plain square comes from the leftover, and I buy less" {
  pages = sheets(evening_star(), framed(20, 20))
  expect sums_for(pages, "Indigo") == [
    "2½ yards",
    "Plain squares | 3½ in | 14 | 154",
    "Units | 3⅞ in | 8 | 74",
    "Plain, from the leftover | 3½ in | 0 | 1",
  ]
  expect sums_for(pages, "Muslin")[0] == "½ yard" and sums_for(pages, "Cheddar")[0] == "1⅝ yards"
}

test "three squares come from the leftover" {
  pages = sheets(evening_star(), framed(14, 14))
  expect sums_for(pages, "Cheddar") == [
    "1 yard",
    "Plain squares | 3½ in | 3 | 33",
    "Units | 3⅞ in | 5 | 46",
    "Plain, from the leftover | 3½ in | 0 | 3",
  ]
  expect sums_for(pages, "Indigo")[1] == "Plain squares | 3½ in | 5 | 52"
}

test "a strip is left out even if I buy no less for it" {
  expect sums_for(sheets(evening_star(), framed(18, 18)), "Cheddar") == [
    "1⅜ yards",
    "Plain squares | 3½ in | 3 | 33",
    "Units | 3⅞ in | 8 | 72",
    "Plain, from the leftover | 3½ in | 0 | 3",
  ]
}

test "a fabric with no plain strip left has no row for one, but its section lists the squares" {
  pages = sheets(evening_star(), framed(2, 12, Place.new(0, 37, 10)), SquareSize { quarters: 7 })
  expect sums_for(pages, "Cheddar")
    == ["⅛ yard", "Units | 2⅝ in | 1 | 8", "Plain, from the leftover | 2¼ in | 0 | 2"]
  expect pages[4].all("ul")[0].texts("li") == ["8 Indigo", "2 Cheddar"]
}

// Checks that the cutting says how to use a leftover just if its table takes a square from one.
fn check_leftover_note(cuts: Passage) {
  (_, some(below)) = cuts.source.cut_text("</table>") else panic("the cutting has no table")
  note = Passage { source: below }.texts("p")[0]
  if cuts.rows().first_where(row => row[2] == "Plain, from the leftover") is some(row) {
    expect note.starts_with("The leftover is the rest of that fabric's last strip for units.")
    expect note.ends_with("trim each to {row[3].trim_suffix(" in")} inches square.")
  } else {
    expect not cuts.words().contains("leftover")
  }
}

test "a note under the table says which leftover is meant, and to trim it, even for one square" {
  (finder, square, name, size, count) = each(
    (framed(2, 12, Place.new(0, 37, 10)), SquareSize { quarters: 7 }, "Cheddar", "2¼ in", "2"),
    (framed(20, 20), three_inches, "Indigo", "3½ in", "1"),
  )
  cuts = sheets(evening_star(), finder, square)[2]
  expect cuts.rows().filter(row => row[2].contains("leftover"))
    == [["", name, "Plain, from the leftover", size, "0", count]]
  check_leftover_note(cuts)
}

test "two fabrics that take squares from a leftover share one note about it" {
  pages = sheets(evening_star(), framed(15, 15))
  expect pages[1].rows()[..3]
    == [["", "Indigo", "1⅛ yards"], ["", "Muslin", "½ yard"], ["", "Cheddar", "1⅛ yards"]]
  expect pages[2].rows() == [
    ["", "Indigo", "Plain squares", "3½ in", "6", "66"],
    ["", "Indigo", "Units", "3⅞ in", "4", "36"],
    ["", "Indigo", "Plain, from the leftover", "3½ in", "0", "3"],
    ["", "Muslin", "Units", "3⅞ in", "4", "32"],
    ["", "Cheddar", "Plain squares", "3½ in", "3", "33"],
    ["", "Cheddar", "Units", "3⅞ in", "6", "52"],
    ["", "Cheddar", "Plain, from the leftover", "3½ in", "0", "3"],
  ]
  expect pages[2].words().count("The leftover is the rest") == 1
}

test "four plain squares keep their strip" {
  expect sums_for(sheets(evening_star(), framed(4, 4)), "Cheddar")[..2]
    == ["¼ yard", "Plain squares | 3½ in | 1 | 4"]
}

test "a fabric with no units keeps a strip for one square" {
  expect sums_for(sheets(all_red(), framed(17, 17), SquareSize { quarters: 8 }), "Red")
    == ["1½ yards", "Plain squares | 2½ in | 19 | 289"]
}

test "three squares that take 10½ inches keep their strip if the leftover is 9" {
  expect sums_for(sheets(evening_star(), framed(16, 16)), "Cheddar")
    == ["1¼ yards", "Plain squares | 3½ in | 4 | 36", "Units | 3⅞ in | 6 | 58"]
}

// The checksums are of booklets that the program saved before it cut anything from a leftover.
test "a booklet with nothing from a leftover has the bytes that it always had" {
  set_time_limit(120s)
  (quilt, width, height, square, checksum) = each(
    (evening_star(), 4, 4, three_inches, 0x60a4de29),
    (evening_star(), 30, 36, three_inches, 0x91ed7a85),
    (evening_star(), 16, 16, three_inches, 0x222c5e01),
    (all_red(), 17, 17, SquareSize { quarters: 8 }, 0x720a8c3e),
  )
  expect Int(crc.crc32(0, write(quilt, framed(width, height), square))) == checksum
}

test "a fabric that isn't in the frame is in neither the shopping list nor the cutting" {
  pages = sheets(evening_star(), framed(1, 1, Place.new(0, 49, 3)))
  expect pages[1].rows()[..2] == [["", "Muslin", "⅛ yard"], ["", "Cheddar", "⅛ yard"]]
  expect not pages[1].words().contains("Indigo") and not pages[2].words().contains("Indigo")
}

test "the units are counted by pair, with the squares to pair and any spare" {
  page = sheets(evening_star(), framed(30, 36))[3]
  expect page.texts("th") == ["Fabrics", "Units needed", "Squares of each", "Spare units"]
  expect page.rows() == [
    ["", "Indigo and Muslin", "53", "27", "1"],
    ["", "Indigo and Cheddar", "308", "154", "0"],
    ["", "Muslin and Cheddar", "206", "103", "0"],
  ]
  expect page.all("table")[0].swatches()
    == ["a #1f3a5f b #f3ead7", "a #1f3a5f c #e8a93a", "b #f3ead7 c #e8a93a"]
  expect page.words().contains("One 3⅞ inch square of each fabric makes two.")
  expect page.texts("li")[2].ends_with("Each should measure 3½ inches square.")
}

test "a quilt of plain squares says that it has no units" {
  pages = sheets(all_red(), framed(16, 18), SquareSize { quarters: 8 })
  expect pages[2].rows() == [["", "Red", "Plain squares", "2½ in", "18", "288"]]
  expect pages[2].texts("p").has("Cut 1 whole width, 44 inches long.")
  expect pages[3].rows().is_empty() and pages[3].words().contains("This quilt has no units")
}

test "each section has a sheet, between the units and the way back" {
  pages = sheets(evening_star(), framed(30, 36))
  titles = pages[1..].map(page => page.texts("h2")[0])
  expect titles.size == 13 and titles[..3] == ["Shopping list", "Cutting", "Units"]
  expect titles[5] == "Section 3 of 9 Columns 25 to 30, rows 1 to 12"
    and titles[12] == "The way back"
  expect pages[6].texts("h3") == ["Plain squares", "Units"]
  expect pages[6].all("ul").map(list => list.texts("li")) == [
    ["5 Indigo", "10 Cheddar"],
    ["14 Indigo and Muslin", "8 Indigo and Cheddar", "35 Muslin and Cheddar"],
  ]
  expect pages[6].all("ul").map(list => list.swatches()) == [
    ["a #1f3a5f", "c #e8a93a"],
    ["a #1f3a5f b #f3ead7", "a #1f3a5f c #e8a93a", "b #f3ead7 c #e8a93a"],
  ]
}

test "the last section may be one square" {
  pages = sheets(evening_star(), framed(13, 25))
  expect pages.size == 11 and pages[9].texts("h2") == ["Section 6 of 6 Column 13, row 25"]
  expect pages[9].texts("li").count(item => item == "None") == 1
}

// Returns a section's pieces, placed by the column and row numbers that are printed beside them.
fn in_frame(picture: Printout) -> List<Placed> {
  bounds = bounds_of(picture.pieces)
  above = picture.labels.filter(label => label.at.y < bounds.top)
  beside = picture.labels.filter(label => label.at.x < bounds.left)
  left = (above[0].text.to_int() else panic("it's a number")) - 1
  top = (beside[0].text.to_int() else panic("it's a number")) - 1
  ruler = picture.ruler(above.size)
  expect above.map(label => (label.text, ruler.in_squares(label.at).x.floor()))
    == List.filled_by(above.size, x => ("{left + x + 1}", F64(x)))
  expect beside.map(label => (label.text, ruler.in_squares(label.at).y.floor()))
    == List.filled_by(beside.size, y => ("{top + y + 1}", F64(y)))
  placed(picture, above.size, left, top)
}

test "the sections have the chart's pieces, each just once, with letters of 9 points or more" {
  set_time_limit(120s)
  (seed, width, height) = each((1, 1, 1), (2, 12, 12), (3, 13, 14), (4, 25, 2), (5, 3, 37))
  (quilt, finder) = (Quilt.new(scrappy_recipe(seed, 4)), framed(width, height))
  pages = sheets(quilt, finder)
  pictures = pages[4..pages.size - 1].map(page => page.pictures()[0])
  expect pictures.flat_map(picture => in_frame(picture)).sorted()
    == on_chart(quilt, finder).sorted()
  for picture in pictures {
    bounds = bounds_of(picture.pieces)
    expect bounds.right < picture.width and bounds.bottom < picture.height
    expect picture.labels.all(label => label.at.x > label.size and label.at.y > label.size)
    for piece in picture.pieces {
      expect quilt.recipe.cloths.any(cloth => {
        cloth.hex() == piece.fill and "{cloth.letter}" == letter_on(piece, picture)
      })
    }
  }
}

// Adds up a list's rows as the style sheet lays them out, if a letter is 0.8 of its size wide.
fn height_of(list: Passage) -> Int {
  if list.source.starts_with(" class=\"letters\"") {
    expect list.texts("li").all(item => item.size <= 7)
    return 12 * list.texts("li").size.ceil_div(10)
  }

  list.texts("li").chunks(3).list().sum(row => {
    row.map(item => max(28, 13 * (8 * item.char_count()).ceil_div(130))).max() else 0
  })
}

test "a section fits on Letter and A4, with any number of fabrics and names of any length" {
  set_time_limit(120s)
  (fabrics, name_size, has_names) = each(
    (4, 12, true),
    (6, 4, true),
    (2, 60, false),
    (2, 30, true),
    (4, 500, false),
    (8, 4, false),
    (26, 4, false),
  )
  quilt = Quilt.new(scrappy_recipe(1, fabrics, name_size))
  page = sheets(quilt, framed(12, 12))[4]
  (pieces, locator) = (page.pictures()[0], page.pictures()[1])
  expect pieces.width + locator.width <= 7.0 * 72.0
  expect pieces.height + F64(40 + 2 * 22 + page.all("ul").sum(list => height_of(list)))
    <= 10.0 * 72.0
  expect quilt.recipe.cloths.any(cloth => page.words().contains(cloth.name)) == has_names
}

// Reads a length such as "3⅞ in" or "¼ yard". Eighths are exact as floats.
fn length_of(text: Str) -> F64 {
  number = text.cut(' ').0
  for index, fraction in ["⅛", "¼", "⅜", "½", "⅝", "¾", "⅞"] {
    if number.strip_suffix(fraction) is some(digits) {
      return length_of("0{digits}") + F64(index + 1) / 8.0
    }
  }

  number.to_float() else panic("{text} isn't a length")
}

fn number_of(text: Str) -> Int { whole(length_of(text)) }

// Returns the least yards, in eighths, that are 10% longer than this many inches.
fn least_yards(inches: F64) -> F64 {
  var yards = 0.0
  while 100.0 * 36.0 * yards < 110.0 * inches { yards += 0.125 }
  yards
}

fn fewest(each_gives: F64, wanted: F64) -> Int {
  var count = 0
  while F64(count) * each_gives < wanted { count += 1 }
  count
}

// Returns a name for each square that's drawn: its fabric's, or else its two fabrics' in order.
fn squares_drawn(picture: Printout, recipe: Recipe) -> List<Text> {
  var colors = Map<(Int, Int), List<Text>>()
  for (corners, color) in in_frame(picture) {
    top_left = (corners.map(at => at.0).sorted()[0], corners.map(at => at.1).sorted()[0])
    colors.get_or_insert(top_left, []).push(color)
  }

  colors.values().map(own => {
    recipe.cloths.filter(cloth => own.has(cloth.hex())).map(cloth => cloth.name).join(" and ")
  })
}

// Cuts squares one at a time. Returns how many the last strip gives, and the inches left of it.
fn last_strip(size: F64, squares: Int) -> (Int, F64) {
  var count = 0, rest = 0.0
  for _ in 0..squares {
    if rest < size { (count, rest) = (0, 40.0) }
    count += 1
    rest -= size
  }

  (count, rest)
}

fn squares_for(rows: [List<Text>], purpose: Str) -> Int {
  rows.filter(row => row[2] == purpose).sum(row => number_of(row[5]))
}

// Checks that a fabric's leftover gives the squares that its rows in the cutting say, and that
// it's used just when that saves a strip for three or fewer.
fn check_leftover(rows: [List<Text>], side: F64) {
  (plain, for_units) = (squares_for(rows, "Plain squares"), squares_for(rows, "Units"))
  trimmed = squares_for(rows, "Plain, from the leftover")
  leftover = last_strip(side + 0.875, for_units).1
  expect F64(trimmed) * (side + 0.5) <= leftover

  last = last_strip(side + 0.5, plain + trimmed).0
  expect trimmed == if last <= 3 and F64(last) * (side + 0.5) <= leftover { last } else { 0 }
}

// Does what a booklet says, knowing only the rules of quilting and what's printed in it.
fn follow(pages: [Passage], recipe: Recipe, side: F64, columns: Int, rows: Int) {
  // Cut the strips, and the squares from them.
  var plain = Map<Text, Int>(), to_pair = Map<Text, Int>(), inches = Map<Text, F64>()
  for row in pages[2].rows() {
    (name, size, strips, squares) =
      (row[1], length_of(row[3]), number_of(row[4]), number_of(row[5]))
    from_strips = if row[2] == "Plain, from the leftover" { 0 } else { squares }
    expect squares > 0 and strips == fewest((40.0 / size).floor(), F64(from_strips))
    expect size == side + if row[2] == "Units" { 0.875 } else { 0.5 }
    if row[2] == "Units" {
      to_pair.get_or_insert(name, 0) += squares
    } else {
      plain.get_or_insert(name, 0) += squares
    }

    inches.get_or_insert(name, 0.0) += F64(strips) * size
  }

  for name, _ in inches {
    check_leftover(pages[2].rows().filter(row => row[1] == name), side)
  }

  check_leftover_note(pages[2])

  // Pair the squares for units, which uses them all.
  var made = plain, spare = Map<Text, Int>()
  for row in pages[3].rows() {
    (needed, batches, extra) = (number_of(row[2]), number_of(row[3]), number_of(row[4]))
    expect needed > 0 and extra <= 1 and needed + extra == 2 * batches
    for name in row[1].split_text(" and ") { to_pair.get_or_insert(name, 0) -= batches }
    (made[row[1]], spare[row[1]]) = (2 * batches, extra)
  }

  expect to_pair.all((_, left) => left == 0)

  // Lay out the sections, which leaves only the spares.
  for page in pages[4..pages.size - 1] {
    drawn = squares_drawn(page.pictures()[0], recipe)
    for name in drawn { made.get_or_insert(name, 0) -= 1 }
    listed = page.texts("li").filter(item => item != "None")
    expect listed.sorted()
      == Set.of(drawn).keys().map(name => "{drawn.count(other => other == name)} {name}").sorted()
  }

  expect made.all((name, left) => left == (spare.get(name) else 0))

  (width, height) = (side * F64(columns), side * F64(rows))
  backing = min(
    F64(fewest(40.0, width + 8.0)) * (height + 8.0),
    F64(fewest(40.0, height + 8.0)) * (width + 8.0),
  )
  strips = fewest(37.5, 2.0 * (width + height) + 10.0)
  used = recipe.cloths.filter(cloth => inches.has(cloth.name))
  expect pages[1].rows().map(row => (row[1], length_of(row[2])))
    == used.map(cloth => (cloth.name, least_yards(inches[cloth.name]))) + [
      ("Backing", least_yards(backing)),
      ("Binding, for {strips.with_noun("strip", "strips")}", least_yards(2.5 * F64(strips))),
    ]
}

test "whoever buys, cuts and pairs as a booklet says has just what its sections need" {
  set_time_limit(120s)
  quarters = each(4..=48)
  var rng = random.new(quarters)
  longest = min(26, 4 * 144 / quarters)
  (columns, rows) = (rng.between(1, longest), rng.between(1, longest))
  recipe = scrappy_recipe(quarters, rng.between(1, 5))
  pages = sheets(Quilt.new(recipe), framed(columns, rows), SquareSize { quarters })
  follow(pages, recipe, F64(quarters) / 4.0, columns, rows)
}

test "a section with too many kinds of square for their names lists them by letter" {
  recipe = scrappy_recipe(1, 26)
  page = sheets(Quilt.new(recipe), framed(12, 12))[4]
  drawn = squares_drawn(page.pictures()[0], recipe)
    .map(names => names.split_text(" and ").map(name => Text(name[1..2])).join("+"))
  expect page.texts("li").sorted()
    == Set.of(drawn).keys().map(kind => "{drawn.count(other => other == kind)} {kind}").sorted()
}

test "the booklet says how to come back, however long the address is" {
  center = Place { ..Place.new(-2, 0, -9), x: Integer.from_int(14).shl(each(0, 900)) }
  finder = framed(2, 12, center)
  (recipe, options) = way_back_to(write(any_quilt(5), finder, SquareSize { quarters: 7 }))
  expect notation.parse(recipe) == any_quilt(5).recipe
  expect options == "--square=1.75 --frame=2x12 --at={center}"
}

test "a name can't break the booklet, and it reaches for nothing outside itself" {
  name = "</pre></title><script>\"Ann\"  &amp; Bo's"
  recipe = notation.parse("""
    name {name}
    fabric a red {name}
    fabric b tan {name}
    square a = a/b a b a
    square b = a/b a b a
    triangle a = a/b a b
    triangle b = a/b a b
    """)
  page = write(Quilt.new(recipe), framed(4, 4), three_inches)
  expect sheets_of(page)[0].texts("h1") == [name] and notation.parse(way_back_to(page).0) == recipe
  expect not ["<script", "\"Ann", "href", "src=", "url(", "@import"].any(
    text => page.contains(text)
  )
}
