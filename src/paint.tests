import ./patch { Patch }
import ./samples { any_quilt, framed }

const red = Patch { fabric: 0 }
const white = Patch { fabric: 1 }

// The characters that fill each quadrant, in reading order. This comes from their names in Unicode,
// and not from the table that the code paints with.
const glyphs_that_fill: [Str; 4] = ["▀▌█▘▙▚▛▜", "▀▐█▛▜▝▞▟", "▄▌█▖▙▛▞▟", "▄▐█▗▙▚▜▟"]

// Returns a picture of the quadrants that were painted, with # for red and . for white.
fn painted(cell: Cell, scale: Scale) -> List<Text> {
  var lines = List.filled(2 * scale, Text())
  for row in 0..scale {
    for column in 0..2 * scale {
      (glyph, style) = character(cell, column, row, scale, :colors([:red, :white]))
      expect glyph == " " or glyphs_that_fill.any(glyphs => glyphs.contains(glyph))
      for quadrant in 0..4 {
        color = if glyphs_that_fill[quadrant].contains(glyph) {
          style.color
        } else {
          style.background
        }

        lines[2 * row + quadrant / 2].add(if color == :red { "#" } else { "." })
      }
    }
  }

  lines
}

test "triangles meet on the diagonal" {
  expect painted(:rising(red, white), 2) == ["#######.", "#####...", "###.....", "#......."]
  expect painted(:falling(red, white), 1) == [".###", "...#"]
  expect painted(:square(white, 0), 1) == ["....", "...."]
}

test "each glyph fills the quadrants that its position in the table says" {
  for filled, glyph in quadrant_glyphs {
    for quadrant, glyphs in glyphs_that_fill {
      expect glyphs.contains(glyph) == (((filled >> quadrant) & 1) == 1)
    }
  }
}

test "each triangle gets half of the cell" (scale: Scale, turns: patch.Turns) {
  picture = painted(Cell.rising(red, white).placed(patch.Pose { turns }), scale).join("")
  expect picture.count("#") == picture.count(".")
}

test "without colors, each character is the mark of the fabric at its center" {
  inks = Inks.marks(["#", "."])
  rows = [0, 1].map(
    row => [0, 1, 2, 3]
      .map(column => character(:rising(red, white), column, row, 2, inks).0)
      .join("")
  )
  expect rows == ["###.", "#..."]
}

type Small = Int where 1 <= it <= 4

// Returns each character of the screen with its style.
fn characters(screen: Frame) -> List<List<(Text, Style)>> {
  screen.runs().map(runs => runs.flat_map(run => run.text.char_list().map(c => ("{c}", run.style))))
}

test "the border encloses exactly the cells of the frame" (
  seed: Int,
  width: Small,
  height: Small,
  scale: Small,
  margin: Small,
) {
  (quilt, inks) = (any_quilt(seed), Inks.colors([:red, :green, :blue, :yellow]))
  finder = framed(width, height, Place.new(1, seed, -5))
  var screen = Frame.new((40 + margin, 20 + margin))
  paint_quilt(edit screen, quilt, finder.center, scale, inks)
  paint_frame(edit screen, width, height, scale)

  (shown, inside) = (characters(screen), quilt.cells(finder.frame()))
  top = shown.find_where(line => line.any(c => c.0 == "┏")) else panic("there's no border")
  left = shown[top].find_where(c => c.0 == "┏") else panic("it was just found")
  expect shown[top + height * scale + 1][left + width * 2 * scale + 1].0 == "┛"
  for row in 0..height * scale {
    for column in 0..width * 2 * scale {
      cell = inside.at(column / (2 * scale), row / scale)
      (glyph, style) = character(cell, column % (2 * scale), row % scale, scale, inks)
      expect shown[top + 1 + row][left + 1 + column] == (Text(glyph), style)
    }
  }
}
