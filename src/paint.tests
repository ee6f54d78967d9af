import ./patch { Patch }

const red = Patch { fabric: 0 }
const white = Patch { fabric: 1 }

// Returns a picture of the quadrants that were painted, with # for red and . for white.
fn painted(cell: Cell, scale: Scale) -> List<Text> {
  var lines = List.filled(2 * scale, Text())
  for row in 0..scale {
    for column in 0..2 * scale {
      (glyph, style) = character(cell, column, row, scale, [:red, :white])
      filled = quadrant_glyphs.find(glyph) else panic("it isn't a quadrant glyph")
      for quadrant in 0..4 {
        color = if ((filled >> quadrant) & 1) == 1 { style.color } else { style.background }
        lines[2 * row + quadrant / 2].add(if color == :red { "#" } else { "." })
      }
    }
  }

  lines
}

test "triangles meet on the diagonal" {
  expect painted(:rising(red, white), 2) == ["#######.", "#####...", "###.....", "#......."]
  expect painted(:falling(red, white), 1) == [".###", "...#"]
  expect painted(:square(white, 0), 1) == ["....", "...."]
}

test "each triangle gets half of the cell" (scale: Scale, turns: patch.Turns) {
  picture = painted(Cell.rising(red, white).placed(patch.Pose { turns }), scale).join("")
  expect picture.count("#") == picture.count(".")
}
