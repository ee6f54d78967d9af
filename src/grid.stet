// A rectangle of cells.
import ./patch { Cell, Corner, Pose, Turns }
import ./recipe { Recipe }

pub data Grid { width: Size, height: Size, rows: List<List<Cell>> }
  where rows.size == height and rows.all(row => row.size == width)

pub fn Grid.filled_by(width: Size, height: Size, cell_at: fn(Size, Size) -> Cell) -> Grid {
  Grid {
    width,
    height,
    rows: List.filled_by(height, y => List.filled_by(width, x => cell_at(x, y))),
  }
}

pub fn Grid.at(self, x: Size, y: Size) -> Cell { @rows[y][x] }

pub fn Grid.of(cell: Cell) -> Grid { Grid { width: 1, height: 1, rows: [[cell]] } }

// Where a cell goes when a rectangle of `width` by `height` is turned clockwise.
pub spec fn turned_position(x: Int, y: Int, width: Int, height: Int, turns: Turns) -> (Int, Int) {
  match turns {
    0 => (x, y)
    1 => (height - 1 - y, x)
    2 => (width - 1 - x, height - 1 - y)
    else => (y, width - 1 - x)
  }
}

// Whether this is another grid after it's turned clockwise.
pub spec fn Grid.is_turn_of(self, other: Grid, turns: Turns) -> Bool {
  (width, height) = (other.width, other.height)
  (@width, @height) == (if turns % 2 == 0 { (width, height) } else { (height, width) })
    and every x in 0..width {
      every y in 0..height {
        (to_x, to_y) = turned_position(x, y, width, height, turns)
        @rows[to_y][to_x] == other.rows[y][x].placed(Pose { turns })
      }
    }
}

pub fn Grid.turned(self, turns: Turns) -> Grid {
  claim result.is_turn_of(self, turns)

  (width, height) = if turns % 2 == 0 { (@width, @height) } else { (@height, @width) }
  Grid.filled_by(width, height, (x, y) => {
    cell = match turns {
      0 => @at(x, y)
      1 => @at(y, @height - 1 - x)
      2 => @at(@width - 1 - x, @height - 1 - y)
      else => @at(@width - 1 - y, x)
    }

    cell.placed(Pose { turns })
  })
}

pub fn Grid.looks_like(self, other: Grid) -> Bool {
  claim result
    == (@width == other.width and @height == other.height and every y in 0..@height {
      every x in 0..@width { @rows[y][x].looks_like(other.rows[y][x]) }
    })

  if @width != other.width or @height != other.height { return false }
  for y in 0..@height {
    for x in 0..@width {
      if not @at(x, y).looks_like(other.at(x, y)) { return false }
    }
  }

  true
}

// Returns `width` by `height` of the smaller cells that this grid divides into, beginning at one
// quarter of its first cell.
pub fn Grid.divided(self, recipe: Recipe, start: Corner, width: Size, height: Size) -> Grid {
  proved require start.column + width <= 2 * @width and start.row + height <= 2 * @height
  proved require @uses_fabrics_below(recipe.rules.size)

  claim never panics
  claim result.uses_fabrics_below(recipe.rules.size)
  claim result.width == width and result.height == height
  claim result.is_division_of(self, recipe, start)

  Grid.filled_by(width, height, (x, y) => {
    (across, down) = (start.column + x, start.row + y)
    recipe.divide(@at(across / 2, down / 2), Corner.at(across % 2 == 1, down % 2 == 1))
  })
}

pub spec fn Grid.uses_fabrics_below(self, count: Size) -> Bool {
  every y in 0..@height {
    every x in 0..@width { @rows[y][x].uses_fabrics_below(count) }
  }
}

pub spec fn Grid.is_division_of(self, coarse: Grid, recipe: Recipe, start: Corner) -> Bool {
  every row in 0..@height {
    every column in 0..@width {
      (across, down) = (start.column + column, start.row + row)
      across / 2 < coarse.width
        and down / 2 < coarse.height
        and coarse.rows[down / 2][across / 2].uses_fabrics_below(recipe.rules.size)
        and @rows[row][column] == recipe.divide(
          coarse.rows[down / 2][across / 2],
          Corner.at(across % 2 == 1, down % 2 == 1),
        )
    }
  }
}

// Returns all that a cell becomes after dividing this many times.
pub fn Grid.unfolded(recipe: Recipe, cell: Cell, times: Size) -> Grid {
  require cell.uses_fabrics_below(recipe.rules.size)

  var grid = Grid.of(cell)
  for _ in 0..times {
    grid = grid.divided(recipe, :top_left, 2 * grid.width, 2 * grid.height)
  }

  grid
}
