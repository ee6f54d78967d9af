// A rectangle of cells.
import ./patch { Cell, Corner }
import ./recipe { Recipe }

pub data Grid { width: Size, height: Size, rows: List<List<Cell>> }
  where rows.size == height and rows.all(row => row.size == width)

pub fn Grid.filled_by(width: Size, height: Size, cell_at: fn(Size, Size) -> Cell) -> Grid {
  Grid {
    width,
    height,
    rows: List.filled_by(height, y => List.filled_by(width, x => cell_at(x, y))),
  }
}

pub fn Grid.at(self, x: Size, y: Size) -> Cell { @rows[y][x] }

pub fn Grid.of(cell: Cell) -> Grid { Grid { width: 1, height: 1, rows: [[cell]] } }

// Returns `width` by `height` of the smaller cells that this grid divides into, beginning at one
// quarter of its first cell.
pub fn Grid.divided(self, recipe: Recipe, start: Corner, width: Size, height: Size) -> Grid {
  claim result.width == width and result.height == height
  claim result.is_division_of(self, recipe, start)

  Grid.filled_by(width, height, (x, y) => {
    (across, down) = (start.column + x, start.row + y)
    recipe.divide(@at(across / 2, down / 2), Corner.at(across % 2 == 1, down % 2 == 1))
  })
}

pub spec fn Grid.is_division_of(self, coarse: Grid, recipe: Recipe, start: Corner) -> Bool {
  every row in 0..@height {
    every column in 0..@width {
      (across, down) = (start.column + column, start.row + row)
      across / 2 < coarse.width
        and down / 2 < coarse.height
        and coarse.rows[down / 2][across / 2].uses_fabrics_below(recipe.rules.size)
        and @rows[row][column] == recipe.divide(
          coarse.rows[down / 2][across / 2],
          Corner.at(across % 2 == 1, down % 2 == 1),
        )
    }
  }
}

// Returns all that a cell becomes after dividing this many times.
pub fn Grid.unfolded(recipe: Recipe, cell: Cell, times: Size) -> Grid {
  var grid = Grid.of(cell)
  for _ in 0..times {
    grid = grid.divided(recipe, :top_left, 2 * grid.width, 2 * grid.height)
  }

  grid
}
