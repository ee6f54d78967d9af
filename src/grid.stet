// A rectangle of cells.
import ./patch { Cell }

pub data Grid { width: Size, height: Size, rows: List<List<Cell>> }
  where rows.size == height and rows.all(row => row.size == width)

pub fn Grid.filled_by(width: Size, height: Size, cell_at: fn(Size, Size) -> Cell) -> Grid {
  Grid {
    width,
    height,
    rows: List.filled_by(height, y => List.filled_by(width, x => cell_at(x, y))),
  }
}

pub fn Grid.at(self, x: Size, y: Size) -> Cell { @rows[y][x] }
