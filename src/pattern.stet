// Cuts a framed part of the quilt into pieces for sewing.
import ./grid { Grid }
import ./patch { Cell, Corner, Fabric, Side }

// A triangle has its right angle at this corner of its cell.
pub type Shape = square | triangle(Corner)

// `x` and `y` are its cell's column and row in the frame.
pub data Piece { x: Size, y: Size, shape: Shape, fabric: Fabric }

// Whether a piece lies over one wedge of a cell. A triangle has the two sides that meet at its
// corner.
pub spec fn Piece.covers(self, x: Int, y: Int, side: Side) -> Bool {
  @x == x and @y == y and match @shape {
    :square => true
    :triangle(corner) => match side {
      :top => corner.row == 0
      :right => corner.column == 1
      :bottom => corner.row == 1
      :left => corner.column == 0
    }
  }
}

// Whether a piece is inside the frame, and of the fabric that the quilt has wherever it lies.
pub spec fn Piece.agrees_with(self, grid: Grid) -> Bool {
  @x < grid.width and @y < grid.height and every side: Side {
    if @covers(@x, @y, side) { @fabric == grid.rows[@y][@x].fabric_on(side) }
  }
}

spec fn is_one_fabric(cell: Cell) -> Bool {
  every side: Side { cell.fabric_on(side) == cell.fabric_on(:top) }
}

// A frame needs a square of a fabric for each cell that it fills, and a triangle for each that it
// half fills. These look only at the cells, and know nothing of how they're cut.
pub spec fn squares_needed(rows: [List<Cell>], fabric: Fabric) -> Int {
  rows.sum(row => row.count(cell => wedges_of(cell, fabric) == 4))
}

pub spec fn triangles_needed(rows: [List<Cell>], fabric: Fabric) -> Int {
  rows.sum(row => row.count(cell => wedges_of(cell, fabric) == 2))
}

// It needs a unit of two fabrics for each cell that's half of one and half of the other.
pub spec fn units_needed(rows: [List<Cell>], first: Fabric, second: Fabric) -> Int {
  rows.sum(row => row.count(cell => wedges_of(cell, first) == 2 and wedges_of(cell, second) == 2))
}

spec fn wedges_of(cell: Cell, fabric: Fabric) -> Int {
  Side.all.count(side => cell.fabric_on(side) == fabric)
}

// No cell falls between the two counts: it's a plain square, or else a unit.
pub proof fn every_cell_is_plain_or_a_unit(cell: Cell) {
  spec upper = cell.fabric_on(:top)
  spec lower = cell.fabric_on(:bottom)
  claim wedges_of(cell, upper) == 4
    or (upper != lower and wedges_of(cell, upper) == 2 and wedges_of(cell, lower) == 2)
}

pub spec fn squares_among(pieces: [Piece], fabric: Fabric) -> Int {
  pieces.count(piece => piece.fabric == fabric and piece.shape is :square)
}

pub spec fn triangles_among(pieces: [Piece], fabric: Fabric) -> Int {
  pieces.count(piece => piece.fabric == fabric and piece.shape is not :square)
}

pub fn cut(grid: Grid) -> List<Piece> {
  // There are no gaps, and no overlaps.
  claim every x in 0..grid.width {
    every y in 0..grid.height {
      every side: Side { layers(result, x, y, side) == 1 }
    }
  }

  claim every piece in result { piece.agrees_with(grid) }

  // A cell that's all one fabric is a single square, even if the quilt has two triangles there.
  claim every piece in result {
    (piece.shape is :square) == is_one_fabric(grid.rows[piece.y][piece.x])
  }

  // Whoever cuts what's counted has a piece for each place in the frame, and none left over.
  claim every fabric: Fabric {
    squares_among(result, fabric) == squares_needed(grid.rows, fabric)
      and triangles_among(result, fabric) == triangles_needed(grid.rows, fabric)
  }

  var pieces = List<Piece>()
  for y in 0..grid.height {
    invariant is_counted_up_to(pieces, grid.rows[..y], [])

    for x in 0..grid.width {
      invariant is_cut_up_to(pieces, grid, x, y)
      invariant is_counted_up_to(pieces, grid.rows[..y], grid.rows[y][..x])

      pieces.append(cut_cell(grid.at(x, y), x, y))
    }
  }

  pieces
}

pub spec fn layers(pieces: [Piece], x: Int, y: Int, side: Side) -> Int {
  pieces.count(piece => piece.covers(x, y, side))
}

spec fn is_cut_up_to(pieces: [Piece], grid: Grid, column: Int, row: Int) -> Bool {
  every x in 0..grid.width {
    every y in 0..grid.height {
      is_done = y < row or (y == row and x < column)
      every side: Side {
        layers(pieces, x, y, side) == if is_done { 1 } else { 0 }
      }
    }
  }
    and every piece in pieces {
      piece.agrees_with(grid)
        and (piece.shape is :square) == is_one_fabric(grid.rows[piece.y][piece.x])
    }
}

spec fn is_counted_up_to(pieces: [Piece], rows: [List<Cell>], rest: [Cell]) -> Bool {
  every fabric: Fabric {
    squares_among(pieces, fabric)
        == squares_needed(rows, fabric) + rest.count(cell => wedges_of(cell, fabric) == 4)
      and triangles_among(pieces, fabric)
        == triangles_needed(rows, fabric) + rest.count(cell => wedges_of(cell, fabric) == 2)
  }
}

fn cut_cell(cell: Cell, x: Size, y: Size) -> List<Piece> {
  (upper, lower) = (cell.fabric_on(:top), cell.fabric_on(:bottom))
  if upper == lower { return [Piece { x, y, shape: :square, fabric: upper }] }
  corner: Corner = if cell is :rising(_, _) { :top_left } else { :top_right }
  [
    Piece { x, y, shape: :triangle(corner), fabric: upper },
    Piece { x, y, shape: :triangle(corner.turned(2)), fabric: lower },
  ]
}

// How many pieces of one fabric there are to cut.
pub data Count { squares: Size, triangles: Size }

pub fn count(pieces: [Piece], fabric: Fabric) -> Count {
  claim result.squares == squares_among(pieces, fabric)
  claim result.triangles == triangles_among(pieces, fabric)
  claim result.squares + result.triangles == pieces.count(piece => piece.fabric == fabric)

  Count {
    squares: pieces.count(piece => piece.fabric == fabric and piece.shape is :square),
    triangles: pieces.count(piece => piece.fabric == fabric and piece.shape is :triangle(_)),
  }
}
