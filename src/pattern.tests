import ./patch { Patch }
import ./place { Area, Place }
import ./samples { any_quilt }

const red = Patch { fabric: 0 }
const white = Patch { fabric: 1 }

type Small = Int where 1 <= it <= 12

test "matching triangles merge within a square, and never across squares" {
  cells: List<Cell> = [:rising(red, red.mirrored_if(true)), :square(red, 2), :falling(red, white)]
  pieces = cut(Grid { width: 3, height: 1, rows: [cells] })
  expect pieces == [
    Piece { x: 0, y: 0, shape: :square, fabric: 0 },
    Piece { x: 1, y: 0, shape: :square, fabric: 0 },
    Piece { x: 2, y: 0, shape: :triangle(:top_right), fabric: 0 },
    Piece { x: 2, y: 0, shape: :triangle(:bottom_left), fabric: 1 },
  ]
  expect count(pieces, 0) == Count { squares: 2, triangles: 1 }
  expect count(pieces, 1) == Count { squares: 0, triangles: 1 }
  expect count(pieces, 2) == Count { squares: 0, triangles: 0 }
}

test "the counts come to as much of each fabric as the frame shows" (
  seed: Int,
  width: Small,
  height: Small,
) {
  grid = any_quilt(seed).cells(Area { top_left: Place.new(0, seed, 0), width, height })
  for fabric in 0..4 {
    wedges =
      grid.rows.sum(row => row.sum(cell => Side.all.count(side => cell.fabric_on(side) == fabric)))
    counted = count(cut(grid), Fabric(fabric))
    expect 4 * counted.squares + 2 * counted.triangles == wedges
  }
}
