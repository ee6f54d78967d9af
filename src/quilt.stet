// The endless quilt that a recipe makes.
//
// Zooming in needs only the recipe. Zooming out needs a cell that the view was divided from, and
// one that that was divided from, and so on forever. There are only so many kinds of cell, so
// following the spine down from any of them comes round in a cycle, and a cycle can be run backward
// too.
import ./grid { Grid }
import ./patch { Cell, Corner, Fabric, Patch }
import ./place { Area, Span }
import ./recipe { Recipe }

// `spine` is one cycle of the cells at (0, 0) on the even levels, starting at level 0.
pub type Quilt { pub readonly recipe: Recipe, spine: List<Cell> }

pub fn Quilt.new(take recipe: Recipe) -> Quilt {
  spine = spine_from(recipe, liveliest_start(recipe))
  Quilt { recipe, spine }
}

fn two_levels_down(recipe: Recipe, cell: Cell) -> Cell {
  recipe.divide(recipe.divide(cell, :top_left), :bottom_right)
}

// Follows the spine down from a cell, and returns the cycle that it settles into.
fn spine_from(recipe: Recipe, start: Cell) -> List<Cell> {
  var cells: List<Cell> = [start]
  loop {
    next = two_levels_down(recipe, cells[cells.size - 1])
    if cells.find(next) is some(first) { return copy cells[first..] }
    cells.push(next)
  }
}

// If a recipe has a background that only divides into more of itself, a spine that fell into that
// would make the whole quilt blank. So this tries every square, and picks the one that keeps the
// most kinds of cell.
fn liveliest_start(recipe: Recipe) -> Cell {
  var starts = List<Cell>()
  for fabric in 0..recipe.rules.size {
    for is_mirrored in [false, true] {
      for turns in 0..4 {
        starts.push(:square(Patch { fabric: Fabric(fabric), is_mirrored }, turns))
      }
    }
  }

  starts.max_by(start => {
    sample = Grid.unfolded(recipe, spine_from(recipe, start)[0], 4)
    Set.of(sample.rows.flat_map(row => row)).size
  }) else panic("a recipe has at least one fabric")
}

fn Quilt.spine_cell(self, level: Int) -> Cell {
  even = @spine[level.floor_div(2).floor_mod(@spine.size)]
  if level.floor_mod(2) == 0 { even } else { @recipe.divide(even, :top_left) }
}

// How to get back to an area from its parent.
type Step { start: Corner, width: Span, height: Span }

// Returns the cells of an area. It climbs until one cell of the spine holds the whole area, and
// then divides that back down. Both are loops, since there's no limit to the depth.
pub fn Quilt.cells(self, area: Area) -> Grid {
  var steps = List<Step>(), above = area
  while above.width > 1 or above.height > 1 or not above.top_left.is_on_spine() {
    (parent, start) = above.parent()
    steps.push(Step { start, width: above.width, height: above.height })
    above = parent
  }

  var grid = Grid.of(@spine_cell(above.top_left.level))
  for step in reverse steps {
    grid = grid.divided(@recipe, step.start, step.width, step.height)
  }

  grid
}
