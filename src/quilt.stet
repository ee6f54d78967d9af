// The endless quilt that a recipe makes.
//
// Zooming in needs only the recipe. Zooming out needs a cell that the view was divided from, and
// one that that was divided from, and so on forever. There are only so many kinds of cell, so
// following the spine down from any of them comes round in a cycle, and a cycle can be run backward
// too.
part proofs/quilt

import ./grid { Grid }
import ./patch { Cell, Corner, Fabric, Patch }
import ./place { Area, Place, Span, inner }
import ./recipe { Recipe, Rule }

// `spine` is one cycle of the cells at (0, 0) on the even levels, starting at level 0.
pub type Quilt { pub readonly recipe: Recipe, spine: List<Cell> }
  claim is_cycle(@recipe, @spine)

spec fn is_cycle(recipe: Recipe, cells: [Cell]) -> Bool {
  is_chain(recipe, cells) and two_levels_down(recipe, cells[cells.size - 1]) == cells[0]
}

spec fn is_chain(recipe: Recipe, cells: [Cell]) -> Bool {
  cells.size > 0
    and every cell in cells { cell.uses_fabrics_below(recipe.rules.size) }
    and every i in 1..cells.size { cells[i] == two_levels_down(recipe, cells[i - 1]) }
}

// The cell at an address. Everything that's shown, saved or compared is claimed to come from this,
// and it knows nothing of how the user got there.
pub spec fn Quilt.cell_at(self, level: Int, x: Int, y: Int) -> Cell {
  decreases distance_to_spine(level, x) + distance_to_spine(level, y)
  claim result.uses_fabrics_below(@recipe.rules.size)

  if x == 0 and y == 0 { return @spine_cell_at(level) }
  shift = (level - 1).floor_mod(2)
  parent = @cell_at(level - 1, (x + shift).floor_div(2), (y + shift).floor_div(2))
  @recipe.divide(parent, Corner.at((x + shift).floor_mod(2) == 1, (y + shift).floor_mod(2) == 1))
}

spec fn Quilt.spine_cell_at(self, level: Int) -> Cell {
  even = @spine[level.floor_div(2).floor_mod(@spine.size)]
  if level.floor_mod(2) == 0 { even } else { @recipe.divide(even, :top_left) }
}

// Every cell, on every level, divides as the recipe says.
pub proof fn every_cell_divides(quilt: Quilt, level: Int, x: Int, y: Int, quarter: Corner) {
  claim quilt.cell_at(level + 1, inner(level, x, quarter.column), inner(level, y, quarter.row))
    == quilt.recipe.divide(quilt.cell_at(level, x, y), quarter)

  next_in_cycle(level.floor_div(2), quilt.spine.size)
}

// Whether a grid has the quilt's cells, with its top left at this address.
pub spec fn Quilt.shows(self, grid: Grid, level: Int, x: Int, y: Int) -> Bool {
  every row in 0..grid.height {
    every column in 0..grid.width {
      grid.rows[row][column] == @cell_at(level, x + column, y + row)
    }
  }
}

pub fn Quilt.new(take recipe: Recipe) -> Quilt {
  claim terminates
  claim identical(result.recipe, old recipe)

  // Squares come first, so that the addresses on older charts still show the same patches.
  var spine = spine_from(recipe, liveliest(recipe, squares(recipe)))
  if is_blank(recipe, spine[0]) {
    lasting = (squares(recipe) + triangle_pairs(recipe)).filter(
      start => not is_blank(recipe, spine_from(recipe, start)[0])
    )
    if not lasting.is_empty() { spine = spine_from(recipe, liveliest(recipe, lasting)) }
  }

  Quilt { recipe, spine }
}

// This is the same as `new`, unless it's blank. The critic judges this one, since any change to its
// scores would change the recipe that a number gives.
pub fn Quilt.from_a_square(take recipe: Recipe) -> Quilt {
  spine = spine_from(recipe, liveliest(recipe, squares(recipe)))
  Quilt { recipe, spine }
}

// Whether the quilt is this one fabric at every place on every level.
pub spec fn Quilt.is_all(self, fabric: Fabric) -> Bool {
  every level: Int {
    every x: Int {
      every y: Int { @cell_at(level, x, y).is_all(fabric) }
    }
  }
}

// Returns the quilt's one fabric, if it's blank. Every place is divided from a cell of the spine,
// and each of those from the first.
pub fn Quilt.blank_fabric(self) -> Fabric? {
  claim every fabric: Fabric { (result == some(fabric)) == @is_all(fabric) } by {
    blank_at_the_spine_is_blank_everywhere(self, fabric)
  }

  if is_blank(@recipe, @spine[0]) { @spine[0].fabric_on(:top) } else { none }
}

fn two_levels_down(recipe: Recipe, cell: Cell) -> Cell {
  require cell.uses_fabrics_below(recipe.rules.size)

  recipe.divide(recipe.divide(cell, :top_left), :bottom_right)
}

// Follows the spine down from a cell, and returns the cycle that it settles into.
fn spine_from(recipe: Recipe, start: Cell) -> List<Cell> {
  require start.uses_fabrics_below(recipe.rules.size)

  claim terminates
  claim is_cycle(recipe, result)

  var cells: List<Cell> = [start]
  loop {
    decreases kinds_of_cell - cells.size
    invariant is_chain(recipe, cells)
    invariant cells.all_distinct(cell => kind_of(cell))  // This is why the loop ends.

    next = two_levels_down(recipe, cells[cells.size - 1])
    if cells.find(next) is some(first) { return copy cells[first..] }

    // No kind of cell is listed twice, so the list can only grow so far.
    prove every cell in cells { kind_of(cell) != kind_of(next) }
    cells.push(next)
    proof pigeonhole_in_range(cells, cell => kind_of(cell), 0, kinds_of_cell)
  }
}

fn patches(recipe: Recipe) -> List<Patch> {
  List.filled_by(2 * recipe.rules.size, i => Patch {
    fabric: Fabric(i / 2),
    is_mirrored: i % 2 == 1,
  })
}

fn squares(recipe: Recipe) -> List<Cell> {
  patches(recipe).flat_map(patch => List.filled_by(4, turns => Cell.square(patch, turns)))
}

fn triangle_pairs(recipe: Recipe) -> List<Cell> {
  all = patches(recipe)
  all.flat_map(near => all.flat_map(far => [Cell.rising(near, far), :falling(near, far)]))
}

// If a recipe has a background that only divides into more of itself, a spine that fell into that
// would make the whole quilt blank. So this picks the start that keeps the most kinds of cell.
fn liveliest(recipe: Recipe, starts: [Cell]) -> Cell {
  starts.max_by(start => variety(recipe, spine_from(recipe, start)[0]))
    else panic("there's a start to choose")
}

// Whether a cell is all one fabric, however often it divides. A fabric has only two rules, so two
// zooms use all that it ever will.
fn is_blank(recipe: Recipe, cell: Cell) -> Bool {
  require cell.uses_fabrics_below(recipe.rules.size)

  fabric = cell.fabric_on(:top)
  cell.is_all(fabric) and Corner.all.all(first => {
    quarter = recipe.divide(cell, first)
    quarter.is_all(fabric) and Corner.all.all(next => recipe.divide(quarter, next).is_all(fabric))
  })
}

// Returns how many kinds of cell this one has after a few zooms.
fn variety(recipe: Recipe, cell: Cell) -> Size {
  Set.of(Grid.unfolded(recipe, cell, 4).rows.flat_map(row => row)).size
}

// Returns a place on level 0 to start at. It's the middle of a large square near the spine, if
// there is one that isn't blank, because that's where a recipe's symmetry shows best.
pub fn Quilt.home(self) -> Place {
  (corner, side) = (Place.new(-4, 0, 0), 6)
  large = @cells(Area { top_left: corner, width: side, height: side }).rows.flat_map(row => row)
  best = large.find_max_by(
    cell => (not is_blank(@recipe, cell), cell is :square(_, _), variety(@recipe, cell))
  ) else panic("an area isn't empty")
  var place = corner.moved(best % side, best / side).child(:bottom_right)
  while place.level < 0 { place = place.child(:top_left) }
  place
}

fn Quilt.spine_cell(self, level: Int) -> Cell {
  claim result == @spine_cell_at(level)

  even = @spine[level.floor_div(2).floor_mod(@spine.size)]
  if level.floor_mod(2) == 0 { even } else { @recipe.divide(even, :top_left) }
}

// How to get back to an area from its parent.
type Step { start: Corner, width: Span, height: Span }

// Returns the cells of an area. It climbs until one cell of the spine holds the whole area, and
// then divides that back down. Both are loops, since there's no limit to the depth.
pub fn Quilt.cells(self, area: Area) -> Grid {
  // There's no edge and no smallest piece. The exception is for a level below the least Int.
  claim never panics except [Place.parent]
  claim terminates
  claim result.width == area.width and result.height == area.height
  claim @shows(result, area.top_left.level, area.top_left.x.value(), area.top_left.y.value())

  var steps = List<Step>(), above = area
  spec var climbed: [Area] = [area]
  while above.width > 1 or above.height > 1 or not above.top_left.is_on_spine() {
    decreases distance_to_climb(above)
    invariant climbed.size == steps.size + 1 and climbed[0] == area and climbed[steps.size] == above
    invariant every i in 0..steps.size { leads_to(steps[i], climbed[i + 1], climbed[i]) }

    (parent, start) = above.parent()
    steps.push(Step { start, width: above.width, height: above.height })
    spec climbed = climbed + [parent]
    above = parent
  }

  var grid = Grid.of(@spine_cell(above.top_left.level))
  for i, step in reverse steps {
    invariant grid.width == climbed[i].width and grid.height == climbed[i].height
    invariant grid.uses_fabrics_below(@recipe.rules.size)
    invariant @shows(
      grid,
      climbed[i].top_left.level,
      climbed[i].top_left.x.value(),
      climbed[i].top_left.y.value(),
    )

    spec from = climbed[i + 1].top_left
    finer = grid.divided(@recipe, step.start, step.width, step.height)
    proof dividing_keeps_the_view(
      self,
      grid,
      finer,
      step.start,
      from.level,
      from.x.value(),
      from.y.value(),
    )
    grid = finer
  }

  grid
}
