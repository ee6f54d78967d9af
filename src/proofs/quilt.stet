// Steps in the proofs about the quilt.
part of quilt

// Falls with each zoom out. A neighbor of the spine takes two, if the spine grows away from it
// first.
spec fn distance_to_spine(level: Int, n: Int) -> Int {
  is_behind = if level.floor_mod(2) == 0 { n > 0 } else { n < 0 }
  2 * n.abs() + if is_behind { 1 } else { 0 }
}

spec fn distance_to_climb(area: Area) -> Int {
  (level, x, y) = (area.top_left.level, area.top_left.x.value(), area.top_left.y.value())
  distance_to_spine(level, x)
    + distance_to_spine(level, x + area.width - 1)
    + distance_to_spine(level, y)
    + distance_to_spine(level, y + area.height - 1)
}

// Each kind of cell has a number of its own below this, so a spine has to repeat itself.
const kinds_of_cell = 3 * 512 * 512

spec fn kind_of(cell: Cell) -> Int {
  match cell {
    :square(patch, turns) => 3 * (512 * kind_of_patch(patch) + turns)
    :rising(near, far) => 3 * (512 * kind_of_patch(near) + kind_of_patch(far)) + 1
    :falling(near, far) => 3 * (512 * kind_of_patch(near) + kind_of_patch(far)) + 2
  }
}

spec fn kind_of_patch(patch: Patch) -> Int {
  2 * patch.fabric + if patch.is_mirrored { 1 } else { 0 }
}

proof fn next_in_cycle(n: Int, size: Int) {
  require size > 0
  claim (n + 1).floor_mod(size)
    == if n.floor_mod(size) == size - 1 { 0 } else { n.floor_mod(size) + 1 }
}

spec fn leads_to(step: Step, parent: Area, area: Area) -> Bool {
  (from, to) = (parent.top_left, area.top_left)
  step.width == area.width
    and step.height == area.height
    and step.start.column + area.width <= 2 * parent.width
    and step.start.row + area.height <= 2 * parent.height
    and to.level == from.level + 1
    and to.x.value() == inner(from.level, from.x.value(), step.start.column)
    and to.y.value() == inner(from.level, from.y.value(), step.start.row)
}

proof fn dividing_keeps_the_view(
  quilt: Quilt,
  grid: Grid,
  finer: Grid,
  start: Corner,
  level: Int,
  x: Int,
  y: Int,
) {
  require quilt.shows(grid, level, x, y)
  require finer.is_division_of(grid, quilt.recipe, start)
  claim quilt.shows(finer, level + 1, inner(level, x, start.column), inner(level, y, start.row))

  prove every row in 0..finer.height {
    every column in 0..finer.width {
      finer.rows[row][column] == quilt.cell_at(
        level + 1,
        inner(level, x, start.column) + column,
        inner(level, y, start.row) + row,
      )
    }
  } by {
    (across, down) = (start.column + column, start.row + row)
    every_cell_divides(
      quilt,
      level,
      x + across / 2,
      y + down / 2,
      Corner.at(across % 2 == 1, down % 2 == 1),
    )
  }
}
