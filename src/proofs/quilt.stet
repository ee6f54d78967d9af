// Steps in the proofs about the quilt.
part of quilt

// Falls with each zoom out. A neighbor of the spine takes two, if the spine grows away from it
// first.
spec fn distance_to_spine(level: Int, n: Int) -> Int {
  is_behind = if level.floor_mod(2) == 0 { n > 0 } else { n < 0 }
  2 * n.abs() + if is_behind { 1 } else { 0 }
}

spec fn distance_to_climb(area: Area) -> Int {
  (level, x, y) = (area.top_left.level, area.top_left.x.value(), area.top_left.y.value())
  distance_to_spine(level, x)
    + distance_to_spine(level, x + area.width - 1)
    + distance_to_spine(level, y)
    + distance_to_spine(level, y + area.height - 1)
}

// Each kind of cell has a number of its own below this, so a spine has to repeat itself.
const kinds_of_cell = 3 * 512 * 512

spec fn kind_of(cell: Cell) -> Int {
  match cell {
    :square(patch, turns) => 3 * (512 * kind_of_patch(patch) + turns)
    :rising(near, far) => 3 * (512 * kind_of_patch(near) + kind_of_patch(far)) + 1
    :falling(near, far) => 3 * (512 * kind_of_patch(near) + kind_of_patch(far)) + 2
  }
}

spec fn kind_of_patch(patch: Patch) -> Int {
  2 * patch.fabric + if patch.is_mirrored { 1 } else { 0 }
}

proof fn next_in_cycle(n: Int, size: Int) {
  require size > 0
  claim (n + 1).floor_mod(size)
    == if n.floor_mod(size) == size - 1 { 0 } else { n.floor_mod(size) + 1 }
}

spec fn leads_to(step: Step, parent: Area, area: Area) -> Bool {
  (from, to) = (parent.top_left, area.top_left)
  step.width == area.width
    and step.height == area.height
    and step.start.column + area.width <= 2 * parent.width
    and step.start.row + area.height <= 2 * parent.height
    and to.level == from.level + 1
    and to.x.value() == inner(from.level, from.x.value(), step.start.column)
    and to.y.value() == inner(from.level, from.y.value(), step.start.row)
}

proof fn dividing_keeps_the_view(
  quilt: Quilt,
  grid: Grid,
  finer: Grid,
  start: Corner,
  level: Int,
  x: Int,
  y: Int,
) {
  require quilt.shows(grid, level, x, y)
  require finer.is_division_of(grid, quilt.recipe, start)
  claim quilt.shows(finer, level + 1, inner(level, x, start.column), inner(level, y, start.row))

  prove every row in 0..finer.height {
    every column in 0..finer.width {
      finer.rows[row][column] == quilt.cell_at(
        level + 1,
        inner(level, x, start.column) + column,
        inner(level, y, start.row) + row,
      )
    }
  } by {
    (across, down) = (start.column + column, start.row + row)
    every_cell_divides(
      quilt,
      level,
      x + across / 2,
      y + down / 2,
      Corner.at(across % 2 == 1, down % 2 == 1),
    )
  }
}

// Whether a cell is all one fabric, and so are the rules that it will ever use. That's the rule for
// its own shape, and the other one too if the first makes the other shape.
spec fn stays(recipe: Recipe, cell: Cell, fabric: Fabric) -> Bool {
  if fabric >= recipe.rules.size or not cell.is_all(fabric) { return false }
  (rule, is_square) = (recipe.rules[fabric], cell is :square(_, _))
  keeps_to(rule, is_square, fabric)
    and (keeps_to(rule, not is_square, fabric) or not changes_shape(rule, is_square))
}

spec fn keeps_to(rule: Rule, is_square: Bool, fabric: Fabric) -> Bool {
  if is_square {
    return every corner: Corner { rule.square[Int(corner)].is_all(fabric) }
  }

  rule.triangle.corner.is_all(fabric)
    and rule.triangle.top_right.fabric == fabric
    and rule.triangle.bottom_left.fabric == fabric
}

spec fn changes_shape(rule: Rule, is_square: Bool) -> Bool {
  if is_square {
    return any corner: Corner { rule.square[Int(corner)] is not :square(_, _) }
  }

  rule.triangle.corner is :square(_, _)
}

proof fn one_zoom_shows_a_rule(recipe: Recipe, cell: Cell, fabric: Fabric) {
  require fabric < recipe.rules.size and cell.is_all(fabric)

  spec is_square = cell is :square(_, _)
  claim keeps_to(recipe.rules[fabric], is_square, fabric)
    == Corner.all.all(quarter => recipe.divide(cell, quarter).is_all(fabric))
  claim if changes_shape(recipe.rules[fabric], is_square) {
    Corner.all.any(quarter => (recipe.divide(cell, quarter) is :square(_, _)) != is_square)
  }
}

proof fn two_zooms_tell(recipe: Recipe, cell: Cell, fabric: Fabric) {
  require cell.uses_fabrics_below(recipe.rules.size)
  claim (cell.is_all(fabric) and is_blank(recipe, cell)) == stays(recipe, cell, fabric)

  if stays(recipe, cell, fabric) {
    prove every first: Corner {
      every next: Corner {
        quarter = recipe.divide(cell, first)
        quarter.is_all(fabric) and recipe.divide(quarter, next).is_all(fabric)
      }
    } by {
      a_quarter_stays(recipe, cell, fabric, first)
      a_quarter_stays(recipe, recipe.divide(cell, first), fabric, next)
    }
  }

  if cell.is_all(fabric) and is_blank(recipe, cell) {
    one_zoom_shows_a_rule(recipe, cell, fabric)
    prove every first: Corner {
      keeps_to(recipe.rules[fabric], recipe.divide(cell, first) is :square(_, _), fabric)
    } by {
      one_zoom_shows_a_rule(recipe, recipe.divide(cell, first), fabric)
    }
  }
}

proof fn blank_at_the_spine_is_blank_everywhere(quilt: Quilt, fabric: Fabric) {
  claim quilt.is_all(fabric)
    == (quilt.spine[0].is_all(fabric) and is_blank(quilt.recipe, quilt.spine[0]))

  two_zooms_tell(quilt.recipe, quilt.spine[0], fabric)
  if stays(quilt.recipe, quilt.spine[0], fabric) {
    prove every level: Int {
      every x: Int {
        every y: Int { quilt.cell_at(level, x, y).is_all(fabric) }
      }
    } by {
      every_place_stays(quilt, fabric, level, x, y)
    }
  }

  if quilt.is_all(fabric) {
    prove quilt.cell_at(0, 0, 0) == quilt.spine[0]
    prove every first: Corner {
      every next: Corner {
        quarter = quilt.recipe.divide(quilt.spine[0], first)
        quarter.is_all(fabric) and quilt.recipe.divide(quarter, next).is_all(fabric)
      }
    } by {
      every_cell_divides(quilt, 0, 0, 0, first)
      every_cell_divides(quilt, 1, inner(0, 0, first.column), inner(0, 0, first.row), next)
    }
  }
}

proof fn every_place_stays(quilt: Quilt, fabric: Fabric, level: Int, x: Int, y: Int) {
  require stays(quilt.recipe, quilt.spine[0], fabric)
  decreases distance_to_spine(level, x) + distance_to_spine(level, y)
  claim stays(quilt.recipe, quilt.cell_at(level, x, y), fabric)

  if x == 0 and y == 0 {
    i = level.floor_div(2).floor_mod(quilt.spine.size)
    the_spine_stays(quilt, fabric, i)
    a_quarter_stays(quilt.recipe, quilt.spine[i], fabric, :top_left)
  } else {
    shift = (level - 1).floor_mod(2)
    (above_x, above_y) = ((x + shift).floor_div(2), (y + shift).floor_div(2))
    quarter = Corner.at((x + shift).floor_mod(2) == 1, (y + shift).floor_mod(2) == 1)
    every_place_stays(quilt, fabric, level - 1, above_x, above_y)

    // This place is a quarter of that one.
    a_quarter_stays(quilt.recipe, quilt.cell_at(level - 1, above_x, above_y), fabric, quarter)
  }
}

proof fn the_spine_stays(quilt: Quilt, fabric: Fabric, i: Int) {
  require stays(quilt.recipe, quilt.spine[0], fabric) and 0 <= i < quilt.spine.size
  decreases i
  claim stays(quilt.recipe, quilt.spine[i], fabric)

  if i > 0 {
    (recipe, above) = (quilt.recipe, quilt.spine[i - 1])
    the_spine_stays(quilt, fabric, i - 1)
    a_quarter_stays(recipe, above, fabric, :top_left)

    // The spine's cells are two levels apart.
    a_quarter_stays(recipe, recipe.divide(above, :top_left), fabric, :bottom_right)
  }
}

proof fn a_quarter_stays(recipe: Recipe, cell: Cell, fabric: Fabric, quarter: Corner) {
  require stays(recipe, cell, fabric)
  claim stays(recipe, recipe.divide(cell, quarter), fabric)
}
