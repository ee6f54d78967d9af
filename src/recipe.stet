// A recipe says how a square and a triangle of each fabric divide into patches of half the size.
import colors
import ./patch { Cell, Corner, Fabric, Patch, Pose, poses_compose }

// How a triangle at the top left divides. It fills the top left quarter of its cell, and its two
// tips reach halfway across the quarters on the diagonal.
pub data TriangleRule { corner: Cell, top_right: Patch, bottom_left: Patch }

// How the patches of one fabric divide when they're neither turned nor mirrored. `square` has a
// cell for each corner, clockwise from the top left.
pub data Rule { square: [Cell; 4], triangle: TriangleRule }

fn Rule.uses_fabrics_below(self, count: Size) -> Bool {
  @square.all(cell => cell.uses_fabrics_below(count))
    and @triangle.corner.uses_fabrics_below(count)
    and @triangle.top_right.fabric < count
    and @triangle.bottom_left.fabric < count
}

// What a fabric is called and looks like. Recipes and charts refer to it by its letter.
pub data Cloth { letter: Char, name: Text, color: colors.Color }

// Returns the color as #rrggbb.
pub fn Cloth.hex(self) -> Text { "#{(@color.rgba >> 8).hex(6)}" }

pub data Recipe { name: Text, cloths: List<Cloth>, rules: List<Rule> }
  where 1 <= cloths.size <= 26
    and rules.size == cloths.size
    and rules.all(rule => rule.uses_fabrics_below(rules.size))

pub fn Recipe.cloth(self, fabric: Fabric) -> read Cloth { @cloths[fabric] }

// Returns the smaller cell that fills one quarter of a cell.
pub fn Recipe.divide(self, cell: Cell, quarter: Corner) -> Cell {
  require cell.uses_fabrics_below(@rules.size)

  claim never panics
  claim result.uses_fabrics_below(@rules.size)

  match cell {
    :square(patch, turns) => {
      pose = Pose { turns, is_mirrored: patch.is_mirrored }
      @rules[patch.fabric].square[Int(pose.undo(quarter))].placed(pose)
    }
    :rising(near, far) => @divide_triangles(:top_left, near, far, quarter)
    :falling(near, far) => @divide_triangles(:top_right, near, far, quarter)
  }
}

fn Recipe.divide_triangles(self, corner: Corner, near: Patch, far: Patch, quarter: Corner) -> Cell {
  opposite = corner.turned(2)
  if quarter == corner { return @right_angle(near, corner) }
  if quarter == opposite { return @right_angle(far, opposite) }
  Cell.split(corner, @tip(near, corner, quarter), @tip(far, opposite, quarter))
}

fn triangle_pose(triangle: Patch, corner: Corner) -> Pose {
  Pose { turns: Int(corner), is_mirrored: triangle.is_mirrored }
}

fn Recipe.right_angle(self, triangle: Patch, corner: Corner) -> Cell {
  @rules[triangle.fabric].triangle.corner.placed(triangle_pose(triangle, corner))
}

fn Recipe.tip(self, triangle: Patch, corner: Corner, quarter: Corner) -> Patch {
  rule = @rules[triangle.fabric].triangle
  is_first = triangle_pose(triangle, corner).undo(quarter) == :top_right
  (if is_first { rule.top_right } else { rule.bottom_left }).mirrored_if(triangle.is_mirrored)
}

// A cell that's turned or mirrored divides into the same patches, turned or mirrored with it.
pub proof fn poses_carry_through(recipe: Recipe, cell: Cell, pose: Pose, quarter: Corner) {
  require cell.uses_fabrics_below(recipe.rules.size)

  claim recipe.divide(cell.placed(pose), pose.apply(quarter))
    == recipe.divide(cell, quarter).placed(pose)

  match cell {
    :square(patch, turns) => {
      own = Pose { turns, is_mirrored: patch.is_mirrored }
      prove own.then(pose).undo(pose.apply(quarter)) == own.undo(quarter)
      poses_compose(recipe.rules[patch.fabric].square[Int(own.undo(quarter))], own, pose)
    }
    :rising(near, far) => poses_carry_through_triangles(recipe, :top_left, near, far, pose, quarter)
    :falling(near, far) =>
      poses_carry_through_triangles(recipe, :top_right, near, far, pose, quarter)
  }
}

proof fn poses_carry_through_triangles(
  recipe: Recipe,
  corner: Corner,
  near: Patch,
  far: Patch,
  pose: Pose,
  quarter: Corner,
) {
  require near.fabric < recipe.rules.size and far.fabric < recipe.rules.size
  claim recipe.divide(Cell.split(corner, near, far).placed(pose), pose.apply(quarter))
    == recipe.divide(Cell.split(corner, near, far), quarter).placed(pose)

  poses_compose(recipe.rules[near.fabric].triangle.corner, triangle_pose(near, corner), pose)
  poses_compose(
    recipe.rules[far.fabric].triangle.corner,
    triangle_pose(far, corner.turned(2)),
    pose,
  )
}

// A cell that lies as the recipe draws it divides just as the recipe says.
pub proof fn upright_patches_follow_the_rules(recipe: Recipe, fabric: Fabric, other: Patch) {
  require fabric < recipe.rules.size and other.fabric < recipe.rules.size

  spec rule = recipe.rules[fabric]
  spec upright = Patch { fabric }
  claim every quarter: Corner {
    recipe.divide(:square(upright, 0), quarter) == rule.square[Int(quarter)]
  }

  claim recipe.divide(:rising(upright, other), :top_left) == rule.triangle.corner
  claim recipe.divide(:rising(upright, other), :top_right) is :rising(tip, _)
    and tip == rule.triangle.top_right
  claim recipe.divide(:rising(upright, other), :bottom_left) is :rising(tip, _)
    and tip == rule.triangle.bottom_left
}
