// The quilt is a grid of cells. Each cell holds one square patch, or two half-square triangles.

// A fabric's position in its recipe.
pub type Fabric = u8

// A number of quarter turns, clockwise.
pub type Turns = Int where 0 <= it < 4

// A corner of a cell, or the quarter of the cell that's at that corner. The order is clockwise.
pub table Corner | column: Size | row: Size {
  top_left       | 0            | 0
  top_right      | 1            | 0
  bottom_right   | 1            | 1
  bottom_left    | 0            | 1
}

// A side of a cell, or the wedge between that side and the cell's center. The order is clockwise.
// No seam crosses a wedge, so the fabrics of the four wedges say exactly how a cell looks.
pub type Side = top | right | bottom | left

pub table Corner.at(is_right: Bool, is_bottom: Bool) -> Corner {
  false | false => :top_left
  true  | false => :top_right
  true  | true  => :bottom_right
  false | true  => :bottom_left
}

pub fn Corner.turned(self, turns: Turns) -> Corner { Corner.all[(Int(self) + turns) % 4] }

pub fn Side.turned(self, turns: Turns) -> Side { Side.all[(Int(self) + turns) % 4] }

// A way to lay a patch down: it's mirrored first, if at all, and then turned. The mirror runs from
// the top left corner to the bottom right, so it leaves a triangle at the top left where it is.
pub data Pose { turns: Turns = 0, is_mirrored: Bool = false }

// Returns where this pose takes a corner.
pub fn Pose.apply(self, corner: Corner) -> Corner {
  mirrored = if @is_mirrored { Corner.all[(4 - Int(corner)) % 4] } else { corner }
  mirrored.turned(@turns)
}

// Returns the corner that this pose takes to `corner`.
pub fn Pose.undo(self, corner: Corner) -> Corner {
  claim @apply(result) == corner

  steps = if @is_mirrored { @turns - Int(corner) } else { Int(corner) - @turns }
  Corner.all[steps.floor_mod(4)]
}

// A patch is plain cloth, so mirroring or turning it only shows in how it divides.
pub data Patch { fabric: Fabric, is_mirrored: Bool = false }

pub fn Patch.mirrored_if(self, is_mirrored: Bool) -> Patch {
  Patch { fabric: @fabric, is_mirrored: @is_mirrored != is_mirrored }
}

// A triangle is named after the corner that holds its right angle, which also says how it's turned.
pub type Cell =
  | square(Patch, Turns)
  | rising(top_left: Patch, bottom_right: Patch)
  | falling(top_right: Patch, bottom_left: Patch)

// Returns the cell that has the triangle `near` at this corner, and `far` opposite.
pub fn Cell.split(corner: Corner, near: Patch, far: Patch) -> Cell {
  match corner {
    :top_left => :rising(near, far)
    :top_right => :falling(near, far)
    :bottom_right => :rising(far, near)
    :bottom_left => :falling(far, near)
  }
}

// Returns this cell as it lies after being picked up and laid down in a pose.
pub fn Cell.placed(self, pose: Pose) -> Cell {
  flip = pose.is_mirrored
  match self {
    :square(patch, turns) => :square(patch.mirrored_if(flip), Int(pose.apply(Corner.all[turns])))
    :rising(near, far) =>
      Cell.split(pose.apply(:top_left), near.mirrored_if(flip), far.mirrored_if(flip))
    :falling(near, far) =>
      Cell.split(pose.apply(:top_right), near.mirrored_if(flip), far.mirrored_if(flip))
  }
}

pub fn Cell.fabric_on(self, side: Side) -> Fabric {
  match self {
    :square(patch, _) => patch.fabric
    :rising(upper, lower) => if side is :top | :left { upper.fabric } else { lower.fabric }
    :falling(upper, lower) => if side is :top | :right { upper.fabric } else { lower.fabric }
  }
}

pub fn Cell.has_seam(self) -> Bool { @fabric_on(:top) != @fabric_on(:bottom) }

pub fn Cell.is_all(self, fabric: Fabric) -> Bool {
  claim result == every side: Side { @fabric_on(side) == fabric }

  @fabric_on(:top) == fabric and @fabric_on(:bottom) == fabric
}

// Whether two cells would be sewn alike, however they divide.
pub fn Cell.looks_like(self, other: Cell) -> Bool {
  claim result == every side: Side { @fabric_on(side) == other.fabric_on(side) }

  @fabric_on(:top) == other.fabric_on(:top)
    and @fabric_on(:right) == other.fabric_on(:right)
    and @fabric_on(:bottom) == other.fabric_on(:bottom)
    and @fabric_on(:left) == other.fabric_on(:left)
}

pub fn Cell.uses_fabrics_below(self, count: Size) -> Bool {
  @fabric_on(:top) < count and @fabric_on(:bottom) < count
}

// The one pose that does what this one and then `next` do.
pub spec fn Pose.then(self, next: Pose) -> Pose {
  Pose { turns: Int(next.apply(Corner.all[@turns])), is_mirrored: @is_mirrored != next.is_mirrored }
}

pub proof fn poses_compose(cell: Cell, first: Pose, next: Pose) {
  claim cell.placed(first).placed(next) == cell.placed(first.then(next))
}

// Turning a cell carries each of its fabrics around with it.
pub proof fn turning_carries_fabrics(cell: Cell, turns: Turns, side: Side) {
  claim cell.placed(Pose { turns }).fabric_on(side.turned(turns)) == cell.fabric_on(side)
}

// The other modules' claims are written with the helpers above, so a slip in one would change the
// code and its claim alike. The lemmas below hold those helpers to plain geometry.

// Whether a corner is at one end of a side.
pub spec fn Corner.touches(self, side: Side) -> Bool {
  match side {
    :top => @row == 0
    :right => @column == 1
    :bottom => @row == 1
    :left => @column == 0
  }
}

pub proof fn corners_are_where_they_are_named(is_right: Bool, is_bottom: Bool) {
  claim Corner.top_left.touches(:top) and Corner.top_left.touches(:left)
  claim Corner.top_right.touches(:top) and Corner.top_right.touches(:right)
  claim Corner.bottom_right.touches(:bottom) and Corner.bottom_right.touches(:right)
  claim Corner.bottom_left.touches(:bottom) and Corner.bottom_left.touches(:left)
  claim Corner.at(is_right, is_bottom).touches(if is_right { :right } else { :left })
  claim Corner.at(is_right, is_bottom).touches(if is_bottom { :bottom } else { :top })
}

// A square has one fabric all round, and a triangle has the two sides that meet at its right angle.
pub proof fn patches_lie_on_their_sides(
  near: Patch,
  far: Patch,
  turns: Turns,
  corner: Corner,
  side: Side,
) {
  claim Cell.square(near, turns).fabric_on(side) == near.fabric
  claim Cell.split(corner, near, far).fabric_on(side)
    == if corner.touches(side) { near.fabric } else { far.fabric }
}

// Where a pose takes the corner at a column and row. The mirror swaps columns with rows, and each
// clockwise turn makes the left column, read upward, into the top row.
pub spec fn posed_position(column: Int, row: Int, pose: Pose) -> (Int, Int) {
  (x, y) = if pose.is_mirrored { (row, column) } else { (column, row) }
  match pose.turns {
    0 => (x, y)
    1 => (1 - y, x)
    2 => (1 - x, 1 - y)
    else => (y, 1 - x)
  }
}

// A pose mirrors across the line from the top left to the bottom right, and then turns clockwise.
// A side turns with the corners at its ends.
pub proof fn poses_mirror_and_turn_clockwise(pose: Pose, corner: Corner, side: Side) {
  claim (pose.apply(corner).column, pose.apply(corner).row)
    == posed_position(corner.column, corner.row, pose)
  claim corner.turned(pose.turns) == Pose { turns: pose.turns }.apply(corner)
  claim corner.turned(pose.turns).touches(side.turned(pose.turns)) == corner.touches(side)
}

// A patch goes where its pose takes it, keeps its fabric, and is flipped just if the pose mirrors.
pub proof fn patches_follow_their_pose(near: Patch, far: Patch, corner: Corner, pose: Pose) {
  spec laid = near.mirrored_if(pose.is_mirrored)
  claim laid.fabric == near.fabric and (laid == near) == not pose.is_mirrored
  claim Cell.square(near, 0).placed(pose) == :square(laid, pose.turns)
  claim Cell.split(corner, near, far).placed(pose)
    == Cell.split(pose.apply(corner), laid, far.mirrored_if(pose.is_mirrored))
}
