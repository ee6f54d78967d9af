// Judges how good a recipe's quilt looks. The numbers here were tuned by eye.
import ./grid { Grid }
import ./patch { Cell, Corner, Fabric, Patch, Pose, Side }
import ./place { Area, Place }
import ./quilt { Quilt }
import ./recipe { Recipe }

const sample_size = 48

// What the critic sees in a sample of the quilt. The shares are in percent.
pub data Review {
  // The share of the fabric that's used least.
  scarcest_fabric: Int,
  // The share of cells that have two fabrics.
  triangles: Int,
  // The share of edges between cells that have one fabric on both sides, and so make larger shapes.
  joined_edges: Int,
  // The share of the quilt that keeps its fabric as it divides, which makes a zoom easy to follow.
  kept_in_zoom: Int,
  // How many more seams lean one way than the other, as a share of the cells. That makes streaks.
  slant: Int,
  // How many kinds of patch lack some fabric after four zooms, so that going into them is dull.
  dead_ends: Int,
  // How many different stars and pinwheels there are, and how many in all.
  kinds_of_star: Int,
  stars: Int,
}

// Higher is better.
pub fn score(recipe: Recipe) -> Int {
  seen = review(recipe)
  12 * min(seen.kinds_of_star, 8)
    + min(seen.stars, 50)
    - 12 * max(48 / recipe.cloths.size - seen.scarcest_fabric, 0)
    - 2 * (seen.triangles - 55).abs()
    - 3 * (seen.joined_edges - 68).abs()
    - 2 * seen.slant
    - 200 * seen.dead_ends
    - 2 * max(55 - seen.kept_in_zoom, 0)
}

pub fn review(recipe: Recipe) -> Review {
  area = Area { top_left: Place.new(0, 43, -85), width: sample_size, height: sample_size }
  sample = Quilt.from_a_square(recipe).cells(area)
  cells = sample.rows.flat_map(row => row)
  uses =
    List.filled_by(recipe.cloths.size, fabric => cells.sum(cell => wedges_of(cell, Fabric(fabric))))
  stars = stars_in(sample)
  Review {
    scarcest_fabric: 100 * (uses.min() else panic("a recipe has a fabric")) / (4 * cells.size),
    triangles: 100 * cells.count(cell => cell.has_seam()) / cells.size,
    joined_edges: joined_edges(sample),
    kept_in_zoom: 100 * cells.sum(cell => kept_eighths(recipe, cell)) / (8 * cells.size),
    slant: 100 * cells.sum(cell => lean(cell)).abs() / cells.size,
    dead_ends: dead_ends(recipe),
    kinds_of_star: Set.of(stars).size,
    stars: stars.size,
  }
}

fn wedges_of(cell: Cell, fabric: Fabric) -> Int {
  Side.all.count(side => cell.fabric_on(side) == fabric)
}

fn lean(cell: Cell) -> Int {
  if not cell.has_seam() { 0 } else if cell is :rising(_, _) { 1 } else { -1 }
}

fn dead_ends(recipe: Recipe) -> Int {
  var count = 0
  for fabric in 0..recipe.rules.size {
    patch = Patch { fabric: Fabric(fabric) }
    for start in [Cell.square(patch, 0), :rising(patch, patch)] {
      cells = Grid.unfolded(recipe, start, 4).rows.flat_map(row => row)
      fabrics = cells.map(cell => cell.fabric_on(:top)) + cells.map(cell => cell.fabric_on(:bottom))
      if Set.of(fabrics).size < recipe.rules.size { count += 1 }
    }
  }

  count
}

fn joined_edges(sample: Grid) -> Int {
  var joined = 0
  for y in 1..sample.height {
    for x in 1..sample.width {
      cell = sample.at(x, y)
      if cell.fabric_on(:left) == sample.at(x - 1, y).fabric_on(:right) { joined += 1 }
      if cell.fabric_on(:top) == sample.at(x, y - 1).fabric_on(:bottom) { joined += 1 }
    }
  }

  50 * joined / ((sample.width - 1) * (sample.height - 1))
}

// Each half of a wedge lies in one quarter of the cell, where it covers two smaller wedges.
fn kept_eighths(recipe: Recipe, cell: Cell) -> Int {
  var kept = 0
  for turns, quarter in Corner.all {
    smaller = recipe.divide(cell, quarter)
    for side in [Side.top, :right] {
      if smaller.fabric_on(side.turned(turns)) == cell.fabric_on(Side.top.turned(turns)) {
        kept += 1
      }
    }

    for side in [Side.left, :bottom] {
      if smaller.fabric_on(side.turned(turns)) == cell.fabric_on(Side.left.turned(turns)) {
        kept += 1
      }
    }
  }

  kept / 2
}

// Returns the fabrics of the top left quarter of each star or pinwheel. That's a block of four
// cells by four that has triangles, and looks the same after a quarter turn.
fn stars_in(sample: Grid) -> List<List<Fabric>> {
  var stars = List<List<Fabric>>()
  for y in 0..=sample.height - 4 {
    for x in 0..=sample.width - 4 {
      if not turns_onto_itself(sample, x, y) { continue }
      quarter = Corner.all.map(corner => sample.at(x + corner.column, y + corner.row))
      if quarter.any(cell => cell.has_seam()) {
        stars.push(quarter.flat_map(cell => Side.all.map(side => cell.fabric_on(side))))
      }
    }
  }

  stars
}

fn turns_onto_itself(sample: Grid, left: Size, top: Size) -> Bool {
  for y in 0..4 {
    for x in 0..4 {
      turned = sample.at(left + x, top + y).placed(Pose { turns: 1 })
      if not turned.looks_like(sample.at(left + 3 - y, top + x)) { return false }
    }
  }

  true
}
