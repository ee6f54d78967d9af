// Counts the plain squares and the units that some sections are sewn from. A unit is a square with
// triangles of two fabrics, whichever way it faces.
import ./patch { Cell, Fabric }
import ./pattern
import ./recipe { Recipe }
import ./sections { Section }

// How many fabrics a recipe has.
pub type FabricCount = Size where it <= 26

// The units of two fabrics. `first` is the earlier in the recipe.
pub data Pair { first: Fabric, second: Fabric, units: Size }

pub fn Pair.has(self, fabric: Fabric) -> Bool { @first == fabric or @second == fabric }

pub fn Pair.names(self, recipe: Recipe) -> Text {
  "{recipe.cloth(@first).name} and {recipe.cloth(@second).name}"
}

// A batch takes one square of each fabric, and makes two units.
pub fn Pair.batches(self) -> Size {
  // The batches make every unit, and none could be left out.
  claim 2 * (result - 1) < @units <= 2 * result

  @units.ceil_div(2)
}

pub fn Pair.spare(self) -> Size {
  claim @units + result == 2 * @batches()

  @units % 2
}

pub spec fn squares_needed(sections: [Section], fabric: Fabric) -> Int {
  sections.sum(section => pattern.squares_needed(section.grid.rows, fabric))
}

pub spec fn units_needed(sections: [Section], first: Fabric, second: Fabric) -> Int {
  sections.sum(section => pattern.units_needed(section.grid.rows, first, second))
}

// Whether each pair of fabrics that the sections need is listed once, with its number of units, and
// no other is.
pub spec fn lists_the_units(pairs: [Pair], sections: [Section], fabrics: FabricCount) -> Bool {
  every pair in pairs {
    pair.first < pair.second < fabrics
      and pair.units == units_needed(sections, pair.first, pair.second)
  }
    and every first: Fabric {
      every second: Fabric {
        is_needed = first < second < fabrics and units_needed(sections, first, second) > 0
        pairs.count(pair => pair.first == first and pair.second == second) == Int(is_needed)
      }
    }
}

pub fn plain_squares(sections: [Section], fabric: Fabric) -> Size {
  claim result == squares_needed(sections, fabric)

  sections.sum(section => section.grid.rows.sum(row => row.count(cell => cell.is_all(fabric))))
}

// Returns the pairs in the recipe's order.
pub fn pairs(sections: [Section], fabrics: FabricCount) -> List<Pair> {
  claim lists_the_units(result, sections, fabrics)

  var found = List<Pair>()
  for first in 0..Fabric(fabrics) {
    for second in first + 1..Fabric(fabrics) {
      invariant is_listed_up_to(found, sections, fabrics, first, second)

      count = units(sections, first, second)
      if count > 0 { found.push(Pair { first, second, units: count }) }
    }
  }

  found
}

spec fn is_listed_up_to(
  pairs: [Pair],
  sections: [Section],
  fabrics: FabricCount,
  next_first: Int,
  next_second: Int,
) -> Bool {
  every pair in pairs {
    pair.first < pair.second < fabrics
      and pair.units == units_needed(sections, pair.first, pair.second)
  }
    and every first: Fabric {
      every second: Fabric {
        is_done = first < next_first or (first == next_first and second < next_second)
        is_needed = first < second < fabrics and units_needed(sections, first, second) > 0
        pairs.count(pair => pair.first == first and pair.second == second)
          == Int(is_done and is_needed)
      }
    }
}

fn units(sections: [Section], first: Fabric, second: Fabric) -> Size {
  require first != second

  claim result == units_needed(sections, first, second)

  sections.sum(section => {
    section.grid.rows.sum(row => row.count(cell => is_unit_of(cell, first, second)))
  })
}

fn is_unit_of(cell: Cell, first: Fabric, second: Fabric) -> Bool {
  (upper, lower) = (cell.fabric_on(:top), cell.fabric_on(:bottom))
  (upper == first and lower == second) or (upper == second and lower == first)
}
