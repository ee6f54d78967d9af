// Steps in the proofs about copies.
part of copies

proof fn a_copy_looks_alike(
  quilt: Quilt,
  frame: Area,
  other: Area,
  turns: Turns,
  motif: Grid,
  turned: Grid,
  found: Grid,
) {
  require is_copy(quilt, frame, other, turns)
  require has_cells_of(quilt, motif, frame) and has_cells_of(quilt, found, other)
  require turned.width == found.width and turned.height == found.height
  require every x in 0..motif.width {
    every y in 0..motif.height {
      (to_x, to_y) = turned_position(x, y, motif.width, motif.height, turns)
      turned.rows[to_y][to_x] == motif.rows[y][x].placed(Pose { turns })
    }
  }

  claim every y in 0..found.height {
    every x in 0..found.width { found.rows[y][x].looks_like(turned.rows[y][x]) }
  } by {
    (from_x, from_y) = turned_position(x, y, found.width, found.height, (4 - turns) % 4)
    prove turned_position(from_x, from_y, frame.width, frame.height, turns) == (x, y)
    prove 0 <= from_x < frame.width and 0 <= from_y < frame.height
    prove found.rows[y][x] == cell_in(quilt, other, x, y)

    turned_cells_look_alike(motif.rows[from_y][from_x], found.rows[y][x], turns)
  }
}

spec fn has_cells_of(quilt: Quilt, grid: Grid, area: Area) -> Bool {
  grid.width == area.width
    and grid.height == area.height
    and quilt.shows(grid, area.top_left.level, area.top_left.x.value(), area.top_left.y.value())
}

proof fn turned_cells_look_alike(cell: Cell, other: Cell, turns: Turns) {
  require every side: Side { other.fabric_on(side.turned(turns)) == cell.fabric_on(side) }
  claim other.looks_like(cell.placed(Pose { turns }))
}

// Whether what was found, if anything, overlaps nothing that's taken. It's also too near to meet an
// area that's too far off to be measured.
spec fn is_free(found: (Rect, Turns)?, taken: [Rect]) -> Bool {
  (rect, _) = found else return true
  max(rect.x.abs(), rect.y.abs()) <= 1 << 62 and every other in taken {
    rect.is_apart_from(other.x, other.y, other.width, other.height)
  }
}

spec fn Rect.is_apart_from(self, x: Int, y: Int, width: Int, height: Int) -> Bool {
  @x >= x + width or x >= @x + @width or @y >= y + height or y >= @y + @height
}

// This rectangle is measured from the frame's top left.
spec fn Rect.is_clear_of(self, frame: Area, area: Area) -> Bool {
  east = area.top_left.x.value() - frame.top_left.x.value()
  south = area.top_left.y.value() - frame.top_left.y.value()
  @is_apart_from(east, south, area.width, area.height)
}
