// Steps in the proofs about copies.
part of copies

// A grid of the quilt's cells that holds a copy looks like the turned motif there.
proof fn a_copy_looks_alike(
  quilt: Quilt,
  frame: Area,
  other: Area,
  turns: Turns,
  motif: Grid,
  turned: Grid,
  field: Grid,
  column: Size,
  row: Size,
) {
  require is_copy(quilt, frame, other, turns)
  require has_cells_of(quilt, motif, frame) and turned.is_turn_of(motif, turns)
  require quilt.shows(
    field,
    frame.top_left.level,
    other.outline().left - column,
    other.outline().top - row,
  )
  require column + turned.width <= field.width and row + turned.height <= field.height

  claim looks_alike_at(turned, field, column, row)

  prove every y in 0..turned.height {
    every x in 0..turned.width {
      turned.rows[y][x].looks_like(field.rows[row + y][column + x])
    }
  } by {
    (from_x, from_y) = turned_position(x, y, turned.width, turned.height, (4 - turns) % 4)
    prove turned_position(from_x, from_y, frame.width, frame.height, turns) == (x, y)
    prove 0 <= from_x < frame.width and 0 <= from_y < frame.height
    prove field.rows[row + y][column + x] == cell_in(quilt, other, x, y)

    turned_cells_look_alike(motif.rows[from_y][from_x], field.rows[row + y][column + x], turns)
  }
}

spec fn has_cells_of(quilt: Quilt, grid: Grid, area: Area) -> Bool {
  grid.width == area.width
    and grid.height == area.height
    and quilt.shows(grid, area.top_left.level, area.top_left.x.value(), area.top_left.y.value())
}

proof fn turned_cells_look_alike(cell: Cell, other: Cell, turns: Turns) {
  require every side: Side { other.fabric_on(side.turned(turns)) == cell.fabric_on(side) }
  claim other.looks_like(cell.placed(Pose { turns }))
}

// The search measures every Rect from the frame's top left, so this is an area as it sees it.
spec fn outline_from(frame: Area, area: Area) -> Outline {
  (own, origin) = (area.outline(), frame.outline())
  Outline { ..own, left: own.left - origin.left, top: own.top - origin.top }
}

spec fn Rect.outline(self) -> Outline {
  Outline { left: @x, top: @y, width: @width, height: @height }
}

// Whether what was found, if anything, overlaps nothing that's taken. It's also too near to meet an
// area that's too far off to be measured.
spec fn is_free(found: (Rect, Turns)?, taken: [Rect]) -> Bool {
  (rect, _) = found else return true
  max(rect.x.abs(), rect.y.abs()) <= 1 << 62
    and every other in taken { are_apart(other.outline(), rect.outline()) }
}

spec fn Cover.is_just(self, frame: Area) -> Bool {
  identical(@area, frame) and @unit == 1 and @inside == Rect.of(frame) and @pass is :exact
}

spec fn distance_of(found: (Rect, Turns)?, width: Int, height: Int) -> Int {
  (rect, _) = found else return Int.max_value()
  distance_between(Outline { left: 0, top: 0, width, height }, rect.outline())
}

spec fn is_as_near(found: (Rect, Turns)?, frame: Area, other: Area) -> Bool {
  found is not none
    and distance_of(found, frame.width, frame.height)
      <= distance_between(frame.outline(), other.outline())
}

// Whether what was found on the frame's own level is as near as every free copy in reach that comes
// before this turn, row and column.
spec fn is_nearest_before(
  found: (Rect, Turns)?,
  quilt: Quilt,
  cover: Cover,
  taken: [Rect],
  turns: Int,
  y: Int,
  x: Int,
) -> Bool {
  frame = cover.area
  every other: Area {
    every own_turns: Turns {
      (east, south) = (outline_from(frame, other).left, outline_from(frame, other).top)
      is_before =
        own_turns < turns or (own_turns == turns and (south < y or (south == y and east < x)))
      if is_before and is_wanted(quilt, cover, taken, other, own_turns) {
        is_as_near(found, frame, other)
      }
    }
  }
}

spec fn is_wanted(quilt: Quilt, cover: Cover, taken: [Rect], other: Area, turns: Turns) -> Bool {
  cover.is_just(cover.area)
    and is_in_reach(cover.area.outline(), other.outline())
    and is_copy(quilt, cover.area, other, turns)
    and every rect in taken { are_apart(rect.outline(), outline_from(cover.area, other)) }
}

spec fn looks_alike_at(cells: Grid, field: Grid, column: Size, row: Size) -> Bool {
  column + cells.width <= field.width
    and row + cells.height <= field.height
    and every y in 0..cells.height {
      every x in 0..cells.width { cells.rows[y][x].looks_like(field.rows[row + y][column + x]) }
    }
}

proof fn a_rect_is_as_far_as_its_area(frame: Area, rect: Rect, turns: Turns) {
  spec distance = distance_of((rect, turns), frame.width, frame.height)
  claim every other: Area {
    if outline_from(frame, other) == rect.outline()
        and is_in_reach(frame.outline(), other.outline()) {
      distance == distance_between(frame.outline(), other.outline()) and distance < Int.max_value()
    }
  } by {
    (east, south) = (2 * rect.x + rect.width - frame.width, 2 * rect.y + rect.height - frame.height)
    prove if -513 <= east <= 513 { east * east <= 513 * 513 }
    prove if -513 <= south <= 513 { south * south <= 513 * 513 }
  }
}
