// Steps in the proofs about copies.
part of copies

// A grid of the quilt's cells that holds a copy looks like the turned motif there.
proof fn a_copy_looks_alike(
  quilt: Quilt,
  frame: Area,
  other: Area,
  turns: Turns,
  motif: Grid,
  turned: Grid,
  field: Grid,
  column: Size,
  row: Size,
) {
  require is_copy(quilt, frame, other, turns)
  require has_cells_of(quilt, motif, frame) and turned.is_turn_of(motif, turns)
  require quilt.shows(
    field,
    frame.top_left.level,
    other.outline().left - column,
    other.outline().top - row,
  )
  require column + turned.width <= field.width and row + turned.height <= field.height

  claim looks_alike_at(turned, field, column, row)

  prove every y in 0..turned.height {
    every x in 0..turned.width {
      turned.rows[y][x].looks_like(field.rows[row + y][column + x])
    }
  } by {
    (from_x, from_y) = turned_position(x, y, turned.width, turned.height, (4 - turns) % 4)
    prove turned_position(from_x, from_y, frame.width, frame.height, turns) == (x, y)

    turned_cells_look_alike(motif.rows[from_y][from_x], field.rows[row + y][column + x], turns)
  }
}

spec fn has_cells_of(quilt: Quilt, grid: Grid, area: Area) -> Bool {
  grid.width == area.width
    and grid.height == area.height
    and quilt.shows(grid, area.top_left.level, area.top_left.x.value(), area.top_left.y.value())
}

proof fn turned_cells_look_alike(cell: Cell, other: Cell, turns: Turns) {
  require every side: Side { other.fabric_on(side.turned(turns)) == cell.fabric_on(side) }
  claim other.looks_like(cell.placed(Pose { turns }))
}

// The search measures every Rect from the frame's top left, so this is an area as it sees it.
spec fn outline_from(frame: Area, area: Area) -> Outline {
  (own, origin) = (area.outline(), frame.outline())
  Outline { ..own, left: own.left - origin.left, top: own.top - origin.top }
}

spec fn Rect.outline(self) -> Outline {
  Outline { left: @x, top: @y, width: @width, height: @height }
}

// Whether this is the cover that the exact search starts from.
spec fn Cover.is_just(self, frame: Area) -> Bool {
  identical(@area, frame) and @unit == 1 and @inside == Rect.of(frame) and @pass is :exact
}

// Whether what was found, if anything, has its true distance from a frame of this size.
spec fn is_measured(found: Candidate?, width: Int, height: Int) -> Bool {
  candidate = found else return true
  frame = Outline { left: 0, top: 0, width, height }
  candidate.distance == distance_between(frame, candidate.rect.outline())
}

// Whether what was found, if anything, is measured and overlaps nothing that's taken. It's also too
// near to meet an area that `Rect.from` left out for being too far off.
spec fn is_allowed(found: Candidate?, cover: Cover, taken: [Rect]) -> Bool {
  candidate = found else return true
  rect = candidate.rect
  is_measured(found, cover.inside.width, cover.inside.height)
    and is_free(rect.outline(), taken)
    and max(rect.x.abs(), rect.y.abs()) <= 1 << 62
}

spec fn is_free(outline: Outline, taken: [Rect]) -> Bool {
  every rect in taken { are_apart(rect.outline(), outline) }
}

spec fn is_within(found: Candidate?, distance: Int) -> Bool {
  found is some(candidate) and candidate.distance <= distance
}

spec fn is_no_further(found: Candidate?, before: Candidate?) -> Bool {
  rival = before else return true
  is_within(found, rival.distance)
}

// Whether `other` is a copy with these turns that the exact search mustn't miss.
spec fn is_wanted(quilt: Quilt, cover: Cover, taken: [Rect], other: Area, turns: Turns) -> Bool {
  frame = cover.area
  cover.is_just(frame)
    and is_in_reach(frame.outline(), other.outline())
    and is_copy(quilt, frame, other, turns)
    and is_free(outline_from(frame, other), taken)
}

// Whether what was found is as near as every wanted copy with fewer turns than this.
spec fn beats_copies_before(
  found: Candidate?,
  quilt: Quilt,
  cover: Cover,
  taken: [Rect],
  turns: Int,
) -> Bool {
  every other: Area {
    every own_turns: Turns {
      if own_turns < turns and is_wanted(quilt, cover, taken, other, own_turns) {
        is_within(found, distance_between(cover.area.outline(), other.outline()))
      }
    }
  }
}

// A sweep knows only of grids, and nothing of the quilt. The rest of this file says what it finds
// in those terms, and then that every wanted copy is one of those.

spec fn Field.is_around_its_cover(self, quilt: Quilt) -> Bool {
  area = @cover.area
  side = 2 * @margin + max(area.width, area.height)
  @margin == @cover.pass.margin(area)
    and @cells.width == side
    and @cells.height == side
    and quilt.shows(
      @cells,
      area.top_left.level,
      area.outline().left - @margin,
      area.outline().top - @margin,
    )
}

spec fn Motif.is_for(self, cover: Cover) -> Bool {
  if cover.is_just(cover.area) {
    @pass is :exact
      and @rect.outline() == Outline { left: 0, top: 0, width: @cells.width, height: @cells.height }
  } else {
    true
  }
}

spec fn looks_alike_at(cells: Grid, field: Grid, column: Int, row: Int) -> Bool {
  0 <= column <= field.width - cells.width
    and 0 <= row <= field.height - cells.height
    and every y in 0..cells.height {
      every x in 0..cells.width { cells.rows[y][x].looks_like(field.rows[row + y][column + x]) }
    }
}

// Whether the exact search's field has a motif at `spot`, in reach and free.
spec fn Field.offers(self, motif: Grid, taken: [Rect], spot: Outline) -> Bool {
  @cover.is_just(@cover.area)
    and (spot.width, spot.height) == (motif.width, motif.height)
    and max(spot.left.abs(), spot.top.abs()) <= @margin
    and is_in_reach(@cover.inside.outline(), spot)
    and is_free(spot, taken)
    and looks_alike_at(motif, @cells, @margin + spot.left, @margin + spot.top)
}

// Whether what was found is as near as all that the field offers before this row and column.
spec fn Field.is_swept_before(
  self,
  found: Candidate?,
  motif: Grid,
  taken: [Rect],
  south: Int,
  east: Int,
) -> Bool {
  every spot: Outline {
    is_before = spot.top < south or (spot.top == south and spot.left < east)
    if is_before and @offers(motif, taken, spot) {
      is_within(found, distance_between(@cover.inside.outline(), spot))
    }
  }
}

proof fn a_sweep_meets_every_copy(
  quilt: Quilt,
  field: Field,
  motif: Grid,
  turned: Grid,
  turns: Turns,
  taken: [Rect],
) {
  spec frame = field.cover.area

  require field.is_around_its_cover(quilt)
  require has_cells_of(quilt, motif, frame) and turned.is_turn_of(motif, turns)

  claim every other: Area {
    if is_wanted(quilt, field.cover, taken, other, turns) {
      field.offers(turned, taken, outline_from(frame, other))
    }
  } by {
    spot = outline_from(frame, other)
    (column, row) = (field.margin + spot.left, field.margin + spot.top)
    a_copy_looks_alike(quilt, frame, other, turns, motif, turned, field.cells, column, row)
  }
}
