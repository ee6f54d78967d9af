// Finds another copy of a framed motif.
//
// The exact search looks at every position within `reach`. A large motif may not come again so
// soon, so the looser search then looks for the cells that the motif was divided from, one level up
// at a time. Equal cells divide equally, and each level sees twice as far for the same work.
part proofs/copies

import ./grid { Grid, turned_position }
import ./patch { Cell, Pose, Side, Turns, turning_carries_fabrics }
import ./place { Area, Outline, Span, are_apart, is_same_place }
import ./quilt { Quilt }

// How many cells to look in each direction, on each level.
pub const reach = 256

// The motif lies in `area` after `turns`. Its center is this far from the frame's.
pub data Sighting { area: Area, turns: Turns, east: Int, south: Int }

// Whether `other` has what `frame` does, patch for patch, after the frame is turned clockwise.
pub spec fn is_copy(quilt: Quilt, frame: Area, other: Area, turns: Turns) -> Bool {
  (width, height) = (frame.width, frame.height)
  other.top_left.level == frame.top_left.level
    and (other.width, other.height)
      == (if turns % 2 == 0 { (width, height) } else { (height, width) })
    and every x in 0..width {
      every y in 0..height {
        (to_x, to_y) = turned_position(x, y, width, height, turns)

        every side: Side {
          cell_in(quilt, other, to_x, to_y).fabric_on(side.turned(turns))
            == cell_in(quilt, frame, x, y).fabric_on(side)
        }
      }
    }
}

spec fn cell_in(quilt: Quilt, area: Area, x: Int, y: Int) -> Cell {
  quilt.cell_at(area.top_left.level, area.top_left.x.value() + x, area.top_left.y.value() + y)
}

// Whether `other` is a copy of `frame`, turned in any way, that doesn't overlap it.
pub spec fn is_another_copy(quilt: Quilt, frame: Area, other: Area) -> Bool {
  are_apart(frame.outline(), other.outline())
    and any turns in 0..4 { is_copy(quilt, frame, other, turns) }
}

// Whether two rectangles' addresses are within 256 squares of each other, in each direction.
spec fn is_in_reach(a: Outline, b: Outline) -> Bool {
  -256 <= (b.left + b.width / 2) - (a.left + a.width / 2) <= 256
    and -256 <= (b.top + b.height / 2) - (a.top + a.height / 2) <= 256
}

// The square of the distance between two rectangles' exact centers, in half squares.
pub spec fn distance_between(a: Outline, b: Outline) -> Int {
  east = (2 * b.left + b.width) - (2 * a.left + a.width)
  south = (2 * b.top + b.height) - (2 * a.top + a.height)
  east * east + south * south
}

// Whether `other` is a copy of `frame` within 256 squares, that overlaps neither it nor any of
// `seen`.
pub spec fn is_new_copy_in_reach(quilt: Quilt, frame: Area, seen: [Area], other: Area) -> Bool {
  is_in_reach(frame.outline(), other.outline())
    and is_another_copy(quilt, frame, other)
    and every earlier in seen { are_apart(earlier.outline(), other.outline()) }
}

// A copy is still one when its address is worked out afresh.
pub proof fn same_area_same_copy(quilt: Quilt, frame: Area, found: Sighting, shown: Area) {
  require is_copy(quilt, frame, found.area, found.turns)
    and are_apart(frame.outline(), found.area.outline())
  require is_same_place(shown.top_left, found.area.top_left)
  require shown.width == found.area.width and shown.height == found.area.height

  claim is_another_copy(quilt, frame, shown)

  prove is_copy(quilt, frame, shown, found.turns)
}

// Returns a nearby copy that overlaps neither the frame nor any of `seen`, which are on its level.
pub fn find(quilt: Quilt, frame: Area, seen: [Area]) -> Sighting? {
  claim if result is some(found) {
    is_copy(quilt, frame, found.area, found.turns)
      and are_apart(frame.outline(), found.area.outline())
  }

  claim if result is some(found) {
    every earlier in seen { are_apart(earlier.outline(), found.area.outline()) }
  }

  // The distances that the user is told lead from their address to the copy's.
  claim if result is some(found) {
    is_same_place(frame.center().moved(found.east, found.south), found.area.center())
  }

  // No copy in reach is missed, or passed over for one that's further.
  claim every other: Area {
    if is_new_copy_in_reach(quilt, frame, seen, other) {
      result is some(found)
        and distance_between(frame.outline(), found.area.outline())
          <= distance_between(frame.outline(), other.outline())
    }
  }

  candidate = try search(quilt, frame, seen)
  found = candidate.sighted_from(frame)
  if candidate.rect.overlaps(Rect.of(frame)) or not matches(quilt, frame, found.area, found.turns) {
    panic("the search returned something that isn't another copy")
  }

  prove distance_between(frame.outline(), found.area.outline()) == candidate.distance
  found
}

fn matches(quilt: Quilt, frame: Area, other: Area, turns: Turns) -> Bool {
  require other.top_left.level == frame.top_left.level

  claim result == is_copy(quilt, frame, other, turns)

  (motif, found) = (quilt.cells(frame), quilt.cells(other))
  turned = motif.turned(turns)
  if not found.looks_like(turned) {
    prove not is_copy(quilt, frame, other, turns) by {
      if is_copy(quilt, frame, other, turns) {
        a_copy_looks_alike(quilt, frame, other, turns, motif, turned, found, 0, 0)
      }
    }

    return false
  }

  prove every x in 0..frame.width {
    every y in 0..frame.height {
      (to_x, to_y) = turned_position(x, y, frame.width, frame.height, turns)
      every side: Side {
        cell_in(quilt, other, to_x, to_y).fabric_on(side.turned(turns))
          == cell_in(quilt, frame, x, y).fabric_on(side)
      }
    }
  } by {
    (to_x, to_y) = turned_position(x, y, frame.width, frame.height, turns)
    prove every side: Side {
      turned.rows[to_y][to_x].fabric_on(side.turned(turns)) == motif.rows[y][x].fabric_on(side)
    } by {
      // This ties the cells that the code turned to the sides that the claim speaks of.
      turning_carries_fabrics(motif.rows[y][x], turns, side)
    }
  }

  true
}

// A rectangle that's near enough to measure in Ints, usually from the frame's top left.
type Rect { x: Int, y: Int, width: Span, height: Span }

fn Rect.of(area: Area) -> Rect { Rect { x: 0, y: 0, width: area.width, height: area.height } }

// Returns where an area lies from the frame, or none if it's too far off for any search to meet.
fn Rect.from(frame: Area, area: Area) -> Rect? {
  spec seen = outline_from(frame, area)
  claim if result is some(rect) {
    rect.outline() == seen
  } else {
    max(seen.left.abs(), seen.top.abs()) > Int.max_value()
  }

  x = try area.top_left.x.sub(frame.top_left.x).to_int()
  y = try area.top_left.y.sub(frame.top_left.y).to_int()
  Rect { ..Rect.of(area), x, y }
}

// Returns how far this one's address is from the frame's, if it's measured from the frame's top
// left.
fn Rect.offset_from(self, frame: Rect) -> (Int, Int) {
  (@x + @width / 2 - frame.width / 2, @y + @height / 2 - frame.height / 2)
}

// This is four times the square of the distance between their centers.
fn Rect.distance_from(self, frame: Rect) -> Int {
  (east, south) = (2 * @x + @width - frame.width, 2 * @y + @height - frame.height)
  east * east + south * south
}

fn Rect.overlaps(self, other: Rect) -> Bool {
  @x < other.x + other.width and other.x < @x + @width and @shares_a_row(other)
}

fn Rect.shares_a_row(self, other: Rect) -> Bool {
  @y < other.y + other.height and other.y < @y + @height
}

// Returns where this lies after turning the rectangle of `width` by `height` that it's in.
fn Rect.turned_in(self, width: Int, height: Int, turns: Turns) -> Rect {
  claim (result.width, result.height)
    == if turns % 2 == 0 { (@width, @height) } else { (@height, @width) }
  claim if (@x, @y, @width, @height) == (0, 0, width, height) { result.x == 0 and result.y == 0 }

  if turns == 0 { return self }
  Rect { x: height - @y - @height, y: @x, width: @height, height: @width }.turned_in(
    height,
    width,
    turns - 1,
  )
}

// Somewhere that the turned frame could lie. `distance` is as `Rect.distance_from` gives it.
type Candidate { rect: Rect, turns: Turns, distance: Int }

fn Candidate.sighted_from(self, frame: Area) -> Sighting {
  top_left = frame.top_left.moved(@rect.x, @rect.y)
  area = Area { top_left, width: @rect.width, height: @rect.height }
  (east, south) = @rect.offset_from(Rect.of(frame))
  Sighting { area, turns: @turns, east, south }
}

// The exact search is on the frame's own level, and misses no copy in reach. The looser one is on
// the levels before, and only meets copies that were divided from the same cells as the frame.
type Pass = exact | looser

// How many cells away the top left of a copy of `area` may be. A copy on its side has its address
// somewhere else in it, so that can be in reach when its top left isn't.
fn Pass.margin(self, area: Area) -> Size {
  match self {
    :exact => reach + (area.width / 2 - area.height / 2).abs()
    :looser => reach
  }
}

// Cells that look alike may divide differently, so on the levels before they have to be equal.
fn Pass.accepts(self, own: Cell, other: Cell) -> Bool {
  match self {
    :exact => own.looks_like(other)
    :looser => own == other
  }
}

// The cells that hold the frame, on its own level or one before. Each is `unit` of the frame's
// cells wide, and `inside` is where the frame lies among them.
type Cover { area: Area, unit: Int, inside: Rect, pass: Pass }

fn Cover.of(frame: Area) -> Cover {
  Cover { area: frame, unit: 1, inside: Rect.of(frame), pass: :exact }
}

fn Cover.parent(self) -> Cover {
  (area, start) = @area.parent()
  inside = Rect { ..@inside, x: @inside.x + start.column * @unit, y: @inside.y + start.row * @unit }
  Cover { area, unit: 2 * @unit, inside, pass: :looser }
}

fn is_within_reach(east: Int, south: Int) -> Bool { max(east.abs(), south.abs()) <= reach }

// Whether to try `rect`, whose top left is this many of the cover's cells away. What's promised is
// that no copy is missed whose address is in reach. One whose top left is in reach counts too. The
// looser search has no other measure, and without it the exact one would skip some copies on their
// side, which would change where f goes.
fn Cover.reaches(self, east: Int, south: Int, rect: Rect) -> Bool {
  if is_within_reach(east, south) { return true }
  address = rect.offset_from(@inside)
  is_within_reach(address.0, address.1)
}

fn search(quilt: Quilt, frame: Area, seen: [Area]) -> Candidate? {
  claim is_measured(result, frame.width, frame.height)
  claim if result is some(found) {
    every earlier in seen {
      are_apart(outline_from(frame, earlier), found.rect.outline())
    }
  }

  claim every other: Area {
    if is_new_copy_in_reach(quilt, frame, seen, other) {
      is_within(result, distance_between(frame.outline(), other.outline()))
    }
  }

  taken = seen.filter_map(area => Rect.from(frame, area)) + [Rect.of(frame)]
  var cover = Cover.of(frame)

  // Once a cell is much larger than the frame, what's left to find isn't nearby.
  while cover.unit <= 4 * max(frame.width, frame.height) {
    invariant cover.is_just(frame)
      or every other: Area { not is_new_copy_in_reach(quilt, frame, seen, other) }

    if nearest(quilt, cover, taken) is some(found) { return found }
    cover = cover.parent()
  }

  none
}

// Searches one level. Of copies that are equally near, it returns the one with the fewest turns.
fn nearest(quilt: Quilt, cover: Cover, taken: [Rect]) -> Candidate? {
  claim is_allowed(result, cover, taken)
  claim beats_copies_before(result, quilt, cover, taken, 4)

  (field, cells) = (Field.new(quilt, cover), quilt.cells(cover.area))
  var best: Candidate? = none
  for turns in 0..4 {
    invariant beats_copies_before(best, quilt, cover, taken, turns)

    var motif = Motif.new(cover, cells, turns)
    field.sweep(edit motif, taken, edit best)
    proof a_sweep_meets_every_copy(quilt, field, cells, motif.cells, turns, taken)
  }

  best
}

// The cells that one level's search looks through. They go on for `margin` cells past each side of
// the cover, however it's turned.
type Field { cover: Cover, margin: Size, cells: Grid }

fn Field.new(quilt: Quilt, cover: Cover) -> Field {
  claim identical(result.cover, cover) and result.is_around_its_cover(quilt)

  (area, margin) = (cover.area, cover.pass.margin(cover.area))
  side = 2 * margin + max(area.width, area.height)
  around = Area { top_left: area.top_left.moved(-margin, -margin), width: side, height: side }
  Field { cover, margin, cells: quilt.cells(around) }
}

// Tries the motif at every position, and keeps the nearest that's free and matches. A tie goes to
// the one that was met first.
fn Field.sweep(self, edit motif: Motif, taken: [Rect], edit best: Candidate?) {
  proved require is_allowed(best, @cover, taken) and motif.is_for(@cover)

  claim is_allowed(best, @cover, taken) and is_no_further(best, old best)
  claim @is_swept_before(best, motif.cells, taken, @margin + 1, -@margin)

  for south in -@margin..@margin + 1 { @sweep_row(edit motif, south, taken, edit best) }
}

fn Field.sweep_row(self, edit motif: Motif, south: Int, taken: [Rect], edit best: Candidate?) {
  proved require is_allowed(best, @cover, taken) and motif.is_for(@cover)
  proved require @is_swept_before(best, motif.cells, taken, south, -@margin)

  claim is_allowed(best, @cover, taken) and is_no_further(best, old best)
  claim @is_swept_before(best, motif.cells, taken, south + 1, -@margin)

  y = motif.rect.y + south * @cover.unit
  in_the_way = taken.filter(other => other.shares_a_row(Rect { ..motif.rect, y }))
  for east in -@margin..@margin + 1 {
    invariant is_allowed(best, @cover, taken) and is_no_further(best, old best)
    invariant @is_swept_before(best, motif.cells, taken, south, east)

    rect = Rect { ..motif.rect, x: motif.rect.x + east * @cover.unit, y }
    if best is some(rival) and rect.distance_from(@cover.inside) >= rival.distance { continue }
    if not @cover.reaches(east, south, rect) { continue }

    // The cells are compared last, since on plain cloth they'd all match at every position.
    is_blocked = in_the_way.any(other => other.overlaps(rect))
    if not is_blocked and motif.lies_at(@cells, @margin + east, @margin + south) {
      best = Candidate { rect, turns: motif.turns, distance: rect.distance_from(@cover.inside) }
    }
  }
}

// A cover's cells after `turns`. If they're laid at the cover's top left, the frame lies at `rect`.
//
// `telltale` is the motif's cell that last failed to match, and `obstacle` is the field's. They're
// tried first, so that a motif that's mostly background doesn't nearly match everywhere.
type Motif {
  cells: Grid,
  turns: Turns,
  rect: Rect,
  pass: Pass,
  telltale: (Size, Size) = (0, 0),
  obstacle: (Size, Size) = (0, 0),
}

fn Motif.new(cover: Cover, cells: Grid, turns: Turns) -> Motif {
  (area, inside) = (cover.area, cover.inside)
  turned = inside.turned_in(area.width * cover.unit, area.height * cover.unit, turns)
  rect = Rect { ..turned, x: turned.x - inside.x, y: turned.y - inside.y }
  Motif { cells: cells.turned(turns), turns, rect, pass: cover.pass }
}

fn Motif.lies_at(edit self, field: Grid, column: Size, row: Size) -> Bool {
  claim if @pass is :exact and looks_alike_at(@cells, field, column, row) { result }

  if not @cell_matches(@telltale.0, @telltale.1, field, column, row) { return false }
  (across, down) = (@obstacle.0 - column, @obstacle.1 - row)
  is_covered = 0 <= across < @cells.width and 0 <= down < @cells.height
  if is_covered and not @cell_matches(across, down, field, column, row) { return false }

  for y in 0..@cells.height {
    for x in 0..@cells.width {
      if not @cell_matches(x, y, field, column, row) {
        (@telltale, @obstacle) = ((x, y), (column + x, row + y))
        return false
      }
    }
  }

  true
}

fn Motif.cell_matches(self, x: Size, y: Size, field: Grid, column: Size, row: Size) -> Bool {
  @pass.accepts(@cells.at(x, y), field.at(column + x, row + y))
}
