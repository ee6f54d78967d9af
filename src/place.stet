// Addresses in the quilt.
//
// Each level is a grid of cells half as wide as those of the level before. The cells at (0, 0) are
// nested in one another, and are called the spine. The next one is at the top left of an even
// level's, and at the bottom right of an odd level's. So as you zoom out, the spine grows on all
// four sides, and sooner or later holds any place.
import big { Integer }
import ./patch { Corner }

// One cell. `x` counts to the east and `y` to the south. They gain a bit with each zoom, so they're
// integers of any size.
pub data Place { level: Int, x: Integer, y: Integer }

pub fn Place.new(level: Int, x: Int, y: Int) -> Place {
  Place { level, x: Integer.from_int(x), y: Integer.from_int(y) }
}

// The levels that an address may name. Zooming from there can't overflow in anyone's lifetime.
type WrittenLevel = Int where -1_000_000_000_000_000_000 <= it <= 1_000_000_000_000_000_000

// An address is written as LEVEL,X,Y.
pub Place is Shown {
  fn text(self) -> Text { "{@level},{@x},{@y}" }
}

pub Place is FromText {
  misfit = "must be a level, a column and a row, as in 2,-14,9"

  fn read(text: Str) -> Place? {
    [level, x, y] = text.split(',').list() else return none
    Place {
      level: try WrittenLevel.of(try level.to_int()),
      x: try Integer.parse_decimal(x, max_digits: x.size),
      y: try Integer.parse_decimal(y, max_digits: y.size),
    }
  }
}

pub fn Place.moved(self, east: Int, south: Int) -> Place {
  claim result.level == @level
  claim result.x.value() == @x.value() + east and result.y.value() == @y.value() + south

  Place { level: @level, x: @x.add_int(east), y: @y.add_int(south) }
}

pub spec fn is_same_place(a: Place, b: Place) -> Bool {
  a.level == b.level and a.x.value() == b.x.value() and a.y.value() == b.y.value()
}

pub fn Place.is_on_spine(self) -> Bool { @x.is_zero() and @y.is_zero() }

// The column, on the next level, of the left half (0) or the right half (1) of a cell in column
// `n`. It's the same for rows.
pub spec fn inner(level: Int, n: Int, half: Int) -> Int { 2 * n + half - level.floor_mod(2) }

// Returns the place that's one quarter of this one.
pub fn Place.child(self, quarter: Corner) -> Place {
  claim result.level == @level + 1
  claim result.x.value() == inner(@level, @x.value(), quarter.column)
  claim result.y.value() == inner(@level, @y.value(), quarter.row)

  doubled = Place { level: @level + 1, x: @x.mul_int(2), y: @y.mul_int(2) }
  shift = @level.floor_mod(2)
  doubled.moved(quarter.column - shift, quarter.row - shift)
}

// Returns the place that this one is a quarter of, and which quarter it is.
pub fn Place.parent(self) -> (Place, Corner) {
  claim result.0.level == @level - 1
  claim @x.value() == inner(@level - 1, result.0.x.value(), result.1.column)
  claim @y.value() == inner(@level - 1, result.0.y.value(), result.1.row)

  level = @level - 1
  shifted = @moved(level.floor_mod(2), level.floor_mod(2))
  quarter = Corner.at(shifted.x.magnitude.is_odd(), shifted.y.magnitude.is_odd())
  (Place { level, x: shifted.x.shr(1), y: shifted.y.shr(1) }, quarter)
}

// A number of cells across or down.
pub type Span = Size where it >= 1

// A rectangle of cells on one level.
pub data Area { top_left: Place, width: Span, height: Span }

// The address that the user sees when this area is framed. An odd cell lies to the east or south.
pub fn Area.center(self) -> Place { @top_left.moved(@width / 2, @height / 2) }

// Returns the smallest area on the level before that holds this one, and which quarter of its first
// cell this one starts in.
pub fn Area.parent(self) -> (Area, Corner) {
  (top_left, start) = @top_left.parent()
  width = (start.column + @width).ceil_div(2)
  height = (start.row + @height).ceil_div(2)
  (Area { top_left, width, height }, start)
}

// Where a rectangle lies on its level, in the exact numbers that claims use.
pub spec data Outline { left: Int, top: Int, width: Int, height: Int }

pub spec fn Area.outline(self) -> Outline {
  Outline { left: @top_left.x.value(), top: @top_left.y.value(), width: @width, height: @height }
}

// Whether two rectangles have no square in common.
pub spec fn are_apart(a: Outline, b: Outline) -> Bool {
  b.left >= a.left + a.width
    or a.left >= b.left + b.width
    or b.top >= a.top + a.height
    or a.top >= b.top + b.height
}

test "a place is the parent of its quarters" (level: i32, x: Int, y: Int, quarter: Corner) {
  place = Place.new(level, x, y)
  expect place.child(quarter).parent() == (place, quarter)
}

test "an address reads back, however long it is" {
  place = Place { level: 20_000, x: Integer.from_int(-3).shl(20_000), y: Integer.from_int(7) }
  expect Place.read("{place}") == place
}

test "a malformed address is refused" {
  expect Place.read(each("", "1,2", "1,2,3,4", "1,2,", "a,2,3", "9223372036854775807,0,0")) is none
}
