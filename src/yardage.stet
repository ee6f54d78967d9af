// Works out what to buy and cut. Lengths are in eighths of an inch, and yards in eighths of a yard.
// The claims spell out their own numbers, so that a slip in a constant can't change both.
import ./measures { Eighths, FinishedSize, inch }

pub const fabric_width = 40 * inch

// How much wider and taller the backing is than the quilt.
const backing_allowance = 8 * inch

pub const binding_width = 5 * inch / 2
const joined_strip_length = 75 * inch / 2
const binding_allowance = 10 * inch

// The fabric's width of 40 inches, and so a strip's length. This is the claims' own copy of
// `fabric_width`, so no code may use it.
pub const claimed_width = 40 * 8

// Whether `yards` is the least that's a tenth longer than `length`. A yard is 36 inches.
pub spec fn is_bought_for(yards: Int, length: Int) -> Bool {
  100 * 36 * (yards - 1) < 110 * length <= 100 * 36 * yards
}

pub fn yards_for(length: Eighths) -> Eighths {
  claim is_bought_for(result, length)
  claim 36 * result >= length

  (11 * length).ceil_div(10 * 36)
}

// Squares of one size and fabric, and how many strips are cut for them.
pub data Cut { side: Eighths, squares: Size, strips: Size }

// Whether a cut's strips give all its squares, and wouldn't if one were left out.
pub spec fn Cut.has_just_enough(self) -> Bool {
  0 < @side <= claimed_width
    and (@strips - 1) * (claimed_width / @side) < @squares <= @strips * (claimed_width / @side)
}

pub fn Cut.new(side: Eighths, squares: Size) -> Cut {
  require 0 < side <= fabric_width

  claim result.side == side and result.squares == squares and result.has_just_enough()

  Cut { side, squares, strips: squares.ceil_div(squares_per_strip(side)) }
}

fn squares_per_strip(side: Eighths) -> Size {
  require 0 < side <= fabric_width

  claim result * side <= claimed_width < (result + 1) * side

  fabric_width / side
}

// How much of the bolt's length the strips take.
pub fn Cut.length(self) -> Eighths { @strips * @side }

// Each strip before the last gives as many squares as it can.
pub fn Cut.squares_on_last_strip(self) -> Size {
  claim if @has_just_enough() and @squares > 0 {
    result == (@squares - 1) % (claimed_width / @side) + 1
  }

  if @strips == 0 { 0 } else { @squares - (@strips - 1) * squares_per_strip(@side) }
}

// How long the rest of the last strip is, once its squares are cut.
pub fn Cut.leftover(self) -> Eighths {
  if @strips == 0 { 0 } else { fabric_width - @squares_on_last_strip() * @side }
}

// Whole widths of fabric that are sewn side by side, each `length` long.
pub data Backing { widths: Size, length: Eighths, yards: Eighths }

// Whether some widths, laid one way or the other, are 8 inches wider and taller than a quilt.
spec fn is_backed(size: FinishedSize, widths: Int, length: Int) -> Bool {
  (across, down) = (size.width + 8 * 8, size.height + 8 * 8)
  (claimed_width * widths >= across and length >= down)
    or (claimed_width * widths >= down and length >= across)
}

pub spec fn Backing.is_least_for(self, size: FinishedSize) -> Bool {
  is_backed(size, @widths, @length)
    and is_bought_for(@yards, @widths * @length)
    and every widths: Size {
      every length: Size {
        if is_backed(size, widths, length) { @widths * @length <= widths * length }
      }
    }
}

pub fn Backing.new(size: FinishedSize) -> Backing {
  claim result.is_least_for(size)

  (across, down) = (size.width + backing_allowance, size.height + backing_allowance)
  (upright, sideways) = (across.ceil_div(fabric_width), down.ceil_div(fabric_width))
  (widths, length) = if upright * down <= sideways * across {
    (upright, down)
  } else {
    (sideways, across)
  }

  Backing { widths, length, yards: yards_for(widths * length) }
}

pub data Binding { strips: Size, yards: Eighths }

// Whether the strips go around a quilt with 10 inches over, and wouldn't if one were left out. Each
// is 20 eighths wide, and gives 300.
pub spec fn Binding.is_least_for(self, size: FinishedSize) -> Bool {
  300 * (@strips - 1) < 2 * size.width + 2 * size.height + 10 * 8 <= 300 * @strips
    and is_bought_for(@yards, 20 * @strips)
}

pub fn Binding.new(size: FinishedSize) -> Binding {
  claim result.is_least_for(size)

  strips = (2 * (size.width + size.height) + binding_allowance).ceil_div(joined_strip_length)
  Binding { strips, yards: yards_for(strips * binding_width) }
}
