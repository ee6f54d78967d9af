// Splits a frame into sections that are small enough to sew from one sheet.
import ./grid { Grid }

// How many squares a whole section has each way.
const side = 12

// `left` and `top` are its first column and row in the frame.
pub data Section { left: Size, top: Size, grid: Grid }

spec fn Section.holds(self, x: Int, y: Int) -> Bool {
  @left <= x < @left + @grid.width and @top <= y < @top + @grid.height
}

// Whether a section is inside the frame, and has the frame's own cells.
spec fn Section.is_part_of(self, frame: Grid) -> Bool {
  @left + @grid.width <= frame.width
    and @top + @grid.height <= frame.height
    and every y in 0..@grid.height {
      every x in 0..@grid.width { @grid.rows[y][x] == frame.rows[@top + y][@left + x] }
    }
}

// Whether each square of the frame is in exactly one section, and the sections have nothing else.
pub spec fn make_up(sections: [Section], frame: Grid) -> Bool {
  every x in 0..frame.width {
    every y in 0..frame.height { sections.count(section => section.holds(x, y)) == 1 }
  } and every section in sections { section.is_part_of(frame) }
}

// Returns the sections row by row from the top left.
pub fn split(frame: Grid) -> List<Section> {
  claim make_up(result, frame)

  var sections = List<Section>()
  for row in 0..frame.height.ceil_div(side) {
    for column in 0..frame.width.ceil_div(side) {
      invariant is_split_up_to(sections, frame, column * side, row * side)

      sections.push(section_at(frame, column * side, row * side))
    }
  }

  sections
}

spec fn is_split_up_to(sections: [Section], frame: Grid, left: Int, top: Int) -> Bool {
  every x in 0..frame.width {
    every y in 0..frame.height {
      is_done = y < top or (y < top + side and x < left)
      sections.count(section => section.holds(x, y)) == Int(is_done)
    }
  }
}

// A section at the right or the bottom takes what's left.
fn section_at(frame: Grid, left: Size, top: Size) -> Section {
  (width, height) = (min(side, frame.width - left), min(side, frame.height - top))
  Section { left, top, grid: Grid.filled_by(width, height, (x, y) => frame.at(left + x, top + y)) }
}
