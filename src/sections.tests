import ./patch { Cell }
import ./place { Area, Place, Span }
import ./samples { any_quilt }

fn any_frame(seed: Int, width: Span, height: Span) -> Grid {
  any_quilt(seed).cells(Area { top_left: Place.new(0, seed, 0), width, height })
}

fn outlines(width: Span, height: Span) -> List<(Size, Size, Size, Size)> {
  split(any_frame(1, width, height))
    .map(section => (section.left, section.top, section.grid.width, section.grid.height))
}

test "sections go row by row, and those at the right and bottom take what's left" {
  expect outlines(1, 1) == [(0, 0, 1, 1)] and outlines(12, 12) == [(0, 0, 12, 12)]
  expect outlines(30, 36).size == 9 and outlines(30, 36)[2] == (24, 0, 6, 12)
  expect outlines(13, 25) == [
    (0, 0, 12, 12),
    (12, 0, 1, 12),
    (0, 12, 12, 12),
    (12, 12, 1, 12),
    (0, 24, 12, 1),
    (12, 24, 1, 1),
  ]
}

type Medium = Int where 1 <= it <= 26

test "the sections join up into the frame" (seed: Int, width: Medium, height: Medium) {
  frame = any_frame(seed, width, height)
  var rows = List.filled_by(height, _ => List<Cell>())
  for section in split(frame) {
    for y, row in section.grid.rows { rows[section.top + y].extend(row) }
  }

  expect rows == frame.rows
}
