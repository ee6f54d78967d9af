const red = Patch { fabric: 0 }
const white = Patch { fabric: 1 }

test "a quarter turn is clockwise" {
  expect Cell.rising(red, white).placed(Pose { turns: 1 }) == :falling(red, white)
  expect Cell.rising(red, white).placed(Pose { turns: 2 }) == :rising(white, red)
  expect Cell.square(red, 3).placed(Pose { turns: 2 }) == :square(red, 1)
}

test "the mirror runs from the top left to the bottom right" {
  mirror = Pose { is_mirrored: true }
  (other_red, other_white) = (red.mirrored_if(true), white.mirrored_if(true))
  expect Cell.rising(red, white).placed(mirror) == :rising(other_red, other_white)
  expect Cell.falling(red, white).placed(mirror) == :falling(other_white, other_red)
}

test "mirroring twice changes nothing" (cell: Cell, turns: Turns) {
  mirror = Pose { turns, is_mirrored: true }
  expect cell.placed(mirror).placed(mirror) == cell
}
