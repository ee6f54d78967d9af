import ./book
import ./samples { all_red, any_quilt }

test "plain cloth has nothing to admire" {
  plain = all_red().recipe
  expect review(plain) == Review {
    scarcest_fabric: 100,
    triangles: 0,
    joined_edges: 100,
    kept_in_zoom: 100,
    slant: 0,
    dead_ends: 0,
    kinds_of_star: 0,
    stars: 0,
  }

  expect score(plain) < score(book.recipes()[0])
}

test "a pinwheel is a star, and the same triangles all facing one way aren't" {
  blade = Cell.rising(Patch { fabric: 0 }, Patch { fabric: 1 })
  pinwheel =
    Grid.filled_by(4, 4, (x, y) => blade.placed(Pose { turns: Int(Corner.at(x >= 2, y >= 2)) }))
  expect stars_in(pinwheel).size == 1
  expect stars_in(Grid.filled_by(4, 4, (_, _) => blade)).is_empty()
}

// The scores decide which recipe a number gives. A small change to them may alter just one number
// in a hundred, which the tests of a few numbers would miss.
test "the scores are what they always have been" {
  expect book.recipes().map(recipe => score(recipe)) == [138, 142, 131, 129, 135, 109]
  expect List.filled_by(24, seed => score(any_quilt(seed).recipe)) == [
    -264, -383, -206, -234, -106, -694, -171, -164, -248, -206, -171, -206, -153, -206, -260, -180,
    -226, -233, -161, -301, -241, -206, -314, -90,
  ]

  // This one's quilt is blank if its spine starts from a square.
  expect score(any_quilt(139).recipe) == -894
}
