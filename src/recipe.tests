const a = Patch { fabric: 0 }
const b = Patch { fabric: 1 }

fn two_fabrics() -> Recipe {
  cloths: List<Cloth> = [
    Cloth { letter: 'a', name: "Black", color: colors.rgb(0, 0, 0) },
    Cloth { letter: 'b', name: "White", color: colors.rgb(255, 255, 255) },
  ]
  rules: List<Rule> = [
    Rule {
      square: [:square(a, 0), :rising(a, b), :square(b, 1), :square(b, 0)],
      triangle: TriangleRule { corner: :falling(a, b), top_right: a, bottom_left: b },
    },
    Rule {
      square: [:square(b, 0); 4],
      triangle: TriangleRule { corner: :square(a, 0), top_right: b, bottom_left: a },
    },
  ]
  Recipe { name: "Test", cloths, rules }
}

// Returns the four quarters, clockwise from the top left.
fn quarters(cell: Cell) -> List<Cell> {
  Corner.all.map(corner => two_fabrics().divide(cell, corner))
}

test "a turned square divides into turned patches" {
  expect quarters(:square(a, 1)) == [:square(b, 1), :square(a, 1), :falling(a, b), :square(b, 2)]
}

test "a mirrored square divides into mirrored patches" {
  (other_a, other_b) = (a.mirrored_if(true), b.mirrored_if(true))
  expect quarters(:square(other_a, 0))
    == [:square(other_a, 0), :square(other_b, 0), :square(other_b, 3), :rising(other_a, other_b)]
}

test "two triangles share the quarters on their diagonal" {
  expect quarters(:rising(a, b)) == [:falling(a, b), :rising(a, a), :square(a, 2), :rising(b, b)]
}

test "a mirrored triangle swaps its tips" {
  (other_a, other_b) = (a.mirrored_if(true), b.mirrored_if(true))
  expect quarters(:rising(other_a, b))
    == [:falling(other_b, other_a), :rising(other_b, a), :square(a, 2), :rising(other_a, b)]
}
