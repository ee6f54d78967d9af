import crc
import ./book
import ./notation
import ./patch { Side }
import ./recipe { Rule, TriangleRule }
import ./samples { any_quilt }

type Small = Int where 1 <= it <= 6

fn Quilt.cell(self, place: Place) -> Cell {
  @cells(Area { top_left: place, width: 1, height: 1 }).at(0, 0)
}

test "an area shows what each of its cells does alone" (
  seed: Int,
  level: i32,
  x: Int,
  y: i8,
  width: Small,
  height: Small,
) {
  quilt = any_quilt(seed)
  top_left = Place.new(level, x, y)
  expect quilt.cells(Area { top_left, width, height })
    == Grid.filled_by(width, height, (east, south) => quilt.cell(top_left.moved(east, south)))
}

test "a cell divides as the recipe says, on the spine and off it" (
  seed: Int,
  level: i8,
  route: List<Corner>,
) {
  quilt = any_quilt(seed)
  var place = Place.new(level, 0, 0)
  for quarter in route {
    expect quilt.cell(place.child(quarter)) == quilt.recipe.divide(quilt.cell(place), quarter)
    place = place.child(quarter)
  }
}

test "there's no smallest piece" {
  quilt = any_quilt(each(1, 2, 3))
  var place = Place.new(0, -7, 12), cell = quilt.cell(place)
  for depth in 0..3000 {
    quarter = Corner.all[depth * depth % 7 % 4]
    (place, cell) = (place.child(quarter), quilt.recipe.divide(cell, quarter))
  }

  expect quilt.cell(place) == cell
}

test "a background that never divides into anything else doesn't swallow the quilt" {
  gasket = """
    fabric a white Background
    fabric b red Red
    square a = a a a a
    triangle a = a a a
    square b = a b b b
    triangle b = b b b
    """
  quilt = Quilt.new(notation.parse(gasket))
  expect quilt.cell(Place.new(each(-9..9), 0, 0)).fabric_on(:top) == 1
}

test "nor does a background swallow a quilt whose motif is made of triangles" {
  sierpinski = """
    fabric a red Red
    fabric b white Background
    square a = a/b b\\a a\\b b/a
    triangle a = a/b a a
    square b = b b b b
    triangle b = b b b
    """
  quilt = Quilt.new(notation.parse(sierpinski))
  view = quilt.cells(Area { top_left: quilt.home().moved(-10, -5), width: 20, height: 10 })
  expect view.rows.any(row => row.any(cell => cell.fabric_on(:top) == 0))
}

// Returns a sample recipe whose first fabric only divides into more of itself.
fn with_background(seed: Int) -> Recipe {
  (sample, plain) = (any_quilt(seed).recipe, Patch { fabric: 0 })
  triangle = TriangleRule { corner: :square(plain, 0), top_right: plain, bottom_left: plain }
  Recipe { ..sample, rules: [Rule { square: [triangle.corner; 4], triangle }] + sample.rules[1..] }
}

fn has_two_fabrics(grid: Grid) -> Bool {
  cells = grid.rows.flat_map(row => row)
  cells.any(cell => cell.has_seam() or not cell.looks_like(cells[0]))
}

test "if any cell keeps a pattern along the spine, the quilt has one, and shows it at home" {
  set_time_limit(120s)
  recipe = with_background(each(0..150))
  patches = List.filled_by(2 * recipe.rules.size, i => Patch {
    fabric: Fabric(i / 2),
    is_mirrored: i % 2 == 1,
  })

  var cells = patches.flat_map(near => Corner.all.flat_map(corner => {
    patches.map(far => Cell.split(corner, near, far)) + [Cell.square(near, Int(corner))]
  }))

  // After as many steps as there are cells, each is one that comes again forever.
  for _ in 0..cells.size {
    cells = Set.of(cells.map(cell => two_levels_down(recipe, cell))).keys()
  }

  if cells.any(cell => has_two_fabrics(Grid.unfolded(recipe, cell, 2))) {
    quilt = Quilt.new(recipe)
    around = Area { top_left: Place.new(0, -16, -16), width: 32, height: 32 }
    expect has_two_fabrics(quilt.cells(around))
    expect has_two_fabrics(quilt.cells(Area { ..around, top_left: quilt.home().moved(-16, -16) }))
  }
}

test "home is the middle of a square, so a quilt of pinwheels turns about it" {
  pinwheels = """
    fabric a red Red
    fabric b white White
    square a = a/b b\\a a\\b b/a
    triangle a = b a a
    square b = b a1 a3 b2
    triangle b = a b b
    """
  quilt = Quilt.new(notation.parse(pinwheels))
  medallion = quilt.cells(Area { top_left: quilt.home().moved(-8, -8), width: 16, height: 16 })
  expect quilt.home().level == 0 and medallion.turned(2) == medallion
}

// Charts have addresses on them, so a change to how the spine is chosen would strand their owners.
test "an address still shows what it always has" {
  area = Area { top_left: Place.new(-3, 1_000_003, -77_777), width: 8, height: 2 }
  shown = book.recipes().map(recipe => {
    Quilt.new(recipe)
      .cells(area).rows
      .flat_map(row => row)
      .map(cell => "{recipe.cloth(cell.fabric_on(:top)).letter}")
      .join("")
  })

  expect shown == [
    "ccacbcccccabbccc", "bccbcddaabbbbcab", "bbcdccbcbbbddbba", "bcabaabcbcbbaacb",
    "daaaaddbbdbbdbdd", "bbdbccbbbbdcaacc",
  ]
}

// The book's recipes alone have too few ties and too few long cycles to pin how a spine is chosen.
test "an address still shows what it always has, in recipes of every sort" {
  var checksum: u32 = 0
  for seed in 0..200 {
    quilt = any_quilt(seed)
    for level in [-1_000_000_000_000_000_000, -7, -2, 0, 1, 4, 1001] {
      cells = quilt.cells(Area { top_left: Place.new(level, -3, -3), width: 7, height: 7 })
      fabrics =
        cells.rows.flat_map(row => row).flat_map(cell => Side.all.map(side => cell.fabric_on(side)))
      checksum = crc.crc32(checksum, fabrics)
    }
  }

  expect checksum == 3_318_154_561
}

test "a spine that starts from a square is kept, unless its quilt is blank" {
  set_time_limit(120s)
  seed = each(0..200)
  recipe = each(any_quilt(seed).recipe, with_background(seed))
  first = Quilt.from_a_square(recipe)
  expect Quilt.new(recipe).spine == first.spine
    or not has_two_fabrics(Grid.unfolded(recipe, first.spine[0], 6))
}
