import ./place { Place, Span }
import ./quilt { Quilt }
import ./samples { all_red, evening_star, framed }

fn plan_of(quilt: Quilt, inches: Str, width: Span, height: Span, x: Int, y: Int) -> Plan {
  frame = framed(width, height, Place.new(0, x, y)).frame()
  square = SquareSize.read(inches) else panic("it's a size")
  Plan.new(quilt.cells(frame), quilt.recipe.cloths.size, square)
}

fn Plan.cutting(self) -> List<Text> {
  @purchases.map(purchase => {
    cuts = [purchase.plain, purchase.for_units]
      .map(cut => "{cut.squares} of {measures.written(cut.side)} from {cut.strips}")
      .join(", ")
    count = purchase.from_leftover.squares
    if count == 0 { cuts } else { "{cuts}, {count} trimmed" }
  })
}

// The backing and the binding come last.
fn Plan.yards(self) -> Text {
  lengths = @purchases.map(purchase => purchase.yards) + [@backing.yards, @binding.yards]
  lengths.map(length => measures.written(length)).join(" ")
}

fn Plan.units(self) -> List<(Int, Int, Int, Int)> {
  @pairs.map(pair => (Int(pair.first), Int(pair.second), pair.units, pair.spare()))
}

test "a bed quilt" {
  bed = plan_of(evening_star(), "3", 30, 36, 51, 3)
  expect bed.units() == [(0, 1, 53, 1), (0, 2, 308, 0), (1, 2, 206, 0)]
  expect bed.cutting() == [
    "384 of 3½ from 35, 181 of 3⅞ from 19",
    "0 of 3½ from 0, 130 of 3⅞ from 13",
    "129 of 3½ from 12, 257 of 3⅞ from 26",
  ]
  expect bed.yards() == "6 1⅝ 4⅜ 9 ⅞" and bed.binding.strips == 11
}

test "a fabric that's in two odd pairs has a square for each spare" {
  band = plan_of(evening_star(), "1.75", 2, 12, 37, 10)
  expect band.units() == [(0, 2, 9, 1), (1, 2, 5, 1)]
  expect band.cutting() == [
    "8 of 2¼ from 1, 5 of 2⅝ from 1",
    "0 of 2¼ from 0, 3 of 2⅝ from 1",
    "0 of 2¼ from 0, 8 of 2⅝ from 1, 2 trimmed",
  ]
  expect band.yards() == "¼ ⅛ ⅛ ⅜ ¼"
}

test "a quilt of one fabric has no units" {
  (exact, over) = (plan_of(all_red(), "2", 16, 18, 0, 0), plan_of(all_red(), "2", 17, 17, 0, 0))
  expect exact.pairs.is_empty() and exact.cutting() == ["288 of 2½ from 18, 0 of 2⅞ from 0"]
  expect exact.yards().starts_with("1⅜ 1⅜ ")
  expect over.purchases[0].plain.strips == 19 and over.yards().starts_with("1½ 2⅝ ")
}

test "a fabric that isn't in the frame isn't bought" {
  unit = plan_of(evening_star(), "3", 1, 1, 49, 3)
  expect unit.units() == [(1, 2, 1, 1)]
  expect unit.purchases.map(purchase => (purchase.fabric, purchase.yards)) == [(1, 1), (2, 1)]
}

test "the largest squares" {
  expect plan_of(evening_star(), "12", 2, 12, 37, 10).yards().starts_with("2 ½ 1⅝ ")
}

fn trimmed(inches: Str, plain: Size, for_units: Size) -> Size {
  square = SquareSize.read(inches) else panic("it's a size")
  cut_from_leftover(
    Cut.new(plain_cut_size(square), plain),
    Cut.new(unit_cut_size(square), for_units),
  ).squares
}

test "a last strip is left out if it's for three squares or fewer" {
  expect List.filled_by(16, plain => trimmed("3", plain, for_units: 1))
    == [0, 1, 2, 3, 0, 0, 0, 0, 0, 0, 0, 0, 1, 2, 3, 0]
}

test "a last strip stays if there's no leftover, or it's too short for all the squares" {
  expect List.filled_by(12, for_units => trimmed("3", 14, for_units))
    == [0, 3, 3, 3, 3, 3, 3, 3, 0, 0, 0, 3]
  expect List.filled_by(5, plain => trimmed("12", plain, for_units: 1)) == [0, 1, 2, 0, 1]
}

test "a leftover that's just long enough is used, but not one that's ⅛ inch short" {
  expect trimmed("5", plain: 3, for_units: 4) == 3 and trimmed("6", plain: 3, for_units: 3) == 0

  // These strips have no room for another of their own squares.
  expect trimmed("1.5", plain: 1, for_units: 16) == 1
  expect trimmed("2.5", plain: 1, for_units: 11) == 0
}
