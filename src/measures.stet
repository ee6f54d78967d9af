// Lengths of cloth. They're counted in eighths, as on a quilter's ruler, so every sum is exact.

// A number of eighths of an inch, or of a yard.
pub type Eighths = Size

pub const inch = 8

const fractions: [Str; 8] = ["", "⅛", "¼", "⅜", "½", "⅝", "¾", "⅞"]

// Writes a length as quilters do: 6, ⅞ or 3½.
pub fn written(length: Eighths) -> Text {
  if 0 < length < 8 { fractions[length] } else { "{length / 8}{fractions[length % 8]}" }
}

pub fn written_yards(yards: Eighths) -> Text {
  "{written(yards)} {if yards <= 8 { "yard" } else { "yards" }}"
}

type Quarters = Int where 4 <= it <= 48
type Hundredths = Decimal(2)

// How large a square is once it's sewn in, in quarters of an inch.
pub data SquareSize { quarters: Quarters = 12 }

pub fn SquareSize.side(self) -> Eighths { 2 * @quarters }

// Does nothing if the size would pass a limit.
pub fn SquareSize.change(edit self, quarters: Int) {
  if Quarters.of(@quarters + quarters) is some(changed) { @quarters = changed }
}

// In an option, a square's size is a decimal number of inches.
pub SquareSize is Shown {
  fn text(self) -> Text {
    Hundredths.units(25 * @quarters).text().without_trailing_zeros()
  }
}

pub SquareSize is FromText {
  misfit = "must be a decimal from 1 to 12, in steps of 0.25, as in 2.5"

  fn read(text: Str) -> SquareSize? {
    if not text.bytes.all(byte => byte.is_digit() or byte == '.') { return none }
    hundredths = (try Hundredths.read(text)).units
    if hundredths % 25 != 0 { return none }
    SquareSize { quarters: try Quarters.of(hundredths / 25) }
  }
}

// How large a quilt is once it's sewn.
pub data FinishedSize { width: Eighths, height: Eighths }

pub fn FinishedSize.new(columns: Size, rows: Size, square: SquareSize) -> FinishedSize {
  FinishedSize { width: columns * square.side(), height: rows * square.side() }
}

pub FinishedSize is Shown {
  fn text(self) -> Text { "{written(@width)}×{written(@height)} in" }
}

test "lengths are written as quilters write them" {
  expect List.filled_by(10, written) == ["0", "⅛", "¼", "⅜", "½", "⅝", "¾", "⅞", "1", "1⅛"]
  expect [48, 28, 80, 1152].map(length => written(length)) == ["6", "3½", "10", "144"]
}

test "only more than one yard is plural" {
  expect [7, 8, 9].map(yards => written_yards(yards)) == ["⅞ yard", "1 yard", "1⅛ yards"]
}

test "every size of square is a short decimal that reads back" {
  quarters = each(4..=48)
  text = "{quarters / 4}{["", ".25", ".5", ".75"][quarters % 4]}"
  expect "{SquareSize { quarters }}" == text and SquareSize.read(text) == SquareSize { quarters }
}

test "extra zeros don't change a size" {
  expect SquareSize.read(each("3.50", "03.5", "3.5" + "0".repeat(40)))
    == SquareSize { quarters: 14 }
}
