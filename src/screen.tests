import io
import system { FakeDisk }
import extra/tui
import ./book
import ./chart
import ./chart_reader { Printout }
import ./notation
import ./place { Place }
import ./sessions { Sight, Small, frame_after, hex, inside_border, play, sample_app, screen_after }

with Fs, Disk, FileInfo, FileControl = FakeDisk.new()

// The top line and the last

test "the screen says which quilt it is, and where" {
  expect screen_after("").contains("Evening Star") and screen_after("").contains("level 0 at 3, 3")
  expect screen_after("lllk").contains("level 0 at 6, 2")
  expect screen_after("\x1b[D\x1b[1;2B").contains("level 0 at 2, 11")
  expect screen_after("-").contains("level -1 at 2, 2")
  expect screen_after("H" + "+".repeat(40)).contains("level 40 at -…")
}

test "a far address is shortened to its last digits" {
  expect shortened(Integer.from_int(-999_999_999)) == "-999999999"
  expect shortened(Integer.from_int(1_000_000_042)) == "…000042"
  expect shortened(Integer.from_int(-7_000_654_321)) == "-…654321"
}

test "the opening screen has room for all its hints, and they mention booklets" {
  expect screen_after("").lines()[23].trim()
    == "arrows roam  +/- zoom  f find  s chart  m booklet  i invent  ? keys  q quit"
}

// The picture

test "the quilt fills a screen of any size, at any scale" {
  (columns, rows) = (each(0, 1, 7, 81), each(0, 1, 5, 25))
  screen = frame_after(" [" + "]".repeat(each(0, 2, 9)), (columns, rows))
  for row in 1..rows - 2 {
    colored = screen.runs()[row].filter(run => run.style.background is :rgb(_, _, _))
    expect colored.sum(run => run.text.char_count()) == columns
  }
}

fn on_chart(page: Printout, width: Small, height: Small) -> Sight {
  ruler = page.ruler(width)
  wedges: List<(F64, F64)> = [(0.5, 0.1), (0.9, 0.5), (0.5, 0.9), (0.1, 0.5)]
  List.filled_by(height, y => List.filled_by(width, x => wedges.flat_map(((east, south)) => {
    page.fills_at(ruler.on_page(F64(x) + east, F64(y) + south))
  })))
}

test "the saved chart has the colors that were inside the border" (
  seed: Int,
  width: Small,
  height: Small,
) {
  var app = sample_app(seed, width, height)
  screen = play(edit app, "]]-j++hs", (52, 32))
  page = Printout.read(io.read_text("quilt-1.svg"))
  expect on_chart(page, width, height) == inside_border(screen)
}

// The counts

test "the pieces in the frame are counted as the user goes" {
  line = screen_after(each("", "WT", "v")).lines()[22]
  numbers = line.words().filter_map(word => word.to_int())
  expect line.contains("pieces:") and line.contains("Indigo") and numbers[0] == numbers[1..].sum()
}

test "counts that don't fit on their line end in an ellipsis" {
  var app = App.new(book.recipes())
  expect play(edit app, "", (40, 24)).text().lines()[22]
    == " 112 pieces: ██ 16 Indigo  ██ 48 Muslin…"
}

test "the screen's counts are the chart's, each after its own fabric's swatch" (
  seed: Int,
  width: Small,
  height: Small,
) {
  var app = sample_app(seed, width, height)
  screen = play(edit app, "", (100, 8))
  page = Printout.read(chart.draw(app.quilt, app.finder))
  used =
    app.quilt.recipe.cloths.filter(cloth => page.pieces.any(piece => piece.fill == cloth.hex()))
  counts =
    used.map(cloth => "██ {page.entry("{cloth.letter}: {cloth.name}", "Pieces")} {cloth.name}")
  total = if page.pieces.size == 1 { "1 piece" } else { "{page.pieces.size} pieces" }
  expect screen.text().lines()[6].trim() == "{total}: {counts.join("  ")}"

  swatches = screen.runs()[6].filter(run => run.text == "██")
  expect swatches.map(run => hex(run.style.color)) == used.map(cloth => cloth.hex())
}

// Terminals with fewer colors

test "on any terminal, a fabric's swatch looks like its patches" {
  // Each fabric divides into the next, so each level of this quilt is one plain fabric.
  var text = ""
  letters = ["e", "d", "c", "b", "a"]
  for i, letter in letters {
    next = letters[(i + 1) % 5]
    text.add("fabric {letter} #{i}02{i}f{i} Blue\nsquare {letter} = {next} {next} {next} {next}\n")
    text.add("triangle {letter} = {next} {next} {next}\n")
  }

  var app = App.new([notation.parse(text)], Place.new(each(0..5), 0, 0))
  support: ColorSupport = each(:true_color, :ansi256, :ansi16, :no_color, :plain)
  screen = play(edit app, " ", (40, 8), support: support)
  if support is :no_color | :plain {
    mark = screen.text().lines()[3].pad_end(1).char_list()[0]
    expect screen.text().contains("64 pieces: [{mark}] 64 Blue")
  } else {
    swatches = screen.runs()[6].filter(run => run.text == "██")
    expect swatches.map(run => run.style.color) == [screen.runs()[3][0].style.background]
  }
}

test "with 16 colors, fabrics that are out of view still keep their colors from the others" {
  // Each level of this quilt is one plain fabric.
  recipe = notation.parse("""
    fabric a #ffc0cb Pink
    fabric b white White
    square a = b b b b
    triangle a = b b b
    square b = a a a a
    triangle b = a a a
    """)
  var app = App.new([recipe]), seen = Set<(Bool, tui.Color)>()
  for keys in [" ", "+", "Lj", "-", "-", "o"] {
    screen = play(edit app, keys, (40, 8), support: :ansi16)
    seen.add((screen.text().contains("Pink"), screen.runs()[3][0].style.background))
  }

  expect seen.size == 2 and seen.has((true, :magenta)) and seen.has((false, :white))
}
