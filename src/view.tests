// A Session runs the view with no terminal.
import io
import system { FakeDisk }
import ./book
import ./chart
import ./chart_reader { Printout }
import ./invent
import ./measures { SquareSize }
import ./patch { Corner, Fabric, Side }
import ./place { Area, Place }
import ./presses { Press }
import ./quilt { Quilt }
import ./samples { all_red_text, any_quilt, lone_square, lost_motif_text, sparse_recipe }
import ./screen { main_keys }

with Fs, Disk, FileInfo, FileControl = FakeDisk.new()

fn frame_after(keys: Str, size: (Int, Int) = (80, 24), wait: Duration = 1s) -> tui.Frame {
  var app = App.new(book.recipes(), Place.new(0, 3, 3))
  play(edit app, keys, size, wait)
}

fn play(
  edit app: App,
  keys: Str,
  size: (Int, Int) = (80, 24),
  wait: Duration = 1s,
  support: ColorSupport = :true_color,
) -> tui.Frame {
  var session = ui.Session.new(size)
  session.send_keys(keys)
  _ = session.render((edit provider) => with ui.View = edit provider { show(edit app, support) })
  session.advance(wait)
  session.render((edit provider) => with ui.View = edit provider { show(edit app, support) })
}

fn screen_after(keys: Str) -> Text { frame_after(keys).text() }

// Returns the screen with its colors.
fn picture_after(keys: Str) -> List<List<tui.Run>> { frame_after(keys).runs() }

test "the screen says which quilt it is, and where" {
  expect screen_after("").contains("Evening Star") and screen_after("").contains("level 0 at 3, 3")
  expect screen_after("lllk").contains("level 0 at 6, 2")
  expect screen_after("\x1b[D\x1b[1;2B").contains("level 0 at 2, 11")
  expect screen_after("-").contains("level -1 at 2, 2")
  expect screen_after("H" + "+".repeat(40)).contains("level 40 at -…")
}

test "the opening screen has room for all its hints, and they mention booklets" {
  expect screen_after("").lines()[23].trim()
    == "arrows roam  +/- zoom  f find  s chart  m booklet  i invent  ? keys  q quit"
}

test "a place looks the same by any route" {
  (one, another) = each(
    ("o", "Lj++o"),
    ("lj", "jl"),
    ("L", "llllllll"),
    ("l+", "+ll"),
    ("LL", "----l++++"),
    ("l", "l-----+++++"),
    ("k", "nl]pk["),
  )
  expect picture_after(one) == picture_after(another)
  expect picture_after(one)[1..] != picture_after(one + "l")[1..]
}

test "a step east slides the picture by one cell" {
  (before, after) = (screen_after(" ").lines(), screen_after(" l").lines())
  expect before[1].pad_end(80).char_list()[4..] == after[1].pad_end(80).char_list()[..76]
}

test "the quilt fills a screen of any size, at any scale" {
  (columns, rows) = (each(0, 1, 7, 81), each(0, 1, 5, 25))
  screen = frame_after(" [" + "]".repeat(each(0, 2, 9)), (columns, rows))
  for row in 1..rows - 2 {
    colored = screen.runs()[row].filter(run => run.style.background is :rgb(_, _, _))
    expect colored.sum(run => run.text.char_count()) == columns
  }
}

test "] and [ stop at the largest and smallest scales" {
  var app = App.new(book.recipes())
  start = play(edit app, "").runs()
  expect play(edit app, each("]".repeat(20) + "[".repeat(6), "[".repeat(5) + "]")).runs() == start
}

test "the frame grows and shrinks, but never to nothing" {
  expect screen_after("").contains("frame 8×8") and screen_after("wwT").contains("frame 10×7")
  expect screen_after("WT".repeat(20)).contains("frame 1×1")
}

test "w and t stop at 500" {
  (width, height, keys, heading) = each(
    (500, 1, "w", "frame 500×1 "),
    (500, 1, "wW", "frame 499×1 "),
    (499, 1, "wwt", "frame 500×2 "),
    (1, 500, "t", "frame 1×500 "),
    (1, 500, "tT", "frame 1×499 "),
  )
  var app = App.new(book.recipes())
  app.resize_frame(width, height)
  expect play(edit app, keys).text().contains(heading)
}

test "v stops at 500 on a side where more would fit, and still fills the other" {
  expect frame_after("[v", (1100, 8)).text().contains("frame 500×3 ")
  expect frame_after("[v", (60, 600)).text().contains("frame 28×500 ")
}

test "> and < change a square's size by a quarter inch, and say so until the next key" {
  expect screen_after("").lines()[0].contains("frame 8×8 (24×24 in)")
  (keys, heading, side) = each(
    (">", "frame 8×8 (26×26 in)", "3¼"),
    ("wT<", "frame 9×7 (24¾×19¼ in)", "2¾"),
    ("<".repeat(9), "frame 8×8 (8×8 in)", "1"),
    ("<".repeat(9) + ">", "frame 8×8 (10×10 in)", "1¼"),
    (">".repeat(37), "frame 8×8 (96×96 in)", "12"),
    (">".repeat(37) + "<", "frame 8×8 (94×94 in)", "11¾"),
  )
  shown = screen_after(keys).lines()
  expect shown[0].contains(heading) and shown[23].trim() == "Each square finishes at {side} in."
  expect screen_after(keys + "l").lines()[23].trim() == main_keys
}

test "a square's size holds across zooms, recipes and copies" {
  expect screen_after(each(">+", ">-", ">n", "n>p", ">o", "f>b")).contains("frame 8×8 (26×26 in)")
}

test "a chart is the same at any size of square" {
  _ = screen_after("s>>>s")
  expect io.read_text("quilt-2.svg") == io.read_text("quilt-1.svg")
}

test "space hides the frame, until it's resized" {
  expect screen_after("").contains("┏") and not screen_after(" ").contains("┏")
  expect screen_after("  ").contains("┏") and screen_after(" w").contains("┏")
}

test "v frames as much as fits on the screen" {
  size = (each(40..48), each(12..16))
  corners = ["┏", "┓", "┗", "┛"]
  expect corners.all(corner => frame_after("v", size).text().contains(corner))
  larger = frame_after(each("vw", "vt"), size).text()
  expect not corners.all(corner => larger.contains(corner))
}

test "the pieces in the frame are counted as the user goes" {
  line = screen_after(each("", "WT", "v")).lines()[22]
  numbers = line.words().filter_map(word => word.to_int())
  expect line.contains("pieces:") and line.contains("Indigo") and numbers[0] == numbers[1..].sum()
}

test "counts that don't fit on their line end in an ellipsis" {
  var app = App.new(book.recipes())
  expect play(edit app, "", (40, 24)).text().lines()[22]
    == " 112 pieces: ██ 16 Indigo  ██ 48 Muslin…"
}

test "s saves the frame, and says so until the next key" {
  expect screen_after("wws").contains("Saved the chart as quilt-1.svg.")
  expect io.read_text("quilt-1.svg").contains("10 by 8 squares")
  expect not screen_after("sl").contains("Saved")
}

test "a chart that can't be saved is reported" {
  Fs.free_bytes = 0
  expect screen_after("s").contains("The chart wasn't saved") and not io.exists("quilt-1.svg")
}

test "m saves a booklet of the frame, and says so until the next key" {
  expect screen_after("ww>m").lines()[23].trim() == "Saved the booklet as quilt-1.html."
  expect io.read_text("quilt-1.html").contains("--square=3.25 --frame=10x8 --at=0,3,3")
  expect not screen_after("ml").contains("Saved") and not io.exists("quilt-1.svg")
}

test "a booklet that can't be saved is reported" {
  Fs.free_bytes = 0
  expect screen_after("m").contains("The booklet wasn't saved: ") and not io.exists("quilt-1.html")
}

test "a booklet stops at 144 inches each way, and a chart doesn't" {
  (width, height, quarters, size) = each(
    (2, 13, 48, "24×156"),
    (13, 2, 48, "156×24"),
    (30, 36, 20, "150×180"),
    (1, 17, 34, "8½×144½"),
    (145, 1, 4, "145×1"),
  )
  var app = App { ..App.new(book.recipes()), square: SquareSize { quarters } }
  app.resize_frame(width, height)
  expect play(edit app, "m").text().lines()[23].trim()
    == "That's {size} in, and a booklet stops at 144 each way."
  expect not io.exists("quilt-1.html")
  expect play(edit app, "s").text().contains("Saved the chart as quilt-1.svg.")
}

test "f goes to a copy, which takes the same pieces, and b comes back" {
  start = each("", "Ljw", "+++TT")
  (before, after) = (screen_after(start).lines(), screen_after(start + "f").lines())
  expect after[23].starts_with(" Copy 1 is ") and after[22] == before[22] and after[0] != before[0]
  expect picture_after(start + "fb") == picture_after(start)
  expect picture_after(start + "ff+lbb") == picture_after(start)
}

test "pressing f again never returns to an earlier copy, until the frame is moved" {
  headings = [0, 1, 2, 3, 4].map(count => Text(screen_after("f".repeat(count)).lines()[0]))
  expect Set.of(headings).size == 5
  expect screen_after("fff").contains("Copy 3 is") and screen_after("ff+f").contains("Copy 1 is")
}

test "f doesn't repeat itself far from home, where an address doesn't fit in an Int" {
  set_time_limit(120s)
  far = each("100000000000000000000", "-100000000000000000000")
  address = each("70,{far},0", "70,0,{far}", "70,{far},{far}")
  var app = App.new(book.recipes(), Place.read(address) else panic("it's an address"))
  var covered = Set<Text>()
  for count in 0..=4 {
    if count > 0 {
      expect play(edit app, "f").text().contains("Copy {count} is")
    }

    covered.extend(List.filled_by(64, i => "{app.finder.frame().top_left.moved(i % 8, i / 8)}"))
  }

  expect covered.size == 5 * 64
}

test "a frame that's put back before the next f counts as not moved" {
  var app = App.new(book.recipes())
  shown = play(edit app, each("flhf", "fwWf")).text().lines()
  expect shown[23].trim() == "Copy 2 is 48 north. Press b to go back."
  expect shown[0].contains("level 0 at 35, -29")
}

test "f starts afresh once the frame is moved, and b can't go back past that" {
  var app = App.new(book.recipes())
  found = play(edit app, "flf").text().lines()
  expect found[23].trim() == "Copy 1 is 15 east and 15 north, turned right. Press b to go back."
  expect found[0].contains("level 0 at 51, 4")
  expect play(edit app, "b").text().lines()[0].contains("level 0 at 36, 19")
  stuck = play(edit app, "b").text().lines()
  expect stuck[0].contains("level 0 at 36, 19")
  expect stuck[23].trim() == "There's no earlier copy to go back to."
}

test "f after b goes on from there, and f shows a hidden frame" {
  expect picture_after("fffbbf") == picture_after("ff")
  expect picture_after(" f") == picture_after("f")
}

test "b says so when there's nowhere to go" {
  expect screen_after(each("b", "fbb", "fnb")).contains("There's no earlier copy")
}

test "i invents a recipe, which stays in the book" {
  Random.below.answer_next(42)
  expect screen_after("inp").contains(" No. 42 ")
}

test "i invents the recipe that its number gives" {
  Random.below.answer_next(42)
  var app = App.new(book.recipes())
  expect play(edit app, "i").text().contains(" No. 42 ") and app.quilt.recipe == invent.recipe(42)
}

test "a recipe opens at its home, which is the same by any route" {
  expect picture_after("Ln") == picture_after("nLo")
  expect picture_after("h-o+") == picture_after("o+")
}

test "each recipe keeps its own place" {
  expect screen_after("n").contains("Orchard Trellis") and screen_after("p").contains("Vespers")
  expect picture_after("+lnLjp") == picture_after("+l")
  expect picture_after("nLjpn") == picture_after("nLj")
}

test "? lists the keys, and r shows the recipe" {
  expect screen_after("?").contains("roam, and go further") and screen_after("?").contains("quit  ")
  expect screen_after("?").contains("> <                 make each square finish larger or smaller")
  expect screen_after("?").contains("m                   make it into a booklet")
  expect screen_after("r").contains("fabric a #1f3a5f Indigo")
  expect picture_after(each("??", "?\x1b", "?l\r", "rr", "rq")) == picture_after("")
}

test "a list of keys that's too tall for the screen scrolls with Page Down and Page Up" {
  (down, up) = ("\x1b[6~".repeat(5), "\x1b[5~".repeat(5))
  (keys, first, last) =
    each(("", "arrows", "space"), (down, "f", "q"), (down + up, "arrows", "space"))
  screen = frame_after("?{keys}", (80, 12)).text()
  listed = all_keys.lines().filter(line => not line.is_empty() and screen.contains(line))
  expect listed[0].starts_with("{first} ") and listed[listed.size - 1].starts_with("{last} ")
}

test "a zoom first shows the coarser patches at twice the size" {
  (keys, coarser) = each((" +", " ]]"), (" -", " -]]"), (" ++", " +]]"))
  expect frame_after(keys, wait: 100ms).runs()[1..22] == picture_after(coarser)[1..22]
  expect picture_after(keys) == frame_after(keys + "lh", wait: 0s).runs()
}

test "a zoom works at the largest scale" {
  expect frame_after("]".repeat(20) + "+", wait: 100ms).text().contains("level 1")
}

test "f says so if there's no copy, and stays where it is" {
  var app = App.new([lone_square().recipe], Place.new(0, 0, 0))
  app.find_copy()
  expect app.notice == "There's no copy within 256 squares."
    and app.finder.center == Place.new(0, 0, 0)
}

type Small = Int where 1 <= it <= 5

// Opens a sample quilt, with a frame of this size.
fn sample_app(seed: Int, width: Small, height: Small) -> App {
  var app = App.new([any_quilt(seed).recipe], Place.new(2, seed, -7))
  app.resize_frame(width, height)
  app
}

fn hex(color: tui.Color) -> Text {
  :rgb(red, green, blue) = color else panic("it isn't a full color")
  "#{red.hex(2)}{green.hex(2)}{blue.hex(2)}"
}

// The colors of each framed cell's top, right, bottom and left, as the user sees them.
type Sight = List<List<List<Text>>>

// This is for a scale of 4, where a cell is eight characters by four. The ones that are read here
// touch no diagonal, so each is a single color.
fn inside_border(screen: tui.Frame) -> Sight {
  shown =
    screen.runs().map(runs => runs.flat_map(run => run.text.char_list().map(c => (c, run.style))))
  top = shown.find_where(line => line.any(c => c.0 == '┏')) else panic("there's no border")
  bottom = shown.find_where(line => line.any(c => c.0 == '┗')) else panic("it isn't closed")
  left = shown[top].find_where(c => c.0 == '┏') else panic("it was just found")
  right = shown[top].find_where(c => c.0 == '┓') else panic("it isn't closed")
  wedges: List<(Int, Int)> = [(4, 0), (7, 2), (3, 3), (0, 1)]
  List.filled_by((bottom - top - 1) / 4, y => List.filled_by((right - left - 1) / 8, x => {
    wedges.map(
      ((column, row)) => hex(shown[top + 1 + 4 * y + row][left + 1 + 8 * x + column].1.background)
    )
  }))
}

fn on_chart(page: Printout, width: Small, height: Small) -> Sight {
  ruler = page.ruler(width)
  wedges: List<(F64, F64)> = [(0.5, 0.1), (0.9, 0.5), (0.5, 0.9), (0.1, 0.5)]
  List.filled_by(height, y => List.filled_by(width, x => wedges.flat_map(((east, south)) => {
    page.fills_at(ruler.on_page(F64(x) + east, F64(y) + south))
  })))
}

test "the saved chart has the colors that were inside the border" (
  seed: Int,
  width: Small,
  height: Small,
) {
  var app = sample_app(seed, width, height)
  screen = play(edit app, "]]-j++hs", (52, 32))
  page = Printout.read(io.read_text("quilt-1.svg"))
  expect on_chart(page, width, height) == inside_border(screen)
}

test "the screen's counts are the chart's, each after its own fabric's swatch" (
  seed: Int,
  width: Small,
  height: Small,
) {
  var app = sample_app(seed, width, height)
  screen = play(edit app, "", (100, 8))
  page = Printout.read(chart.draw(app.quilt, app.finder))
  used =
    app.quilt.recipe.cloths.filter(cloth => page.pieces.any(piece => piece.fill == cloth.hex()))
  counts =
    used.map(cloth => "██ {page.entry("{cloth.letter}: {cloth.name}", "Pieces")} {cloth.name}")
  total = if page.pieces.size == 1 { "1 piece" } else { "{page.pieces.size} pieces" }
  expect screen.text().lines()[6].trim() == "{total}: {counts.join("  ")}"

  swatches = screen.runs()[6].filter(run => run.text == "██")
  expect swatches.map(run => hex(run.style.color)) == used.map(cloth => cloth.hex())
}

test "on any terminal, a fabric's swatch looks like its patches" {
  // Each fabric divides into the next, so each level of this quilt is one plain fabric.
  var text = ""
  letters = ["e", "d", "c", "b", "a"]
  for i, letter in letters {
    next = letters[(i + 1) % 5]
    text.add("fabric {letter} #{i}02{i}f{i} Blue\nsquare {letter} = {next} {next} {next} {next}\n")
    text.add("triangle {letter} = {next} {next} {next}\n")
  }

  var app = App.new([notation.parse(text)], Place.new(each(0..5), 0, 0))
  support: ColorSupport = each(:true_color, :ansi256, :ansi16, :no_color, :plain)
  screen = play(edit app, " ", (40, 8), support: support)
  if support is :no_color | :plain {
    mark = screen.text().lines()[3].pad_end(1).char_list()[0]
    expect screen.text().contains("64 pieces: [{mark}] 64 Blue")
  } else {
    swatches = screen.runs()[6].filter(run => run.text == "██")
    expect swatches.map(run => run.style.color) == [screen.runs()[3][0].style.background]
  }
}

test "with 16 colors, fabrics that are out of view still keep their colors from the others" {
  // Each level of this quilt is one plain fabric.
  recipe = notation.parse("""
    fabric a #ffc0cb Pink
    fabric b white White
    square a = b b b b
    triangle a = b b b
    square b = a a a a
    triangle b = a a a
    """)
  var app = App.new([recipe]), seen = Set<(Bool, tui.Color)>()
  for keys in [" ", "+", "Lj", "-", "-", "o"] {
    screen = play(edit app, keys, (40, 8), support: :ansi16)
    seen.add((screen.text().contains("Pink"), screen.runs()[3][0].style.background))
  }

  expect seen.size == 2 and seen.has((true, :magenta)) and seen.has((false, :white))
}

// After a turn to the right, the left column read upward is the top row, and each left side is on
// top.
fn turned_right(sight: Sight) -> Sight {
  List.filled_by(sight[0].size, x => sight.reversed().map(row => row[x][3..] + row[x][..3]))
}

// Returns what a notice such as "Copy 1 is 2 west and 9 south, turned right." tells the user.
fn told(notice: Str) -> (Int, Int, Int) {
  words = notice.split_in(ascii_set(" ,.")).list()
  var east = 0, south = 0, turns = 0
  for i, word in words {
    distance = words[max(i - 1, 0)].to_int() else 0
    match word {
      "east" => east = distance
      "west" => east = -distance
      "south" => south = distance
      "north" => south = -distance
      "right" => turns = 1
      "halfway" => turns = 2
      "left" => turns = 3
      else => {}
    }
  }

  (east, south, turns)
}

test "a copy is as far away as the notice says, and is turned as it says" {
  set_time_limit(120s)
  var turns_seen = Set<Int>()
  for seed in 0..8 {
    var app = sample_app(seed, 3, 2)
    var sight = inside_border(play(edit app, "]]", (72, 32)))
    for _ in 0..4 {
      from = app.finder.center
      screen = play(edit app, "f", (72, 32))
      (east, south, turns) = told(screen.text().lines()[31])
      expect app.finder.center == from.moved(east, south)
      for _ in 0..turns { sight = turned_right(sight) }
      expect inside_border(screen) == sight
      turns_seen.add(turns)
    }
  }

  expect turns_seen.size == 4
}

test "following the notice with the arrows leads to a copy that's turned on its side" {
  var app = App.new(book.recipes(), Place.new(0, 60, 5))
  app.resize_frame(12, 2)
  shown = play(edit app, "f").text().lines()
  expect shown[0].contains("frame 2×12 (6×36 in)  level 0 at 37, 10")
  expect shown[23].contains("Copy 1 is 23 west and 5 south, turned left.")
}

test "f says so when every copy has been seen, and b still goes back" {
  // Each level has one red square, one green, and two blue ones.
  pair = """
    fabric a red Red
    fabric b white Background
    fabric c green Green
    fabric d blue Blue
    square a = a2 c b b
    square b = b b b b
    square c = d b b d
    square d = b b b b
    triangle a = b b b
    triangle b = b b b
    triangle c = b b b
    triangle d = b b b
    """
  var app = App.new([notation.parse(pair)])
  blue = app.quilt.cells(Area { top_left: Place.new(0, -8, -8), width: 16, height: 16 }).rows
      .flat_map(row => row)
      .find_where(cell => cell.fabric_on(:top) == 3)
    else panic("there's no blue")
  start = Place.new(0, blue % 16 - 8, blue / 16 - 8)
  app.finder.reframe(Area { top_left: start, width: 1, height: 1 })
  expect play(edit app, "f").text().contains("Copy 1 is")
  other = app.finder.center
  expect play(edit app, "f").text().contains("There's no new copy") and app.finder.center == other
  _ = play(edit app, "b")
  expect app.finder.center == start
}

type RoutePress = Press where it.is_on_routes
type Route = List<RoutePress> where it.size <= 10

// This would catch anything that's kept from one key to the next, and goes stale.
test "after any keys, the screen is what a newcomer to that address sees" (route: Route) {
  set_time_limit(120s)
  recipes = book.recipes()[..3]
  var app = App.new(recipes)
  screen = play(edit app, route.map(press => press.key).join(""), (60, 16))

  page =
    (route.count(press => press is :next) - route.count(press => press is :previous)).floor_mod(3)
  var newcomer = App { ..App.new([recipes[page]], app.finder.center), scale: app.scale }
  newcomer.resize_frame(app.finder.width, app.finder.height)
  expect screen.runs()[..15] == play(edit newcomer, "", (60, 16)).runs()[..15]
}

test "each key does what the list of keys says" {
  (keys, heading) = each(
    ("h", "at 2, 3"),
    ("\x1b[D", "at 2, 3"),
    ("H", "at -5, 3"),
    ("\x1b[1;2D", "at -5, 3"),
    ("j", "at 3, 4"),
    ("\x1b[B", "at 3, 4"),
    ("J", "at 3, 11"),
    ("\x1b[1;2B", "at 3, 11"),
    ("k", "at 3, 2"),
    ("\x1b[A", "at 3, 2"),
    ("K", "at 3, -5"),
    ("\x1b[1;2A", "at 3, -5"),
    ("l", "at 4, 3"),
    ("\x1b[C", "at 4, 3"),
    ("L", "at 11, 3"),
    ("\x1b[1;2C", "at 11, 3"),
    ("+", "level 1 at 6, 6"),
    ("=", "level 1 at 6, 6"),
    ("w", "frame 9×8"),
    ("W", "frame 7×8"),
    ("t", "frame 8×9"),
    ("T", "frame 8×7"),
  )
  expect "{screen_after(keys).lines()[0]} ".contains("{heading} ")
}

test "a zoom keeps the frame's number of squares, and each recipe keeps its own frame" {
  expect screen_after(each("wT+", "wT--", "wTo", "wTnWWtp")).contains("frame 9×7")
}

const all_white = "This recipe makes a blank quilt. It's all White."

// Returns the screen's last line after some keys, in a book that starts with this recipe.
fn last_line_of(recipe: Str, keys: Str, start: Place? = none) -> Text {
  var app = App.new([notation.parse(recipe)] + book.recipes(), start)
  play(edit app, keys).text().lines()[23].trim()
}

test "a blank quilt says so when it's opened or turned to, until the next key" {
  expect last_line_of(lost_motif_text, each("", "np", "lpn")) == all_white
  expect last_line_of(lost_motif_text, each("l", "x", "n", "npl", "??")) == main_keys
}

test "a quilt with one red square on each level isn't blank, even where the view is all white" {
  start: Place? = each(none, some(Place.new(0, 1000, 1000)))
  expect last_line_of(notation.write(lone_square().recipe), "", start) == main_keys
}

test "each change that README.md suggests keeps a quilt from being blank" {
  (rule, changed) = each(
    ("square a = a b b b", "square a = a b b a"),
    ("square a = a b b b", "square a = a2 b b b"),
    ("square b = b b b b", "square b = b b a b"),
  )
  expect last_line_of(lost_motif_text.replace(rule, changed), "") == main_keys
}

test "a recipe with only one fabric gets no notice" {
  expect last_line_of(all_red_text, each("", "np")) == main_keys
}

// A plain model. It takes cells from near and far on many levels, and divides them until no new
// kind turns up.
fn fabrics_in(quilt: Quilt) -> List<Fabric> {
  var kinds = List.filled_by(24, i => {
    quilt.cells(Area { top_left: Place.new(-i, i / 2 * 77, -i / 2), width: 1, height: 1 }).at(0, 0)
  })

  var done = 0
  while done < kinds.size {
    for quarter in Corner.all { kinds.push_unique(quilt.recipe.divide(kinds[done], quarter)) }
    done += 1
  }

  Set.of(kinds.flat_map(cell => Side.all.map(side => cell.fabric_on(side)))).keys()
}

test "I'm told that a quilt is blank just when it is, and its recipe has several fabrics" {
  set_time_limit(120s)
  var told_count = 0
  for seed in 0..300 {
    recipe = if seed % 5 == 0 { any_quilt(seed).recipe } else { sparse_recipe(seed) }
    var expected: Text = main_keys
    if fabrics_in(Quilt.new(recipe)) is [only] and recipe.cloths.size > 1 {
      expected = "This recipe makes a blank quilt. It's all {recipe.cloths[only].name}."
      told_count += 1
    }

    // It's opened, turned to afresh, and turned back to.
    var app = App.new([recipe, recipe], Place.new(seed % 7, seed, -1000))
    for keys in ["", "n", "lp"] {
      expect play(edit app, keys, (80, 4)).text().lines()[3].trim() == expected
    }
  }

  expect 30 <= told_count <= 150
}

test "f finds a copy on its side whose address is within 256 squares, though its top left isn't" {
  set_time_limit(120s)
  recipe = notation.parse("""
    fabric a red Red
    fabric b white White
    square a = a2 a/b b b
    triangle a = b\\a b b
    square b = b b1 b b
    triangle b = b b b
    """)
  var app = App.new([recipe], Place.new(0, 94, -60))
  app.resize_frame(12, 144)
  expect play(edit app, "f").text().lines()[23].trim()
    == "Copy 1 is 70 west and 46 south, turned halfway. Press b to go back."
  shown = play(edit app, "f").text().lines()
  expect shown[23].trim() == "Copy 2 is 212 west and 134 south, turned right. Press b to go back."
  expect shown[0].contains("frame 144×12 ") and shown[0].contains("level 0 at -188, 120")

  // No new copy is within 256 squares of that one, so the next comes from the looser search.
  further = play(edit app, "f").text().lines()
  expect further[23].trim()
    == "Copy 3 is 562 west and 358 south, turned halfway. Press b to go back."
  expect further[0].contains("frame 144×12 ") and further[0].contains("level 0 at -750, 478")
}

test "a long frame round a level's one red square has no copy, though it matches on its side" {
  set_time_limit(120s)
  var app = App.new([lone_square().recipe], Place.new(0, 0, 0))
  app.resize_frame(4, 8)
  shown = play(edit app, "f").text().lines()
  expect shown[22].contains(" 1 Red") and shown[23].trim() == "There's no copy within 256 squares."
  expect shown[0].contains("frame 4×8 ") and shown[0].contains("level 0 at 0, 0")
}
