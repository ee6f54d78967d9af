// What each key does. finding.tests has f and b.
import io
import system { FakeDisk }
import ./book
import ./invent
import ./measures { SquareSize }
import ./presses { Press }
import ./screen { main_keys }
import ./sessions { frame_after, picture_after, play, screen_after }

with Fs, Disk, FileInfo, FileControl = FakeDisk.new()

// Roaming and zooming

test "each key does what the list of keys says" {
  (keys, heading) = each(
    ("h", "at 2, 3"),
    ("\x1b[D", "at 2, 3"),
    ("H", "at -5, 3"),
    ("\x1b[1;2D", "at -5, 3"),
    ("j", "at 3, 4"),
    ("\x1b[B", "at 3, 4"),
    ("J", "at 3, 11"),
    ("\x1b[1;2B", "at 3, 11"),
    ("k", "at 3, 2"),
    ("\x1b[A", "at 3, 2"),
    ("K", "at 3, -5"),
    ("\x1b[1;2A", "at 3, -5"),
    ("l", "at 4, 3"),
    ("\x1b[C", "at 4, 3"),
    ("L", "at 11, 3"),
    ("\x1b[1;2C", "at 11, 3"),
    ("+", "level 1 at 6, 6"),
    ("=", "level 1 at 6, 6"),
    ("w", "frame 9×8"),
    ("W", "frame 7×8"),
    ("t", "frame 8×9"),
    ("T", "frame 8×7"),
  )
  expect "{screen_after(keys).lines()[0]} ".contains("{heading} ")
}

test "a step east slides the picture by one cell" {
  (before, after) = (screen_after(" ").lines(), screen_after(" l").lines())
  expect before[1].pad_end(80).char_list()[4..] == after[1].pad_end(80).char_list()[..76]
}

test "a place looks the same by any route" {
  (one, another) = each(
    ("o", "Lj++o"),
    ("lj", "jl"),
    ("L", "llllllll"),
    ("l+", "+ll"),
    ("LL", "----l++++"),
    ("l", "l-----+++++"),
    ("k", "nl]pk["),
  )
  expect picture_after(one) == picture_after(another)
  expect picture_after(one)[1..] != picture_after(one + "l")[1..]
}

type RoutePress = Press where it.is_on_routes
type Route = List<RoutePress> where it.size <= 10

// This would catch anything that's kept from one key to the next, and goes stale.
test "after any keys, the screen is what a newcomer to that address sees" (route: Route) {
  set_time_limit(120s)
  recipes = book.recipes()[..3]
  var app = App.new(recipes)
  screen = play(edit app, route.map(press => press.key).join(""), (60, 16))

  page =
    (route.count(press => press is :next) - route.count(press => press is :previous)).floor_mod(3)
  var newcomer = App { ..App.new([recipes[page]], app.finder.center), scale: app.scale }
  newcomer.resize_frame(app.finder.size.width, app.finder.size.height)
  expect screen.runs()[..15] == play(edit newcomer, "", (60, 16)).runs()[..15]
}

test "a zoom keeps the frame's number of squares, and each recipe keeps its own frame" {
  expect screen_after(each("wT+", "wT--", "wTo", "wTnWWtp")).contains("frame 9×7")
}

test "a zoom first shows the coarser patches at twice the size" {
  (keys, coarser) = each((" +", " ]]"), (" -", " -]]"), (" ++", " +]]"))
  expect frame_after(keys, wait: 100ms).runs()[1..22] == picture_after(coarser)[1..22]
  expect picture_after(keys) == frame_after(keys + "lh", wait: 0s).runs()
}

test "a zoom works at the largest scale" {
  expect frame_after("]".repeat(20) + "+", wait: 100ms).text().contains("level 1")
}

test "] and [ stop at the largest and smallest scales" {
  var app = App.new(book.recipes())
  start = play(edit app, "").runs()
  expect play(edit app, each("]".repeat(20) + "[".repeat(6), "[".repeat(5) + "]")).runs() == start
}

// The frame, and the size of a square

test "the frame grows and shrinks, but never to nothing" {
  expect screen_after("").contains("frame 8×8") and screen_after("wwT").contains("frame 10×7")
  expect screen_after("WT".repeat(20)).contains("frame 1×1")
}

test "w and t stop at 500" {
  (width, height, keys, heading) = each(
    (500, 1, "w", "frame 500×1 "),
    (500, 1, "wW", "frame 499×1 "),
    (499, 1, "wwt", "frame 500×2 "),
    (1, 500, "t", "frame 1×500 "),
    (1, 500, "tT", "frame 1×499 "),
  )
  var app = App.new(book.recipes())
  app.resize_frame(width, height)
  expect play(edit app, keys).text().contains(heading)
}

test "v frames as much as fits on the screen" {
  size = (each(40..48), each(12..16))
  corners = ["┏", "┓", "┗", "┛"]
  expect corners.all(corner => frame_after("v", size).text().contains(corner))
  larger = frame_after(each("vw", "vt"), size).text()
  expect not corners.all(corner => larger.contains(corner))
}

test "v stops at 500 on a side where more would fit, and still fills the other" {
  expect frame_after("[v", (1100, 8)).text().contains("frame 500×3 ")
  expect frame_after("[v", (60, 600)).text().contains("frame 28×500 ")
}

test "space hides the frame, until it's resized" {
  expect screen_after("").contains("┏") and not screen_after(" ").contains("┏")
  expect screen_after("  ").contains("┏") and screen_after(" w").contains("┏")
}

test "> and < change a square's size by a quarter inch, and say so until the next key" {
  expect screen_after("").lines()[0].contains("frame 8×8 (24×24 in)")
  (keys, heading, side) = each(
    (">", "frame 8×8 (26×26 in)", "3¼"),
    ("wT<", "frame 9×7 (24¾×19¼ in)", "2¾"),
    ("<".repeat(9), "frame 8×8 (8×8 in)", "1"),
    ("<".repeat(9) + ">", "frame 8×8 (10×10 in)", "1¼"),
    (">".repeat(37), "frame 8×8 (96×96 in)", "12"),
    (">".repeat(37) + "<", "frame 8×8 (94×94 in)", "11¾"),
  )
  shown = screen_after(keys).lines()
  expect shown[0].contains(heading) and shown[23].trim() == "Each square finishes at {side} in."
  expect screen_after(keys + "l").lines()[23].trim() == main_keys
}

test "a square's size holds across zooms, recipes and copies" {
  expect screen_after(each(">+", ">-", ">n", "n>p", ">o", "f>b")).contains("frame 8×8 (26×26 in)")
}

// Saving

test "s saves the frame, and says so until the next key" {
  expect screen_after("wws").contains("Saved the chart as quilt-1.svg.")
  expect io.read_text("quilt-1.svg").contains("10 by 8 squares")
  expect not screen_after("sl").contains("Saved")
}

test "a chart is the same at any size of square" {
  _ = screen_after("s>>>s")
  expect io.read_text("quilt-2.svg") == io.read_text("quilt-1.svg")
}

test "a chart that can't be saved is reported" {
  Fs.free_bytes = 0
  expect screen_after("s").contains("The chart wasn't saved") and not io.exists("quilt-1.svg")
}

test "m saves a booklet of the frame, and says so until the next key" {
  expect screen_after("ww>m").lines()[23].trim() == "Saved the booklet as quilt-1.html."
  expect io.read_text("quilt-1.html").contains("--square=3.25 --frame=10x8 --at=0,3,3")
  expect not screen_after("ml").contains("Saved") and not io.exists("quilt-1.svg")
}

test "a booklet that can't be saved is reported" {
  Fs.free_bytes = 0
  expect screen_after("m").contains("The booklet wasn't saved: ") and not io.exists("quilt-1.html")
}

test "a booklet stops at 144 inches each way, and a chart doesn't" {
  (width, height, quarters, size) = each(
    (2, 13, 48, "24×156"),
    (13, 2, 48, "156×24"),
    (30, 36, 20, "150×180"),
    (1, 17, 34, "8½×144½"),
    (145, 1, 4, "145×1"),
  )
  var app = App { ..App.new(book.recipes()), square: SquareSize { quarters } }
  app.resize_frame(width, height)
  expect play(edit app, "m").text().lines()[23].trim()
    == "That's {size} in, and a booklet stops at 144 each way."
  expect not io.exists("quilt-1.html")
  expect play(edit app, "s").text().contains("Saved the chart as quilt-1.svg.")
}

// Recipes and sheets

test "a recipe opens at its home, which is the same by any route" {
  expect picture_after("Ln") == picture_after("nLo")
  expect picture_after("h-o+") == picture_after("o+")
}

test "each recipe keeps its own place" {
  expect screen_after("n").contains("Orchard Trellis") and screen_after("p").contains("Vespers")
  expect picture_after("+lnLjp") == picture_after("+l")
  expect picture_after("nLjpn") == picture_after("nLj")
}

test "i invents a recipe, which stays in the book" {
  Random.below.answer_next(42)
  expect screen_after("inp").contains(" No. 42 ")
}

test "i invents the recipe that its number gives" {
  Random.below.answer_next(42)
  var app = App.new(book.recipes())
  expect play(edit app, "i").text().contains(" No. 42 ") and app.quilt.recipe == invent.recipe(42)
}

test "? lists the keys, and r shows the recipe" {
  expect screen_after("?").contains("roam, and go further") and screen_after("?").contains("quit  ")
  expect screen_after("?").contains("> <                 make each square finish larger or smaller")
  expect screen_after("?").contains("m                   make it into a booklet")
  expect screen_after("r").contains("fabric a #1f3a5f Indigo")
  expect picture_after(each("??", "?\x1b", "?l\r", "rr", "rq")) == picture_after("")
}

test "a list of keys that's too tall for the screen scrolls with Page Down and Page Up" {
  (down, up) = ("\x1b[6~".repeat(5), "\x1b[5~".repeat(5))
  (keys, first, last) =
    each(("", "arrows", "space"), (down, "f", "q"), (down + up, "arrows", "space"))
  screen = frame_after("?{keys}", (80, 12)).text()
  listed = all_keys.lines().filter(line => not line.is_empty() and screen.contains(line))
  expect listed[0].starts_with("{first} ") and listed[listed.size - 1].starts_with("{last} ")
}
