// These tests run the real main on a fake terminal. Time is simulated, so waiting takes no time.
// The tests of keyboard.stet and searching.stet use the helpers at the top too.
import extra/tui
import ./booklet_reader { sheets_of, way_back_to }
import ./chart_reader { Printout }
import ./samples { all_red_text, lost_motif_text }

with main

pub fn run_program() -> u8 { main() }

pub fn set_arguments(line: Str) { Env.arguments = line.words().map(word => Text(word)) }

// Returns what the terminal shows after all that the program has drawn so far.
pub fn shown() -> tui.Frame {
  var pane = tui.Pane.new(Terminal.columns, Terminal.rows, 0)
  _ = pane.push(Stdout.out.cut_bytes("\x1b[?1049l").0)  // That code leaves the full screen.
  pane.frame(0)
}

// Runs the program to its end, and returns what it shows after each of these waits in turn.
pub fn screens_after(waits: [Duration]) -> List<tui.Frame> {
  (code, screens) = tasks.all(main, () => waits.map(wait => {
    _ = tasks.sleep(wait)
    shown()
  }))

  expect code == 0
  screens
}

pub fn last_line(screen: tui.Frame) -> Text { screen.text().lines()[screen.rows - 1].trim() }

// Starting and ending

test "the example in README.md runs as shown" {
  run_as_written()
  (Env.vars["TERM"], Env.vars["COLORTERM"]) = ("xterm-256color", "truecolor")
  for i, key in ["f", "s", "m", "q"] { Stdin.after(2s * (i + 1), key) }
  screens = screens_after([1s, 2s, 2s, 2s])
  opening = screens[0].text().lines().map(line => Text(line.trim()))
  expect opening[0]
    == "Evening Star                            frame 8×8 (24×24 in)  level 0 at 51, 3"
  expect opening[22] == "112 pieces: ██ 16 Indigo  ██ 48 Muslin  ██ 48 Cheddar"
  expect screens[1].text().lines()[0].contains("level 0 at 35, 19")
  expect screens[1..].map(screen => last_line(screen)) == [
    "Copy 1 is 16 west and 16 south. Press b to go back.",
    "Saved the chart as quilt-1.svg.",
    "Saved the booklet as quilt-1.html.",
  ]
  expect sheets_of(io.read_text("quilt-1.html"))[1].rows()[..3]
    == [["", "Indigo", "⅛ yard"], ["", "Muslin", "⅜ yard"], ["", "Cheddar", "½ yard"]]
}

test "q quits, and the terminal is put back" {
  // If the q were lost, the program would rightly keep running.
  run_as_written()
  Stdin.after(2s, "q")
  expect main() == 0 and Terminal.mode is :normal
  expect Stdout.out.contains("quit") and not Stdout.out.contains("\x1b[?1006h")
}

test "Ctrl-C isn't a success" {
  run_as_written()
  Stdin.after(1s, "\x03")
  expect main() == 130
}

test "the terminal is put back after SIGTERM" {
  run_as_written()  // If the signal were lost, the program would rightly keep running.
  Signals.after(1s, :term)
  _ = main()
  expect Terminal.mode is :normal and Signals.exit_signal == :term
}

test "the program says so if there's no terminal" {
  Terminal.attached = false
  expect main() == 1 and Log.lines.any(line => line.contains("can't use the terminal"))
}

// Recipes, and --print

const plain = "name Ours\n{all_red_text}"

test "the program opens a recipe at an address" {
  run_as_written()
  io.save("ours.txt", plain)
  Env.arguments = ["ours.txt", "--at", "-2,14,-9"]
  Stdin.after(1s, "sq")
  expect main() == 0 and Stdout.out.contains("Ours")
  expect io.read_text("quilt-1.svg").contains("--at=-2,14,-9")
}

test "a recipe that's missing or wrong is reported" {
  io.save("wrong.txt", plain.replace("a a a a", "a b a a"))
  io.save("empty.txt", "")
  (file, message) = each(
    ("missing.txt", "quilt: can't read the recipe"),
    ("wrong.txt", "quilt: line 3 of the recipe: expected a fabric's letter, but found \"b\""),
    ("empty.txt", "quilt: the recipe has no fabrics"),
  )
  Env.arguments = [file]
  expect main() == 2 and Log.lines.any(line => line.contains(message))
}

test "a blank quilt opens with a notice and can be saved, and --print says nothing of it" {
  run_as_written()
  io.save("ours.txt", lost_motif_text)
  Env.arguments = ["--print", "ours.txt"]
  expect main() == 0 and Stdout.out == lost_motif_text.bytes and Log.lines.is_empty()

  Env.arguments = ["ours.txt"]
  Stdin.after(1s, "sq")
  expect main() == 0 and Stdout.out.contains("This recipe makes a blank quilt. It's all White.")
  expect io.exists("quilt-1.svg")
}

test "--invent starts with the recipe that has that number" {
  Env.arguments = ["--invent", "7", "--print"]
  expect main() == 0 and Stdout.out == notation.write(invent.recipe(7)).bytes
}

test "--invent doesn't go with a recipe" {
  Env.arguments = ["--invent", "7", "ours.txt"]
  expect main() == 2 and Log.lines.any(line => line.contains("not both"))
}

test "--print needs no terminal" {
  Terminal.attached = false
  io.save("ours.txt", plain)
  Env.arguments = ["--print", "ours.txt"]
  expect main() == 0 and Stdout.out == plain.bytes
}

test "--print fails if its output is lost" {
  Env.arguments = ["--print"]
  Stdout.lost = true
  expect main() == 1
}

// The other options

test "a wrong option is refused" {
  Env.arguments = each("--at=1,2", "--at=1000000000000000001,0,0", "--invent=-1", "--zoom")
    .words()
    .map(word => Text(word))
  expect main() == 2
}

test "an address alone opens a frame of 8 by 8" {
  run_as_written()
  set_arguments("--at=0,51,3")
  Stdin.after(1s, "sq")
  expect main() == 0 and Stdout.out.contains("frame 8×8") and Stdout.out.contains("112 pieces")
  expect Printout.read(io.read_text("quilt-1.svg")).way_back().1 == "--frame=8x8 --at=0,51,3"
}

test "--frame goes with anything, and is just like resizing by keys" {
  run_as_written()
  set_time_limit(120s)
  io.save("ours.txt", plain)
  others = each("", "ours.txt", "--invent=7", "--at=2,-14,9")
  keys = each("s", "+ons")
  set_arguments(others)
  Stdin.after(1s, "wwwTTT{keys}q")
  expect main() == 0

  set_arguments("--frame 11x5 {others}")
  Stdin.after(1s, "{keys}q")
  expect main() == 0 and io.read_text("quilt-2.svg") == io.read_text("quilt-1.svg")
  expect io.read_text("quilt-2.svg").contains("11 by 5 squares")
}

test "a wrong frame is refused with its form and range, even with --print" {
  size = each("0x8", "8x501", "-3x8", "8", "8x8x8", "8.5x8", "501x8", "8x0", "+8x8", "8X8", "x", "")
  set_arguments("--frame={size} {each("", "--print")}")
  expect main() == 2 and Stdout.out.is_empty()
  expect Log.lines.any(line => line.contains("WxH") and line.contains("from 1 to 500"))
}

test "--print ignores a frame that's right" {
  set_arguments("--print --frame={each("1x1", "500x500")}")
  expect main() == 0 and Stdout.out == notation.write(book.recipes()[0]).bytes
}

test "--square sets the finished size, and the keys stop at its limits" {
  run_as_written()
  (options, keys, heading) = each(
    ("--square=1.75 --frame=2x12 --at=0,37,10", "", "frame 2×12 (3½×21 in)"),
    ("--square 1", "<", "frame 8×8 (8×8 in)"),
    ("--square 12", ">", "frame 8×8 (96×96 in)"),
  )
  set_arguments(options)
  Stdin.after(1s, "{keys}q")
  expect main() == 0 and Stdout.out.contains(heading)
}

test "a wrong square is refused with its range and step, even with --print" {
  size = each("0.75", "12.25", "2.3", "-3", "3in", "nan", "2.251", "+3", "1e1", "3.0.0", ".", "3½")
  set_arguments("--square{each("=", " ")}{size} {each("", "--print")}")
  expect main() == 2 and Stdout.out.is_empty()
  expect Log.lines.any(line => line.contains("from 1 to 12, in steps of 0.25"))
}

test "--print ignores a square that's right" {
  set_arguments("--print --square={each("1", "12.00")}")
  expect main() == 0 and Stdout.out == notation.write(book.recipes()[0]).bytes
}

// The way back from a chart or a booklet

// Checks that quilt-1.svg's way back, and no key but s, saves the same bytes again.
fn expect_a_way_back() {
  first = io.read_text("quilt-1.svg")
  (recipe, options) = Printout.read(first).way_back()
  io.save("ours.txt", recipe)
  set_arguments("ours.txt {options}")
  Stdin.after(1s, "sq")
  expect main() == 0 and io.read_text("quilt-2.svg") == first
}

test "a chart's recipe and options lead back to the same chart" {
  run_as_written()
  set_time_limit(120s)
  route: Text = each("", "nLj--k", "H" + "+k".repeat(400), "ih+f", "wTTTLj+", "[v-", "Wttffb")
  Stdin.after(1s, "{route}sq")
  expect main() == 0
  expect_a_way_back()
}

test "a chart from the last level that an address may name leads back to itself" {
  run_as_written()
  (start, key) = each(("999999999999999999", "+"), ("-999999999999999999", "-"))
  set_arguments("--frame=3x2 --at={start},-5,4")
  Stdin.after(1s, "{key}sq")
  expect main() == 0 and io.read_text("quilt-1.svg").contains("1000000000000000000,")
  expect_a_way_back()
}

test "the chart of a copy that's turned on its side leads back to itself" {
  run_as_written()
  set_time_limit(120s)
  set_arguments("--frame=12x2 --at=0,60,5")
  Stdin.after(1s, "fsq")
  expect main() == 0
  page = Printout.read(io.read_text("quilt-1.svg"))
  expect page.pieces.size == 38 and page.way_back().1 == "--frame=2x12 --at=0,37,10"
  expect_a_way_back()
}

test "a chart has the options that it was opened with" {
  run_as_written()
  set_time_limit(120s)
  set_arguments("--frame=30x36 --at=0,51,3")
  Stdin.after(1s, "sq")
  expect main() == 0 and Stdout.out.contains("Evening Star") and Stdout.out.contains("frame 30×36")
  page = Printout.read(io.read_text("quilt-1.svg"))
  expect page.pieces.size == 1647 and page.way_back().1 == "--frame=30x36 --at=0,51,3"
  expect ["a: Indigo", "b: Muslin", "c: Cheddar"].map(title => page.entry(title, "Pieces"))
    == ["745", "259", "643"]
}

test "an address alone makes the same chart once its frame is resized" {
  run_as_written()
  set_time_limit(120s)
  Stdin.after(1s, "wTTTLj+sq")
  expect main() == 0
  first = io.read_text("quilt-1.svg")

  set_arguments(Printout.read(first).way_back().1.trim_prefix("--frame=9x5"))
  Stdin.after(1s, "swTTTsq")
  expect main() == 0 and io.read_text("quilt-2.svg").contains("8 by 8 squares")
  expect io.read_text("quilt-3.svg") == first
}

test "a booklet's recipe and options lead back to the same booklet" {
  run_as_written()
  set_time_limit(120s)
  (start, route) = each(
    ("--square=1.75 --frame=2x12 --at=0,37,10", ""),
    ("--square=12 --frame=2x12 --at=0,37,10", ""),
    ("--square=12 --frame=12x2 --at=0,60,5", "f"),
    ("", "n>Lj--k>wT"),
    ("", "i<<h+f"),
  )
  set_arguments(start)
  Stdin.after(1s, "{route}mq")
  expect main() == 0
  first = io.read_text("quilt-1.html")
  (recipe, options) = way_back_to(first)
  expect options == start or not route.is_empty()

  io.save("ours.txt", recipe)
  set_arguments("ours.txt {options}")
  Stdin.after(1s, "mq")
  expect main() == 0
  expect io.read_text("quilt-2.html") == first and io.read_text("quilt-1.html") == first
}

test "a bed quilt's booklet has its size, and the options that it was opened with" {
  run_as_written()
  set_time_limit(120s)
  set_arguments("--frame=30x36 --at=0,51,3")
  Stdin.after(1s, "mq")
  expect main() == 0 and Stdout.out.contains("frame 30×36 (90×108 in)")
  expect way_back_to(io.read_text("quilt-1.html")).1 == "--square=3 --frame=30x36 --at=0,51,3"
}

// Colors that the environment chooses

test "NO_COLOR leaves the screen without colors, but not the chart" {
  run_as_written()
  has_color = each(true, false)
  (Env.vars["TERM"], Env.vars["COLORTERM"]) = ("xterm-256color", "truecolor")
  if not has_color { Env.vars["NO_COLOR"] = "1" }
  Stdin.after(1s, "sq")
  expect main() == 0 and Stdout.out.contains("2;31;58;95") == has_color
  expect Stdout.out.contains("░") != has_color
  expect Printout.read(io.read_text("quilt-1.svg")).pieces.any(piece => piece.fill == "#1f3a5f")
}

fn evening_star_in(a: Str, b: Str, c: Str) -> Text {
  rules = notation.write(book.recipes()[0]).lines().filter(line => not line.starts_with("fabric"))
  "fabric a {a}\nfabric b {b}\nfabric c {c}\n{rules.join("\n")}"
}

test "with 16 colors, swatches and patches are roughly the recipe's colors" {
  run_as_written()
  (recipe, counts, expected) = each(
    (
      evening_star_in("red Red", "white White", "blue Blue"),
      "██ 16 Red  ██ 48 White  ██ 48 Blue",
      "red white blue",
    ),
    (evening_star_in("#ffc0cb Pink", "white White", "red Red"), "16 Pink", "magenta white red"),
    (evening_star_in("red Red", "white White", "red Scarlet"), "48 Scarlet", "red white yellow"),
    (notation.write(book.recipes()[0]), "48 Cheddar", "blue white yellow"),
    (notation.write(book.recipes()[1]), "Pine", "green white red yellow"),
  )
  io.save("ours.txt", recipe)

  // Orchard Trellis has no Apple in its first frame, and so no swatch for it.
  set_arguments(if recipe.contains("Apple") { "ours.txt --frame=18x9" } else { "ours.txt" })
  Env.vars["TERM"] = each("xterm", "screen", "linux")
  Stdin.after(1s, " ")
  Stdin.after(2s, "q")
  expect main() == 0 and shown().text().lines()[22].contains(counts)

  rows = shown().runs()
  swatches = rows[22].filter(run => run.text == "██").map(run => run.style.color)
  expect swatches.map(color => "{color}").join(" ") == expected
  patches = rows[1..22].flat_map(row => row.map(run => run.style.background))
  expect Set.of(patches) == Set.of(swatches)
}

test "with 16 colors, eight fabrics get basic colors, and nine get shades and letters" {
  run_as_written()
  letters = each("defgh", "defghi")
  extras = letters.char_list()
    .map(x => "fabric {x} red Extra\nsquare {x} = a a a a\ntriangle {x} = a a a\n")
  io.save("ours.txt", notation.write(book.recipes()[0]) + extras.join(""))
  set_arguments("ours.txt --at=0,51,3")
  Env.vars["TERM"] = "xterm"
  Stdin.after(1s, "q")
  expect main() == 0
  if letters == "defgh" {
    swatches = shown().runs()[22].filter(run => run.text == "██")
    expect swatches.map(run => run.style.color) == [:blue, :white, :yellow]
  } else {
    expect shown().text().lines()[22].trim_end()
      == " 112 pieces: [ ] 16 Indigo  [█] 48 Muslin  [░] 48 Cheddar"
  }
}
