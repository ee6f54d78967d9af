// These tests run the real main on a fake terminal. Time is simulated, so waiting takes no time.
import sim
import sockets { FakeSignals }
import system { FakeDisk, FakeEnv, FakeLog, FakeStdin, FakeStdout }
import unix { FakeTerminal }
import extra/tui
import ./booklet_reader { way_back_to }
import ./chart_reader { Printout }
import ./samples { all_red_text, lost_motif_text }
import ./searching { Search }

with Env = FakeEnv.new(),
  Fs, Disk, FileInfo, FileControl = FakeDisk.new(),
  Log = FakeLog.new(),
  Signals = FakeSignals.new(),
  Stdin = FakeStdin { input: [], stays_open: true },
  Stdout, Console = FakeStdout.new(),
  Terminal = FakeTerminal.new()

test "q quits, and the terminal is put back" {
  // If the q were lost, the program would rightly keep running.
  run_as_written()
  Stdin.after(2s, "q")
  expect main() == 0 and Terminal.mode is :normal
  expect Stdout.out.contains("quit") and not Stdout.out.contains("\x1b[?1006h")
}

test "Ctrl-C isn't a success" {
  run_as_written()
  Stdin.after(1s, "\x03")
  expect main() == 130
}

test "the terminal is put back after SIGTERM" {
  run_as_written()  // If the signal were lost, the program would rightly keep running.
  Signals.after(1s, :term)
  _ = main()
  expect Terminal.mode is :normal and Signals.exit_signal == :term
}

test "it says so if there's no terminal" {
  Terminal.attached = false
  expect main() == 1 and Log.lines.any(line => line.contains("can't use the terminal"))
}

const plain = "name Ours\n{all_red_text}"

test "it opens a recipe at an address" {
  run_as_written()
  io.save("ours.txt", plain)
  Env.arguments = ["ours.txt", "--at", "-2,14,-9"]
  Stdin.after(1s, "sq")
  expect main() == 0 and Stdout.out.contains("Ours")
  expect io.read_text("quilt-1.svg").contains("--at=-2,14,-9")
}

test "--print needs no terminal" {
  Terminal.attached = false
  io.save("ours.txt", plain)
  Env.arguments = ["--print", "ours.txt"]
  expect main() == 0 and Stdout.out == plain.bytes
}

test "a blank quilt opens with a notice and can be saved, and --print says nothing of it" {
  run_as_written()
  io.save("ours.txt", lost_motif_text)
  Env.arguments = ["--print", "ours.txt"]
  expect main() == 0 and Stdout.out == lost_motif_text.bytes and Log.lines.is_empty()

  Env.arguments = ["ours.txt"]
  Stdin.after(1s, "sq")
  expect main() == 0 and Stdout.out.contains("This recipe makes a blank quilt. It's all White.")
  expect io.exists("quilt-1.svg")
}

test "--print fails if its output is lost" {
  Env.arguments = ["--print"]
  Stdout.lost = true
  expect main() == 1
}

test "--invent starts with the recipe that has that number" {
  Env.arguments = ["--invent", "7", "--print"]
  expect main() == 0 and Stdout.out == notation.write(invent.recipe(7)).bytes
}

test "--invent doesn't go with a recipe" {
  Env.arguments = ["--invent", "7", "ours.txt"]
  expect main() == 2 and Log.lines.any(line => line.contains("not both"))
}

test "a recipe that's missing or wrong is reported" {
  io.save("wrong.txt", plain.replace("a a a a", "a b a a"))
  io.save("empty.txt", "")
  (file, message) = each(
    ("missing.txt", "quilt: can't read the recipe"),
    ("wrong.txt", "quilt: line 3 of the recipe: expected a fabric's letter, but found \"b\""),
    ("empty.txt", "quilt: the recipe has no fabrics"),
  )
  Env.arguments = [file]
  expect main() == 2 and Log.lines.any(line => line.contains(message))
}

test "a wrong option is refused" {
  Env.arguments = each("--at=1,2", "--at=1000000000000000001,0,0", "--invent=-1", "--zoom")
    .words()
    .map(word => Text(word))
  expect main() == 2
}

fn set_arguments(line: Str) { Env.arguments = line.words().map(word => Text(word)) }

test "--frame goes with anything, and is just like resizing by keys" {
  run_as_written()
  set_time_limit(120s)
  io.save("ours.txt", plain)
  others = each("", "ours.txt", "--invent=7", "--at=2,-14,9")
  keys = each("s", "+ons")
  set_arguments(others)
  Stdin.after(1s, "wwwTTT{keys}q")
  expect main() == 0

  set_arguments("--frame 11x5 {others}")
  Stdin.after(1s, "{keys}q")
  expect main() == 0 and io.read_text("quilt-2.svg") == io.read_text("quilt-1.svg")
  expect io.read_text("quilt-2.svg").contains("11 by 5 squares")
}

test "a wrong frame is refused with its form and range, even with --print" {
  size = each("0x8", "8x501", "-3x8", "8", "8x8x8", "8.5x8", "501x8", "8x0", "+8x8", "8X8", "x", "")
  set_arguments("--frame={size} {each("", "--print")}")
  expect main() == 2 and Stdout.out.is_empty()
  expect Log.lines.any(line => line.contains("WxH") and line.contains("from 1 to 500"))
}

test "--print ignores a frame that's right" {
  set_arguments("--print --frame={each("1x1", "500x500")}")
  expect main() == 0 and Stdout.out == notation.write(book.recipes()[0]).bytes
}

test "--square sets the finished size, and the keys stop at its limits" {
  run_as_written()
  (options, keys, heading) = each(
    ("--square=1.75 --frame=2x12 --at=0,37,10", "", "frame 2×12 (3½×21 in)"),
    ("--square 1", "<", "frame 8×8 (8×8 in)"),
    ("--square 12", ">", "frame 8×8 (96×96 in)"),
  )
  set_arguments(options)
  Stdin.after(1s, "{keys}q")
  expect main() == 0 and Stdout.out.contains(heading)
}

test "a wrong square is refused with its range and step, even with --print" {
  size = each("0.75", "12.25", "2.3", "-3", "3in", "nan", "2.251", "+3", "1e1", "3.0.0", ".", "3½")
  set_arguments("--square{each("=", " ")}{size} {each("", "--print")}")
  expect main() == 2 and Stdout.out.is_empty()
  expect Log.lines.any(line => line.contains("from 1 to 12, in steps of 0.25"))
}

test "--print ignores a square that's right" {
  set_arguments("--print --square={each("1", "12.00")}")
  expect main() == 0 and Stdout.out == notation.write(book.recipes()[0]).bytes
}

// Checks that quilt-1.svg's way back, and no key but s, saves the same bytes again.
fn expect_a_way_back() {
  first = io.read_text("quilt-1.svg")
  (recipe, options) = Printout.read(first).way_back()
  io.save("ours.txt", recipe)
  set_arguments("ours.txt {options}")
  Stdin.after(1s, "sq")
  expect main() == 0 and io.read_text("quilt-2.svg") == first
}

test "a chart's recipe and options lead back to the same chart" {
  run_as_written()
  set_time_limit(120s)
  route: Text = each("", "nLj--k", "H" + "+k".repeat(400), "ih+f", "wTTTLj+", "[v-", "Wttffb")
  Stdin.after(1s, "{route}sq")
  expect main() == 0
  expect_a_way_back()
}

test "so do those of a chart from the last level that an address may name" {
  run_as_written()
  (start, key) = each(("999999999999999999", "+"), ("-999999999999999999", "-"))
  set_arguments("--frame=3x2 --at={start},-5,4")
  Stdin.after(1s, "{key}sq")
  expect main() == 0 and io.read_text("quilt-1.svg").contains("1000000000000000000,")
  expect_a_way_back()
}

test "so do those of a copy that's turned on its side" {
  run_as_written()
  set_time_limit(120s)
  set_arguments("--frame=12x2 --at=0,60,5")
  Stdin.after(1s, "fsq")
  expect main() == 0
  page = Printout.read(io.read_text("quilt-1.svg"))
  expect page.pieces.size == 38 and page.way_back().1 == "--frame=2x12 --at=0,37,10"
  expect_a_way_back()
}

test "a chart has the options that it was opened with" {
  run_as_written()
  set_time_limit(120s)
  set_arguments("--frame=30x36 --at=0,51,3")
  Stdin.after(1s, "sq")
  expect main() == 0 and Stdout.out.contains("Evening Star") and Stdout.out.contains("frame 30×36")
  page = Printout.read(io.read_text("quilt-1.svg"))
  expect page.pieces.size == 1647 and page.way_back().1 == "--frame=30x36 --at=0,51,3"
  expect ["a: Indigo", "b: Muslin", "c: Cheddar"].map(title => page.entry(title, "Pieces"))
    == ["745", "259", "643"]
}

test "an address alone, as on an older chart, opens a frame of 8 by 8" {
  run_as_written()
  set_arguments("--at=0,51,3")
  Stdin.after(1s, "sq")
  expect main() == 0 and Stdout.out.contains("frame 8×8") and Stdout.out.contains("112 pieces")
  expect Printout.read(io.read_text("quilt-1.svg")).way_back().1 == "--frame=8x8 --at=0,51,3"
}

test "an address alone makes the same chart once its frame is resized" {
  run_as_written()
  set_time_limit(120s)
  Stdin.after(1s, "wTTTLj+sq")
  expect main() == 0
  first = io.read_text("quilt-1.svg")

  set_arguments(Printout.read(first).way_back().1.trim_prefix("--frame=9x5"))
  Stdin.after(1s, "swTTTsq")
  expect main() == 0 and io.read_text("quilt-2.svg").contains("8 by 8 squares")
  expect io.read_text("quilt-3.svg") == first
}

test "a booklet's recipe and options lead back to the same booklet" {
  run_as_written()
  set_time_limit(120s)
  (start, route) = each(
    ("--square=1.75 --frame=2x12 --at=0,37,10", ""),
    ("--square=12 --frame=2x12 --at=0,37,10", ""),
    ("--square=12 --frame=12x2 --at=0,60,5", "f"),
    ("", "n>Lj--k>wT"),
    ("", "i<<h+f"),
  )
  set_arguments(start)
  Stdin.after(1s, "{route}mq")
  expect main() == 0
  first = io.read_text("quilt-1.html")
  (recipe, options) = way_back_to(first)
  expect options == start or not route.is_empty()

  io.save("ours.txt", recipe)
  set_arguments("ours.txt {options}")
  Stdin.after(1s, "mq")
  expect main() == 0
  expect io.read_text("quilt-2.html") == first and io.read_text("quilt-1.html") == first
}

test "a bed quilt's booklet has its size, and the options that it was opened with" {
  run_as_written()
  set_time_limit(120s)
  set_arguments("--frame=30x36 --at=0,51,3")
  Stdin.after(1s, "mq")
  expect main() == 0 and Stdout.out.contains("frame 30×36 (90×108 in)")
  expect way_back_to(io.read_text("quilt-1.html")).1 == "--square=3 --frame=30x36 --at=0,51,3"
}

test "NO_COLOR leaves the screen without colors, but not the chart" {
  run_as_written()
  has_color = each(true, false)
  (Env.vars["TERM"], Env.vars["COLORTERM"]) = ("xterm-256color", "truecolor")
  if not has_color { Env.vars["NO_COLOR"] = "1" }
  Stdin.after(1s, "sq")
  expect main() == 0 and Stdout.out.contains("2;31;58;95") == has_color
  expect Stdout.out.contains("░") != has_color
  expect Printout.read(io.read_text("quilt-1.svg")).pieces.any(piece => piece.fill == "#1f3a5f")
}

// Returns what the terminal shows after all that the program has drawn so far.
fn shown() -> tui.Frame {
  var pane = tui.Pane.new(Terminal.columns, Terminal.rows, 0)
  _ = pane.push(Stdout.out.cut_bytes("\x1b[?1049l").0)  // That code leaves the full screen.
  pane.frame(0)
}

fn evening_star_in(a: Str, b: Str, c: Str) -> Text {
  rules = notation.write(book.recipes()[0]).lines().filter(line => not line.starts_with("fabric"))
  "fabric a {a}\nfabric b {b}\nfabric c {c}\n{rules.join("\n")}"
}

test "with 16 colors, swatches and patches are roughly the recipe's colors" {
  run_as_written()
  (recipe, counts, expected) = each(
    (
      evening_star_in("red Red", "white White", "blue Blue"),
      "██ 16 Red  ██ 48 White  ██ 48 Blue",
      "red white blue",
    ),
    (evening_star_in("#ffc0cb Pink", "white White", "red Red"), "16 Pink", "magenta white red"),
    (evening_star_in("red Red", "white White", "red Scarlet"), "48 Scarlet", "red white yellow"),
    (notation.write(book.recipes()[0]), "48 Cheddar", "blue white yellow"),
    (notation.write(book.recipes()[1]), "Pine", "green white red yellow"),
  )
  io.save("ours.txt", recipe)

  // Orchard Trellis has no Apple in its first frame, and so no swatch for it.
  set_arguments(if recipe.contains("Apple") { "ours.txt --frame=18x9" } else { "ours.txt" })
  Env.vars["TERM"] = each("xterm", "screen", "linux")
  Stdin.after(1s, " ")
  Stdin.after(2s, "q")
  expect main() == 0 and shown().text().lines()[22].contains(counts)

  rows = shown().runs()
  swatches = rows[22].filter(run => run.text == "██").map(run => run.style.color)
  expect swatches.map(color => "{color}").join(" ") == expected
  patches = rows[1..22].flat_map(row => row.map(run => run.style.background))
  expect Set.of(patches) == Set.of(swatches)
}

test "with 16 colors, eight fabrics get basic colors, and nine get shades and letters" {
  run_as_written()
  letters = each("defgh", "defghi")
  extras = letters.char_list()
    .map(x => "fabric {x} red Extra\nsquare {x} = a a a a\ntriangle {x} = a a a\n")
  io.save("ours.txt", notation.write(book.recipes()[0]) + extras.join(""))
  set_arguments("ours.txt --at=0,51,3")
  Env.vars["TERM"] = "xterm"
  Stdin.after(1s, "q")
  expect main() == 0
  if letters == "defgh" {
    swatches = shown().runs()[22].filter(run => run.text == "██")
    expect swatches.map(run => run.style.color) == [:blue, :white, :yellow]
  } else {
    expect shown().text().lines()[22].trim_end()
      == " 112 pieces: [ ] 16 Indigo  [█] 48 Muslin  [░] 48 Cheddar"
  }
}

// The real search, after a delay.
type SlowSearch { delay: Duration }

SlowSearch is Search {
  fn run(self, app: App) -> Search.run {
    if tasks.sleep(@delay) is :woke { Search.run(app) } else { :canceled }
  }
}

// Runs the program to its end, and returns what it shows after each of these waits in turn.
fn screens_after(waits: [Duration]) -> List<tui.Frame> {
  (code, screens) = tasks.all(main, () => waits.map(wait => {
    _ = tasks.sleep(wait)
    shown()
  }))

  expect code == 0
  screens
}

fn last_line(screen: tui.Frame) -> Text { screen.text().lines()[screen.rows - 1].trim() }

test "the last line says that it's searching until it has the answer"
    with Search = SlowSearch { delay: 10s } {
  run_as_written()
  Stdin.after(1s, "f")
  Stdin.after(20s, "q")
  screens = screens_after([500ms, 1s, 9s, 1s])
  expect screens[1..3].all(screen => last_line(screen) == "Searching for a copy…")
  expect screens[1].runs()[..23] == screens[0].runs()[..23]
  expect last_line(screens[3]).starts_with("Copy 1 is ")
}

test "a quick search just gives its answer" with Search = SlowSearch { delay: 50ms } {
  run_as_written()
  Stdin.after(1s, "fq")
  expect main() == 0 and Stdout.out.contains("Copy 1 is ") and not Stdout.out.contains("Searching")
}

test "f and b at once leave the screen as it was" with Search = SlowSearch { delay: 10s } {
  run_as_written()
  Stdin.after(1s, "fb")
  Stdin.after(20s, "q")
  screens = screens_after([500ms, 10s, 1s])
  expect last_line(screens[1]) == "Searching for a copy…" and screens[2].runs() == screens[0].runs()
}

test "a terminal that's resized during a search is filled, then and afterward"
    with Search = SlowSearch { delay: 10s } {
  run_as_written()
  Stdin.after(1s, "f")
  Terminal.after(3s, 100, 30)
  Signals.after(3s, :winch)
  Stdin.after(20s, "q")
  screens = screens_after([4s, 8s])
  expect screens[0].rows == 30 and last_line(screens[0]) == "Searching for a copy…"
  expect last_line(screens[1]).starts_with("Copy 1 is ")
}

test "keys typed during a search take effect after it, in order" {
  run_as_written()
  Stdin.after(1s, "ffbsq")
  with Search = SlowSearch { delay: each(0s, 10s) } { expect main() == 0 }
  expect Printout.read(io.read_text("quilt-1.svg")).way_back().1 == "--frame=8x8 --at=0,35,19"
}

test "no key is lost in a search, however many there are" with Search = SlowSearch { delay: 10s } {
  run_as_written()
  set_time_limit(120s)
  set_arguments("--frame=1x1 --at=0,0,0")
  (Terminal.columns, Terminal.rows) = (20, 4)
  Stdin.after(1s, "fb")
  Stdin.after(2s, "\x1b[1;2C".repeat(1000) + "sq")
  expect main() == 0 and io.read_text("quilt-1.svg").contains("--at=0,8000,0")
}

test "Esc and a later key don't run together in a search" with Search = SlowSearch { delay: 10s } {
  run_as_written()
  for i, keys in ["fb?", "\x1b", each("[", "]", "O"), "H", "sq"] { Stdin.after(1s * (i + 1), keys) }
  expect main() == 0 and io.read_text("quilt-1.svg").contains("--at=0,43,3")
}

test "Esc is a key of its own, however soon the next one comes" {
  run_as_written()
  Stdin.after(1s, "?\x1b{each("fb", "]", "\x1b", "")}Hsq")
  expect main() == 0 and io.read_text("quilt-1.svg").contains("--at=0,43,3")
}

test "Esc only closes a sheet, however late the next key comes" {
  run_as_written()
  Stdin.after(1s, "?\x1b")
  Stdin.after(1s + each(0s, 20ms, 60ms, 2s), "lh")
  Stdin.after(9s, "q")
  screens = screens_after([500ms, 5s])
  expect screens[1].runs() == screens[0].runs()
}

test "a paste clears the notice as any key does, and its text does nothing" {
  run_as_written()
  Stdin.after(1s, ">")
  Stdin.after(3s, "\x1b[200~{each("fffl", "")}\x1b[201~")
  Stdin.after(9s, "q")
  screens = screens_after([2s, 5s])
  expect last_line(screens[0]) == "Each square finishes at 3¼ in."
  expect screens[1].text().lines()[0].contains("frame 8×8 (26×26 in)  level 0 at 51, 3")
  expect screens[1].runs()[..23] == screens[0].runs()[..23]
  expect last_line(screens[1]).starts_with("arrows roam")
}

test "Esc and [ or O begin one key if they come within 50 ms, and are two keys if they don't" {
  run_as_written()
  (pause, address) = each((20ms, "0,50,3"), (60ms, "0,51,3"))
  Stdin.after(1s, "\x1b")
  Stdin.after(1s + pause, "{each("[", "O")}Dsq")
  expect main() == 0 and io.read_text("quilt-1.svg").contains("--at={address}")
}

test "Ctrl-C or a signal ends a search within a second, and the keys behind it do nothing"
    with Search = SlowSearch { delay: 10s } {
  run_as_written()
  (is_signal, time) = (each(false, true), each(1001ms, 1500ms, 15s))
  Stdin.after(1s, "ffsq")
  if is_signal { Signals.after(time, :term) } else { Stdin.after(time, "\x03") }
  start = Clock.monotonic()
  code = main()
  expect if is_signal { Signals.exit_signal == :term } else { code == 130 }
  expect Clock.monotonic() - start < time + 1s
  expect Terminal.mode is :normal and not io.exists("quilt-1.svg")
}

// No input is known to fail the check of a copy, so this panics as that would.
type BrokenSearch { delay: Duration }

BrokenSearch is Search {
  fn run(self, _app: App) -> Search.run {
    if tasks.sleep(@delay) is :woke { panic("that isn't another copy") } else { :canceled }
  }
}

test "a failed check of a copy leaves the frame where it is, and says so each time" {
  run_as_written()
  sim.allow_panics(2)
  for i, key in ["f", "f", "q"] { Stdin.after(10s * (i + 1), key) }
  screens = with Search = BrokenSearch { delay: each(0s, 2s) } { screens_after([5s, 10s, 10s]) }
  for screen in screens[1..] {
    expect screen.runs()[..23] == screens[0].runs()[..23]
    expect last_line(screen) == "A bug stopped the last change. Details are shown when you quit."
  }
}

table Press      | key: Str {
  find           | "f"
  back           | "b"
  east           | "l"
  north          | "\x1b[A"
  zoom_in        | "+"
  larger         | "]"
  wider          | "w"
  next           | "n"
  chart          | "s"
  booklet        | "m"
  open_and_close | "?\x1b"
  recipe         | "r"
  escape         | "\x1b"
  paste          | "\x1b[200~f\x03l\x1b[201~"
}

// Runs the program for an hour. Returns what it shows then, and takes away the files that it saved.
fn outcome() -> (List<List<tui.Run>>, List<(Text, Text)>) {
  Stdout.out = []
  Stdin.after(2h, "qq")  // The first may only close a sheet.
  screen = screens_after([1h])[0]
  files = io.list_names(".").map(name => (name, io.read_text("./{name}")))
  for (name, _) in files { io.remove("./{name}") }
  (screen.runs(), files)
}

table Pause | time: Duration {
  at_once   | 0s
  rolled    | 20ms
  brisk     | 120ms
  slow      | 3s
}

type Typing = List<(Press, Pause)> where 3 <= it.size <= 8

test "the same keys lead to the same screen and files, however fast they and the searches are" (
  typing: Typing,
  search: Pause,
) {
  run_as_written()
  set_time_limit(120s)
  set_arguments("--frame=3x2")
  (Terminal.columns, Terminal.rows) = (60, 6)
  for i, (press, _) in typing { Stdin.after(1m * (i + 1), press.key) }
  unhurried = outcome()

  var time = 1s
  for (press, pause) in typing {
    time += pause.time
    Stdin.after(time, press.key)
  }

  with Search = SlowSearch { delay: search.time } { expect outcome() == unhurried }
}
