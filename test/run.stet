// Types into the built program, PROGRAM, on a terminal of its own, and checks what it draws.
import exec
import html
import io
import net
import settings
import tasks
import extra/tui

const all_red: Str = embed "all-red.txt"

// Plays the program's output on `screen`, which is a terminal emulator, until that shows `text`.
fn wait_for(terminal: net.Conn, edit screen: tui.Pane, text: Str, limit: Duration = 20s) {
  tasks.limit_waits(limit, () => {
    while not screen.frame(0).text().contains(text) {
      output = terminal.next() catch _ { none }
      _ = screen.push(output else panic("it didn't show {text}, but {screen.frame(0).text()}"))
    }
  })
}

table Ending | key: Str | code: Int | limit: Duration {
  quit       | "q"      | 0         | 10s
  interrupt  | "\x03"   | 130       | 1s
}

// Starts the program, lets `use` type into it, and then ends it.
fn run<E>(
  program: exec.Command,
  columns: u16,
  rows: u16,
  ending: Ending = :quit,
  use: fn(net.Conn, edit tui.Pane) fails E,
) {
  options = exec.Start {
    input: :terminal,
    output: :terminal,
    rows,
    columns,
    input_permit: exec.any_input(),
  }

  :started(child) = exec.start(program, options) else panic("it didn't start")
  terminal = Exec.stream(child, :input) else panic("it has no terminal")
  var screen = tui.Pane.new(columns, rows, 0)
  wait_for(terminal, edit screen, "level 0")
  use(terminal, edit screen)
  terminal.add(ending.key.bytes)

  // Read to the end, since it can't end while the terminal's buffer is full.
  var rest = List<u8>()
  tasks.limit_waits(ending.limit, () => {
    while terminal.next() is some(output) { rest.extend(output) }
  }) catch _ {
    panic("it didn't end in time")
  }

  if not rest.contains("\x1b[?1049l") { panic("it didn't put the terminal back") }
  if not (exec.wait_for_end(child) is :exited(code) and code == ending.code) {
    panic("it didn't end cleanly")
  }
}

// Zooms in, frames the whole screen at the smallest scale, goes to a copy of that and saves it.
fn roam_and_save(
  columns: u16,
  rows: u16,
  depth: Size,
  width: Int,
  height: Int,
  recipe: Str? = none,
) {
  var program = settings.program("PROGRAM") else panic("PROGRAM isn't set")
  if recipe is some(text) {
    io.save("ours.txt", text)
    program = "{program} ours.txt"
  }

  run(program, columns, rows, (terminal, edit screen) => {
    terminal.add("[v".bytes)
    wait_for(terminal, edit screen, "frame {width}×{height}")
    for level in 100..=depth by 100 {
      terminal.add("l+".repeat(100).bytes)
      wait_for(terminal, edit screen, "level {level}")
    }

    terminal.add("f".bytes)
    wait_for(terminal, edit screen, "Copy 1 is")
    terminal.add("s".bytes)
    wait_for(terminal, edit screen, "Saved the chart as quilt-1.svg")
  })

  // A square has four corners and a triangle three, so this adds up their areas in halves.
  polygons = io.read_text("quilt-1.svg")
    .lines()
    .filter(line => line.starts_with("<polygon"))
    .map(line => line.count(",") - 2)
  if polygons.sum() != 2 * width * height { panic("the chart's pieces don't add up to the frame") }
  io.remove("quilt-1.svg")
}

// A command from a variable can't be given options, so the shell starts it.
fn with_options(options: Str) -> exec.Command {
  line = `exec "$PROGRAM" ` + options
  "sh -c {exec.any_argument(line)}"
}

// Saves a copy of the largest frame, and then saves it again by the options on its chart.
fn reopen_the_largest_chart() {
  run(with_options("--frame=500x500"), 80, 24, (terminal, edit screen) => {
    terminal.add("wtf".bytes)
    wait_for(terminal, edit screen, "Copy 1 is")
    terminal.add("s".bytes)
    wait_for(terminal, edit screen, "Saved the chart as quilt-1.svg")
  })

  first = io.read_text("quilt-1.svg")
  (_, some(rest)) = first.cut_text("--frame=500x500 --at=") else panic("the chart has no way back")
  address = rest.cut('<').0
  run(with_options("--frame=500x500 --at={address}"), 80, 24, (terminal, edit screen) => {
    terminal.add("s".bytes)
    wait_for(terminal, edit screen, "Saved the chart as quilt-2.svg")
  })

  if io.read_text("quilt-2.svg") != first { panic("the way back led to another chart") }
}

// Saves the largest booklet, and then saves it again by its own recipe and options.
fn reopen_the_largest_booklet() {
  run(with_options("--invent=7 --square=1 --frame=144x144"), 80, 24, (terminal, edit screen) => {
    terminal.add("wm".bytes)
    wait_for(terminal, edit screen, "That's 145×144 in, and a booklet stops at 144 each way.")
    terminal.add("Wm".bytes)
    wait_for(terminal, edit screen, "Saved the booklet as quilt-1.html")
  })

  first = io.read_text("quilt-1.html")
  if not first.contains("Section 144 of 144") { panic("the booklet lacks its last section") }
  way_back = first.split_text("<pre>").list()[1..].map(rest => html.unescape(rest.cut('<').0))
  io.save("again.txt", way_back[0])
  run(with_options("again.txt {way_back[1]}"), 80, 24, (terminal, edit screen) => {
    terminal.add("m".bytes)
    wait_for(terminal, edit screen, "Saved the booklet as quilt-2.html")
  })

  if io.read_text("quilt-2.html") != first { panic("the way back led to another booklet") }
}

// This frame is mostly background, so finding its first copy takes about a second. That's long
// enough for the last line to say that it's searching.
fn slow_search() -> exec.Command {
  io.save(
    "slow.txt",
    """
      fabric a white White
      fabric b red Red
      square a = a/a a' a'1 a
      triangle a = a/a a' a
      square b = a'\\a' a/b a/a' b'/a
      triangle b = a\\b b' a'
      """,
  )
  with_options("slow.txt --frame=446x210 --at=0,302,-401")
}

fn wait_for_a_slow_search() {
  run(slow_search(), 80, 24, (terminal, edit screen) => {
    terminal.add("f".bytes)
    wait_for(terminal, edit screen, "Searching for a copy…", limit: 1s)
    answer = "Copy 1 is 762 east and 120 south, turned halfway. Press b to go back."
    wait_for(terminal, edit screen, answer, limit: 2m)
  })

  run(slow_search(), 80, 24, (terminal, edit screen) => {
    terminal.add("fb".bytes)
    wait_for(terminal, edit screen, "Searching for a copy…", limit: 1s)
    wait_for(terminal, edit screen, "arrows roam", limit: 2m)
    wait_for(terminal, edit screen, "level 0 at 302, -401")
  })
}

fn interrupt(program: exec.Command, keys: Str, after: Duration) {
  run(program, 80, 24, :interrupt, (terminal, edit _screen) => {
    terminal.add(keys.bytes)
    _ = tasks.sleep(after)
  })
}

// The wait may be for one long search or for many short ones, with other keys before and behind.
fn never_freeze() {
  for keys in ["f", "lhfbf?"] {
    for after in [0s, 500ms] { interrupt(slow_search(), keys, after) }
  }

  run(with_options(""), 80, 24, :interrupt, (terminal, edit screen) => {
    terminal.add("f".repeat(2000).bytes)
    wait_for(terminal, edit screen, "Press b to go back.", limit: 1s)
  })
}

fn main() {
  roam_and_save(80, 24, depth: 1000, width: 38, height: 19)
  roam_and_save(380, 100, depth: 0, width: 188, height: 95)

  // Here the frame matches itself at every position that overlaps it.
  roam_and_save(600, 200, depth: 0, width: 298, height: 195, recipe: all_red)
  reopen_the_largest_chart()
  reopen_the_largest_booklet()
  wait_for_a_slow_search()
  never_freeze()
}
