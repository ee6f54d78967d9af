// The whole program has to take keys the same way, whenever they're typed.
import io
import ./chart_reader { Printout }
import ./main { last_line, run_program, screens_after, set_arguments }
import ./presses { Press }
import ./searching { Search, SlowSearch }

with main

test "keys typed during a search take effect after it, in order" {
  run_as_written()
  Stdin.after(1s, "ffbsq")
  with Search = SlowSearch { delay: each(0s, 10s) } { expect run_program() == 0 }
  expect Printout.read(io.read_text("quilt-1.svg")).way_back().1 == "--frame=8x8 --at=0,35,19"
}

test "no key is lost in a search, however many there are" with Search = SlowSearch { delay: 10s } {
  run_as_written()
  set_time_limit(120s)
  set_arguments("--frame=1x1 --at=0,0,0")
  (Terminal.columns, Terminal.rows) = (20, 4)
  Stdin.after(1s, "fb")
  Stdin.after(2s, "\x1b[1;2C".repeat(1000) + "sq")
  expect run_program() == 0 and io.read_text("quilt-1.svg").contains("--at=0,8000,0")
}

test "a paste clears the notice as any key does, and its text does nothing" {
  run_as_written()
  Stdin.after(1s, ">")
  Stdin.after(3s, "\x1b[200~{each("fffl", "")}\x1b[201~")
  Stdin.after(9s, "q")
  screens = screens_after([2s, 5s])
  expect last_line(screens[0]) == "Each square finishes at 3¼ in."
  expect screens[1].text().lines()[0].contains("frame 8×8 (26×26 in)  level 0 at 51, 3")
  expect screens[1].runs()[..23] == screens[0].runs()[..23]
  expect last_line(screens[1]).starts_with("arrows roam")
}

test "Esc is a key of its own, however soon the next one comes" {
  run_as_written()
  Stdin.after(1s, "?\x1b{each("fb", "]", "\x1b", "")}Hsq")
  expect run_program() == 0 and io.read_text("quilt-1.svg").contains("--at=0,43,3")
}

test "Esc only closes a sheet, however late the next key comes" {
  run_as_written()
  Stdin.after(1s, "?\x1b")
  Stdin.after(1s + each(0s, 20ms, 60ms, 2s), "lh")
  Stdin.after(9s, "q")
  screens = screens_after([500ms, 5s])
  expect screens[1].runs() == screens[0].runs()
}

test "Esc and [ or O begin one key if they come within 50 ms, and are two keys if they don't" {
  run_as_written()
  (pause, address) = each((20ms, "0,50,3"), (60ms, "0,51,3"))
  Stdin.after(1s, "\x1b")
  Stdin.after(1s + pause, "{each("[", "O")}Dsq")
  expect run_program() == 0 and io.read_text("quilt-1.svg").contains("--at={address}")
}

test "Esc and a later key don't run together in a search" with Search = SlowSearch { delay: 10s } {
  run_as_written()
  for i, keys in ["fb?", "\x1b", each("[", "]", "O"), "H", "sq"] { Stdin.after(1s * (i + 1), keys) }
  expect run_program() == 0 and io.read_text("quilt-1.svg").contains("--at=0,43,3")
}

// Runs the program for an hour. Returns what it shows then, and takes away the files that it saved.
fn outcome() -> (List<List<tui.Run>>, List<(Text, Text)>) {
  Stdout.out = []
  Stdin.after(2h, "qq")  // The first may only close a sheet.
  screen = screens_after([1h])[0]
  files = io.list_names(".").map(name => (name, io.read_text("./{name}")))
  for (name, _) in files { io.remove("./{name}") }
  (screen.runs(), files)
}

table Pause | time: Duration {
  at_once   | 0s
  rolled    | 20ms
  brisk     | 120ms
  slow      | 3s
}

type TimedPress = Press where it.is_timed
type Typing = List<(TimedPress, Pause)> where 3 <= it.size <= 8

test "the same keys lead to the same screen and files, however fast they and the searches are" (
  typing: Typing,
  search: Pause,
) {
  run_as_written()
  set_time_limit(120s)
  set_arguments("--frame=3x2")
  (Terminal.columns, Terminal.rows) = (60, 6)
  for i, (press, _) in typing { Stdin.after(1m * (i + 1), press.key) }
  unhurried = outcome()

  var time = 1s
  for (press, pause) in typing {
    time += pause.time
    Stdin.after(time, press.key)
  }

  with Search = SlowSearch { delay: search.time } { expect outcome() == unhurried }
}
