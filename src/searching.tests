// What the whole program does while a search is slow, and when one fails.
import io
import sim
import ./main { last_line, run_program, screens_after }

with main

// The real search, after a delay.
pub data SlowSearch { delay: Duration }

pub SlowSearch is Search {
  fn run(self, app: App) -> Search.run {
    if tasks.sleep(@delay) is :woke { Search.run(app) } else { :canceled }
  }
}

test "the last line says that f is searching until it has the answer"
    with Search = SlowSearch { delay: 10s } {
  run_as_written()
  Stdin.after(1s, "f")
  Stdin.after(20s, "q")
  screens = screens_after([500ms, 1s, 9s, 1s])
  expect screens[1..3].all(screen => last_line(screen) == "Searching for a copy…")
  expect screens[1].runs()[..23] == screens[0].runs()[..23]
  expect last_line(screens[3]).starts_with("Copy 1 is ")
}

test "a quick search just gives its answer" with Search = SlowSearch { delay: 50ms } {
  run_as_written()
  Stdin.after(1s, "fq")
  expect run_program() == 0
    and Stdout.out.contains("Copy 1 is ")
    and not Stdout.out.contains("Searching")
}

test "a terminal that's resized during a search is filled, then and afterward"
    with Search = SlowSearch { delay: 10s } {
  run_as_written()
  Stdin.after(1s, "f")
  Terminal.after(3s, 100, 30)
  Signals.after(3s, :winch)
  Stdin.after(20s, "q")
  screens = screens_after([4s, 8s])
  expect screens[0].rows == 30 and last_line(screens[0]) == "Searching for a copy…"
  expect last_line(screens[1]).starts_with("Copy 1 is ")
}

test "f and b typed at once into a slow search leave the screen as it was"
    with Search = SlowSearch { delay: 10s } {
  run_as_written()
  Stdin.after(1s, "fb")
  Stdin.after(20s, "q")
  screens = screens_after([500ms, 10s, 1s])
  expect last_line(screens[1]) == "Searching for a copy…" and screens[2].runs() == screens[0].runs()
}

test "Ctrl-C or a signal ends a search within a second, and the keys behind it do nothing"
    with Search = SlowSearch { delay: 10s } {
  run_as_written()
  (is_signal, time) = (each(false, true), each(1001ms, 1500ms, 15s))
  Stdin.after(1s, "ffsq")
  if is_signal { Signals.after(time, :term) } else { Stdin.after(time, "\x03") }
  start = Clock.monotonic()
  code = run_program()
  expect if is_signal { Signals.exit_signal == :term } else { code == 130 }
  expect Clock.monotonic() - start < time + 1s
  expect Terminal.mode is :normal and not io.exists("quilt-1.svg")
}

// No input is known to fail the check of a copy, so this panics as that would.
type BrokenSearch { delay: Duration }

BrokenSearch is Search {
  fn run(self, _app: App) -> Search.run {
    if tasks.sleep(@delay) is :woke { panic("that isn't another copy") } else { :canceled }
  }
}

test "a failed check of a copy leaves the frame where it is, and says so each time" {
  run_as_written()
  sim.allow_panics(2)
  for i, key in ["f", "f", "q"] { Stdin.after(10s * (i + 1), key) }
  screens = with Search = BrokenSearch { delay: each(0s, 2s) } { screens_after([5s, 10s, 10s]) }
  for screen in screens[1..] {
    expect screen.runs()[..23] == screens[0].runs()[..23]
    expect last_line(screen) == "A bug stopped the last change. Details are shown when you quit."
  }
}
