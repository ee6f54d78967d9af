// Waits for the search for a copy, which can take seconds, while keys are still being read.
import colors { ColorSupport }
import cores
import screen_io { ScreenIo }
import tasks
import extra/term_ui as ui
import extra/tui
import ./app { App }
import ./screen { draw_screen }

// A search that's quicker than this just gives its answer, so that the last line doesn't flicker.
const silent_search_time = 150ms

// The view waits here for the answer, so the keys after f take effect just as if it came at once.
pub fn wait_for_copy(edit app: App, support: ColorSupport) {
  (_, searched) = tasks.race(() => show_searching(app, support), () => search_catching_panics(app))

  // A search is only cut short when the program is being stopped, so the later keys are dropped.
  if searched is some(next) { app = next } else { ui.quit() }
}

// term_ui draws nothing while the view waits, so this keeps the screen up until it's canceled. It
// polls the size, since waiting for a resize would hide that from term_ui.
fn show_searching(app: App, support: ColorSupport) {
  var drawn_size: (Int, Int)? = none
  while tasks.sleep(silent_search_time) is :woke {
    size = ScreenIo.size()
    if drawn_size == some(size) { continue }
    waiting = App { ..copy app, notice: "Searching for a copy…" }
    var session = ui.Session.new(size), display = tui.Display.new(tui.Modes { palette: support })
    shown = session.render((edit provider) => with ui.View = edit provider {
      _ = draw_screen(waiting, support)
    })

    if ScreenIo.draw(display.draw(shown)) is :done { drawn_size = size }
    ui.repaint()
  }
}

// Returns none if the search was canceled. A panic is caught here, since term_ui wouldn't repaint
// the screen after one.
fn search_catching_panics(app: App) -> App? {
  outcome = tasks.isolated(() => Search.run(app)) catch tasks.StopReport(_) {
    return App { ..app, notice: "A bug stopped the last change. Details are shown when you quit." }
  }

  if outcome is :ok(searched) { searched } else { none }
}

// This is a port so that a test can choose how long a search takes.
pub port Search {
  // Returns the app as it is after `App.find_copy`.
  run(app: App) within forever -> App
}

default Search = OnAnotherThread {}

type OnAnotherThread {}

OnAnotherThread is Search {
  fn run(self, app: App) -> Search.run {
    searched = cores.compute(() => {
      var draft = app
      draft.find_copy()
      draft
    })

    :ok(searched else return :canceled)
  }
}
