// Runs the search for a copy, which can take many seconds, while keys are still being read.
import cores
import tasks
import ./app { App }

// Returns the app as it is after `App.find_copy`, or none if the search was canceled. A panic is
// caught here, since term_ui wouldn't repaint the screen after one.
pub fn find_copy(app: App) -> App? {
  outcome = tasks.isolated(() => Search.find_copy(app)) catch tasks.StopReport(_) {
    return App { ..app, notice: "A bug stopped the last change. Details are shown when you quit." }
  }

  if outcome is :ok(searched) { searched } else { none }
}

// This is a port so that a test can choose how long a search takes.
pub port Search {
  find_copy(app: App) within forever -> App
}

default Search = OnAnotherThread {}

type OnAnotherThread {}

OnAnotherThread is Search {
  fn find_copy(self, app: App) -> Search.find_copy {
    searched = cores.compute(() => {
      var draft = app
      draft.find_copy()
      draft
    })

    :ok(searched else return :canceled)
  }
}
