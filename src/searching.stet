// Runs the search for a copy, which can take many seconds, while keys are still being read.
import cores
import ./app { App }

// This is a port so that a test can choose how long a search takes.
pub port Search {
  // Returns the app as it is after `App.find_copy`.
  find_copy(app: App) within forever -> App
}

default Search = OnAnotherThread {}

type OnAnotherThread {}

OnAnotherThread is Search {
  fn find_copy(self, app: App) -> Search.find_copy {
    searched = cores.compute(() => {
      var draft = app
      draft.find_copy()
      draft
    })

    :ok(searched else return :canceled)
  }
}
