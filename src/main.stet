// quilt [RECIPE]
//
// Shows the quilt on the terminal until the user quits.
import cli
import colors { ColorSupport }
import io
import queue { Queue }
import screen_io { ScreenIo }
import system
import tasks
import terminal
import extra/term_ui as ui
import ./app { App }
import ./book
import ./invent
import ./keyboard
import ./measures { SquareSize }
import ./notation
import ./place { Place }
import ./recipe { Recipe }
import ./view
import ./viewfinder { FrameSize }

// No part of the program can replace, change or remove a file.
claim never uses files except [io.read_text, io.exists, io.save_new]

// Roams a quilt that has no edge and no smallest piece. Press s to save what's framed as a chart,
// or m to make it into a booklet to shop, cut and sew from.
data Options {
  recipe: cli.File?,  // a file with a recipe of your own
  invent: u32?,       // start with the invented recipe that has this number
  // a square's finished side, from 1 to 12 in steps of 0.25 (default 3)
  square: SquareSize?,
  frame: FrameSize?,  // start with a frame W squares wide and H tall, each from 1 to 500
  at: Place?,         // start at this address, which is on each chart and booklet
  print: Bool,        // print the recipe, and don't show the quilt
} where recipe is none or invent is none, "give a recipe or --invent, but not both"

Options is cli.Cli {
  recipe as "RECIPE", square as "--square INCHES", frame as "--frame WxH", at as "--at LEVEL,X,Y"
}

type Refusal { message: LogLine }

// How long the program has to finish after a signal such as SIGTERM.
const time_to_stop = 5s

// Takes over the terminal, runs the view until it ends, and then puts the terminal back.
fn run_on_screen(edit app: App) -> ui.Ending {
  support = terminal.palette(:output)
  (ending, received) = terminal.full_screen(time_to_stop, screen => with ScreenIo = screen.io() {
    with keyboard.TypedAhead = Queue<u8>.new(Size.largest()) {
      tasks.cancel_when(() => run_view(edit app, support), () => keyboard.listen())
    }
  })

  // If a signal stopped the program, it exits by that signal once main has returned.
  if received is some(signal) { Signals.exit_with_signal(signal) }
  ending
}

fn run_view(edit app: App, support: ColorSupport) -> ui.Ending {
  // Without the mouse, the terminal still lets the user select a recipe's text.
  options = ui.Options { uses_mouse: false }
  ending = with ScreenIo = keyboard.Buffered {} {
    ui.run(edit app, options, (edit draft, edit provider) => with ui.View = edit provider {
      view.show(edit draft, support)
    })
  }

  if tasks.is_canceled() { :interrupted } else { ending }
}

fn read_recipe(path: Path) -> Recipe {
  text = io.read_text(path) catch e { fail Refusal { message: "can't read the recipe: {e}" } }
  notation.parse(text) catch mistake {
    message = system.unquoted_line(mistake.message)
    fail Refusal {
      message: if mistake.line is some(line) {
        "line {line} of the recipe: {message}"
      } else {
        message
      },
    }
  }
}

fn main() -> u8 {
  options = cli.read<Options>("quilt") catch e { return cli.report(e) }
  var recipes = book.recipes()
  if options.recipe is some(file) {
    own = read_recipe(file.path()) catch e { return io.report(2, "quilt: {e.message}") }
    recipes.insert(0, own)
  }

  if options.invent is some(seed) { recipes.insert(0, invent.recipe(seed)) }

  if options.print {
    io.write_stdout(notation.write(recipes[0])) catch e { return io.report(1, "quilt: {e}") }
    return 0
  }

  var app = App.new(recipes, options.at)
  if options.square is some(square) { app.square = square }
  if options.frame is some(size) { app.resize_frame(size.width, size.height) }
  ending = run_on_screen(edit app) catch e {
    return io.report(1, "quilt: can't use the terminal: {e}")
  }

  match ending {
    :quit => 0
    :interrupted => 130  // as a shell reports Ctrl-C
  }
}
