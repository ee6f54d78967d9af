// Types keys into the view and reads its screen. A Session runs it with no terminal.
import colors { ColorSupport }
import extra/term_ui as ui
import extra/tui
import ./app { App }
import ./book
import ./place { Place }
import ./samples { any_quilt }
import ./view { show }

pub fn play(
  edit app: App,
  keys: Str,
  size: (Int, Int) = (80, 24),
  wait: Duration = 1s,
  support: ColorSupport = :true_color,
) -> tui.Frame {
  var session = ui.Session.new(size)
  session.send_keys(keys)
  _ = session.render((edit provider) => with ui.View = edit provider { show(edit app, support) })
  session.advance(wait)
  session.render((edit provider) => with ui.View = edit provider { show(edit app, support) })
}

pub fn frame_after(keys: Str, size: (Int, Int) = (80, 24), wait: Duration = 1s) -> tui.Frame {
  var app = App.new(book.recipes(), Place.new(0, 3, 3))
  play(edit app, keys, size, wait)
}

pub fn screen_after(keys: Str) -> Text { frame_after(keys).text() }

// Returns the screen with its colors.
pub fn picture_after(keys: Str) -> List<List<tui.Run>> { frame_after(keys).runs() }

pub type Small = Int where 1 <= it <= 5

// Opens a sample quilt, with a frame of this size.
pub fn sample_app(seed: Int, width: Small, height: Small) -> App {
  var app = App.new([any_quilt(seed).recipe], Place.new(2, seed, -7))
  app.resize_frame(width, height)
  app
}

pub fn hex(color: tui.Color) -> Text {
  :rgb(red, green, blue) = color else panic("it isn't a full color")
  "#{red.hex(2)}{green.hex(2)}{blue.hex(2)}"
}

// The colors of each framed cell's top, right, bottom and left, as the user sees them.
pub type Sight = List<List<List<Text>>>

// This is for a scale of 4, where a cell is eight characters by four. The ones that are read here
// touch no diagonal, so each is a single color.
pub fn inside_border(screen: tui.Frame) -> Sight {
  shown =
    screen.runs().map(runs => runs.flat_map(run => run.text.char_list().map(c => (c, run.style))))
  top = shown.find_where(line => line.any(c => c.0 == '┏')) else panic("there's no border")
  bottom = shown.find_where(line => line.any(c => c.0 == '┗')) else panic("it isn't closed")
  left = shown[top].find_where(c => c.0 == '┏') else panic("it was just found")
  right = shown[top].find_where(c => c.0 == '┓') else panic("it isn't closed")
  wedges: List<(Int, Int)> = [(4, 0), (7, 2), (3, 3), (0, 1)]
  List.filled_by((bottom - top - 1) / 4, y => List.filled_by((right - left - 1) / 8, x => {
    wedges.map(
      ((column, row)) => hex(shown[top + 1 + 4 * y + row][left + 1 + 8 * x + column].1.background)
    )
  }))
}
