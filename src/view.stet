// What the screen shows, and what each key does.
import big { Integer }
import colors { ColorSupport }
import screen_io { ScreenIo }
import tasks
import extra/term_ui as ui
import extra/tui { Frame, Key, Run, Style }
import ./app { App }
import ./inks { Inks }
import ./notation
import ./paint
import ./patch { Fabric }
import ./pattern
import ./searching

// How many cells a move covers when Shift is held.
const stride = 8

const glimpse_time = 150ms

// A search that's quicker than this just gives its answer, so that the last line doesn't flicker.
const silent_search_time = 150ms

// An invented recipe's number is short enough to tell a friend.
const seed_count = 1_000_000

const main_keys = "arrows roam  +/- zoom  f find  s chart  m booklet  i invent  ? keys  q quit"

const all_keys = """
  arrows or h j k l   roam, and go further with Shift
  + -                 zoom in or out
  ] [                 draw the same patches larger or smaller
  o                   go home

  w W                 make the frame wider or narrower
  t T                 make the frame taller or shorter
  > <                 make each square finish larger or smaller
  v                   frame the whole view
  space               hide or show the frame

  f                   find another copy of what's framed
  b                   go back to the copy before
  s                   save what's framed as a chart
  m                   make it into a booklet to sew from

  n p                 turn to the next or previous recipe
  i                   invent a recipe
  r                   read this recipe
  q                   quit
  """

table Direction | arrow: Key | letter: Char | capital: Char | east: Int | south: Int {
  left          | :left      | 'h'          | 'H'           | -1        | 0
  down          | :down      | 'j'          | 'J'           | 0         | 1
  up            | :up        | 'k'          | 'K'           | 0         | -1
  right         | :right     | 'l'          | 'L'           | 1         | 0
}

pub fn show(edit app: App, support: ColorSupport) {
  quilt_screen(edit app, support)

  ui.intercept_keys(_ => {
    app.begin_key()
    false
  })

  roaming_keys(edit app)
  framing_keys(edit app)
  if is_typed('f') { find_copy(edit app, support) }
  if is_typed('b') { app.go_back() }
  if is_typed('s') { app.save_chart() }
  if is_typed('m') { app.save_booklet() }
  if is_typed('i') { app.invent(u32(Random.below(seed_count))) }
  if is_typed('n') { app.turn_page(1) }
  if is_typed('p') { app.turn_page(-1) }
  if is_typed('?') { app.sheet = :keys }
  if is_typed('r') { app.sheet = :recipe }
  if is_typed('q') { ui.quit() }

  match app.sheet {
    some(:keys) => sheet(edit app, "Keys", all_keys, '?')
    some(:recipe) => sheet(edit app, "Recipe", notation.write(app.quilt.recipe).trim_end(), 'r')
    none => {}
  }
}

fn quilt_screen(edit app: App, support: ColorSupport) {
  inks = Inks.new(app.quilt.recipe, support)
  heading(app)
  ui.with_size((columns, rows) => {
    ui.canvas((edit screen) => picture(edit screen, app, inks))
    if is_typed('v') {
      (width, height) = paint.largest_frame(columns, rows, app.scale)
      app.resize_frame(width, height)
    }
  })

  piece_counts(app, inks)
  last_line(app)
}

// The view waits here for the answer, so the keys after f take effect just as if it came at once.
fn find_copy(edit app: App, support: ColorSupport) {
  (_, searched) = tasks.race(() => show_searching(app, support), () => searching.find_copy(app))

  // A search is only cut short when the program is being stopped, so the later keys are dropped.
  if searched is some(next) { app = next } else { ui.quit() }
}

// term_ui draws nothing while the view waits, so this keeps the screen up until it's canceled. It
// polls the size, since waiting for a resize would hide that from term_ui.
fn show_searching(app: App, support: ColorSupport) {
  var drawn_size: (Int, Int)? = none
  while tasks.sleep(silent_search_time) is :woke {
    size = ScreenIo.size()
    if drawn_size == some(size) { continue }
    var waiting = App { ..app, notice: "Searching for a copy…" }, session = ui.Session.new(size)
    screen = session.render((edit provider) => with ui.View = edit provider {
      quilt_screen(edit waiting, support)
    })

    var display = tui.Display.new(tui.Modes { palette: support })
    if ScreenIo.draw(display.draw(screen)) is :done { drawn_size = size }
    ui.repaint()
  }
}

// The key that opened a sheet closes it too.
fn sheet(edit app: App, title: Str, text: Str, key: Char) {
  ui.dialog(title, "{title} (Esc closes)", width: :fixed(66), () => {
    ui.text(text)
    if ui.is_pressed(:escape) or ui.is_pressed(:enter) or is_typed('q') or is_typed(key) {
      app.sheet = none
    }
  })
}

fn is_typed(char: Char) -> Bool { ui.is_pressed(:char(char)) }

fn roaming_keys(edit app: App) {
  for direction in Direction.all {
    if ui.is_pressed(direction.arrow) or is_typed(direction.letter) {
      app.finder.move(direction.east, direction.south)
    }

    if ui.is_pressed(direction.arrow, mods: :shift) or is_typed(direction.capital) {
      app.finder.move(stride * direction.east, stride * direction.south)
    }
  }

  if is_typed('+') or is_typed('=') { app.zoom_in() }
  if is_typed('-') { app.zoom_out() }
  if app.glimpse is not none and ui.after("zoom {app.finder.center.level}", glimpse_time) {
    app.glimpse = none
  }

  if is_typed(']') { app.change_scale(1) }
  if is_typed('[') { app.change_scale(-1) }
  if is_typed('o') { app.go_home() }
}

fn framing_keys(edit app: App) {
  (width, height) = (app.finder.width, app.finder.height)
  if is_typed('w') { app.resize_frame(width + 1, height) }
  if is_typed('W') { app.resize_frame(width - 1, height) }
  if is_typed('t') { app.resize_frame(width, height + 1) }
  if is_typed('T') { app.resize_frame(width, height - 1) }
  if is_typed('>') { app.change_square(1) }
  if is_typed('<') { app.change_square(-1) }
  if is_typed(' ') { app.shows_frame = not app.shows_frame }
}

fn picture(edit screen: Frame, app: App, inks: Inks) {
  if app.glimpse is some(coarser) {
    paint.paint_quilt(edit screen, app.quilt, coarser, 2 * app.scale, inks)
  } else {
    paint.paint_quilt(edit screen, app.quilt, app.finder.center, app.scale, inks)
  }

  if app.shows_frame {
    paint.paint_frame(edit screen, app.finder.width, app.finder.height, app.scale)
  }
}

fn heading(app: App) {
  center = app.finder.center
  ui.row(gap: 2, padding: (1, 0), () => {
    ui.label(app.quilt.recipe.name, style: Style { bold: true }, width: :fill)
    ui.label("frame {app.finder.width}×{app.finder.height} ({app.finished_size()})")
    ui.label("level {center.level} at {shortened(center.x)}, {shortened(center.y)}")
  })
}

// Says what it would take to sew the frame.
fn piece_counts(app: App, inks: Inks) {
  pieces = pattern.cut(app.quilt.cells(app.finder.frame()))
  var runs: List<Run> = [Run { text: " {pieces.size.with_noun("piece", "pieces")}: " }]
  for fabric, cloth in app.quilt.recipe.cloths {
    count = pattern.count(pieces, Fabric(fabric))
    if count.squares + count.triangles == 0 { continue }
    runs.push(inks.swatch(Fabric(fabric)))
    runs.push(Run { text: " {count.squares + count.triangles} {cloth.name}  " })
  }

  ui.styled_text(runs, wraps: false)
}

fn last_line(app: App) {
  if app.notice.is_empty() {
    ui.label(" {main_keys}", style: Style { dim: true })
  } else {
    ui.label(" {app.notice}", style: Style { bold: true })
  }
}

// A long number shows just its last digits, which are the ones that change as the user moves.
fn shortened(number: Integer) -> Text {
  if number.to_int() is some(small) and -1_000_000_000 < small < 1_000_000_000 { return "{small}" }
  division = number.abs().div_rem_floor(Integer.from_int(1_000_000)) else panic("a million isn't 0")
  "{if number.negative { "-" } else { "" }}…{division.remainder.decimal().pad_start(6, '0')}"
}
