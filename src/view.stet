// What each key does, and the sheets that open over the quilt.
import colors { ColorSupport }
import extra/term_ui as ui
import extra/tui { Key }
import ./app { App }
import ./notation
import ./paint
import ./screen { draw_screen }
import ./searching

pub const find_key: u8 = 'f'

// How many cells a move covers when Shift is held.
const stride = 8

const glimpse_time = 150ms

// An invented recipe's number is short enough to tell a friend.
const seed_count = 1_000_000

const all_keys = """
  arrows or h j k l   roam, and go further with Shift
  + -                 zoom in or out
  ] [                 draw the same patches larger or smaller
  o                   go home

  w W                 make the frame wider or narrower
  t T                 make the frame taller or shorter
  > <                 make each square finish larger or smaller
  v                   frame the whole view
  space               hide or show the frame

  f                   find another copy of what's framed
  b                   go back to the copy before
  s                   save what's framed as a chart
  m                   make it into a booklet to sew from

  n p                 turn to the next or previous recipe
  i                   invent a recipe
  r                   read this recipe
  q                   quit
  """

table Direction | arrow: Key | letter: Char | capital: Char | east: Int | south: Int {
  left          | :left      | 'h'          | 'H'           | -1        | 0
  down          | :down      | 'j'          | 'J'           | 0         | 1
  up            | :up        | 'k'          | 'K'           | 0         | -1
  right         | :right     | 'l'          | 'L'           | 1         | 0
}

pub fn show(edit app: App, support: ColorSupport) {
  room = draw_screen(app, support)

  ui.intercept_keys(_ => {
    app.begin_key()
    false
  })

  roaming_keys(edit app)
  framing_keys(edit app, room)
  if is_typed(Char(find_key)) { searching.wait_for_copy(edit app, support) }
  if is_typed('b') { app.go_back() }
  if is_typed('s') { app.save_chart() }
  if is_typed('m') { app.save_booklet() }
  if is_typed('i') { app.invent(u32(Random.below(seed_count))) }
  if is_typed('n') { app.turn_page(1) }
  if is_typed('p') { app.turn_page(-1) }
  if is_typed('?') { app.sheet = :keys }
  if is_typed('r') { app.sheet = :recipe }
  if is_typed('q') { ui.quit() }

  match app.sheet {
    some(:keys) => sheet(edit app, "Keys", all_keys, '?')
    some(:recipe) => sheet(edit app, "Recipe", notation.write(app.quilt.recipe).trim_end(), 'r')
    none => {}
  }
}

// The key that opened a sheet closes it too.
fn sheet(edit app: App, title: Str, text: Str, key: Char) {
  ui.dialog(title, "{title} (Esc closes)", width: :fixed(66), () => {
    ui.text(text)
    if ui.is_pressed(:escape) or ui.is_pressed(:enter) or is_typed('q') or is_typed(key) {
      app.sheet = none
    }
  })
}

fn is_typed(char: Char) -> Bool { ui.is_pressed(:char(char)) }

fn roaming_keys(edit app: App) {
  for direction in Direction.all {
    if ui.is_pressed(direction.arrow) or is_typed(direction.letter) {
      app.finder.move(direction.east, direction.south)
    }

    if ui.is_pressed(direction.arrow, mods: :shift) or is_typed(direction.capital) {
      app.finder.move(stride * direction.east, stride * direction.south)
    }
  }

  if is_typed('+') or is_typed('=') { app.zoom_in() }
  if is_typed('-') { app.zoom_out() }
  if app.glimpse is not none and ui.after("zoom {app.finder.center.level}", glimpse_time) {
    app.glimpse = none
  }

  if is_typed(']') { app.change_scale(1) }
  if is_typed('[') { app.change_scale(-1) }
  if is_typed('o') { app.go_home() }
}

// `room` is the columns and rows that the quilt has on the screen.
fn framing_keys(edit app: App, room: (Size, Size)) {
  (width, height) = (app.finder.size.width, app.finder.size.height)
  if is_typed('w') { app.resize_frame(width + 1, height) }
  if is_typed('W') { app.resize_frame(width - 1, height) }
  if is_typed('t') { app.resize_frame(width, height + 1) }
  if is_typed('T') { app.resize_frame(width, height - 1) }
  if is_typed('v') {
    (widest, tallest) = paint.largest_frame(room.0, room.1, app.scale)
    app.resize_frame(widest, tallest)
  }

  if is_typed('>') { app.change_square(1) }
  if is_typed('<') { app.change_square(-1) }
  if is_typed(' ') { app.shows_frame = not app.shows_frame }
}
