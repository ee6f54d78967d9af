// Draws the quilt, the line above it and the two below. Nothing here reads a key.
import big { Integer }
import colors { ColorSupport }
import extra/term_ui as ui
import extra/tui { Frame, Run, Style }
import ./app { App }
import ./inks { Inks }
import ./paint
import ./patch { Fabric }
import ./pattern

pub const main_keys = "arrows roam  +/- zoom  f find  s chart  m booklet  i invent  ? keys  q quit"

// Returns how many columns and rows were left for the quilt.
pub fn draw_screen(app: App, support: ColorSupport) -> (Size, Size) {
  inks = Inks.new(app.quilt.recipe, support)
  var room: (Size, Size) = (0, 0)
  heading(app)
  ui.with_size((columns, rows) => {
    room = (columns, rows)
    ui.canvas((edit screen) => picture(edit screen, app, inks))
  })

  piece_counts(app, inks)
  last_line(app)
  room
}

fn picture(edit screen: Frame, app: App, inks: Inks) {
  if app.glimpse is some(coarser) {
    paint.paint_quilt(edit screen, app.quilt, coarser, 2 * app.scale, inks)
  } else {
    paint.paint_quilt(edit screen, app.quilt, app.finder.center, app.scale, inks)
  }

  if app.shows_frame {
    paint.paint_frame(edit screen, app.finder.size.width, app.finder.size.height, app.scale)
  }
}

fn heading(app: App) {
  (center, size) = (app.finder.center, app.finder.size)
  ui.row(gap: 2, padding: (1, 0), () => {
    ui.label(app.quilt.recipe.name, style: Style { bold: true }, width: :fill)
    ui.label("frame {size.width}×{size.height} ({app.finished_size()})")
    ui.label("level {center.level} at {shortened(center.x)}, {shortened(center.y)}")
  })
}

// Says what it would take to sew the frame.
fn piece_counts(app: App, inks: Inks) {
  pieces = pattern.cut(app.quilt.cells(app.finder.frame()))
  var runs: List<Run> = [Run { text: " {pieces.size.with_noun("piece", "pieces")}: " }]
  for fabric, cloth in app.quilt.recipe.cloths {
    count = pattern.count(pieces, Fabric(fabric))
    if count.squares + count.triangles == 0 { continue }
    runs.push(inks.swatch(Fabric(fabric)))
    runs.push(Run { text: " {count.squares + count.triangles} {cloth.name}  " })
  }

  ui.styled_text(runs, wraps: false)
}

fn last_line(app: App) {
  if app.notice.is_empty() {
    ui.label(" {main_keys}", style: Style { dim: true })
  } else {
    ui.label(" {app.notice}", style: Style { bold: true })
  }
}

// A long number shows just its last digits, which are the ones that change as the user moves.
fn shortened(number: Integer) -> Text {
  if number.to_int() is some(small) and -1_000_000_000 < small < 1_000_000_000 { return "{small}" }
  division = number.abs().div_rem_floor(Integer.from_int(1_000_000)) else panic("a million isn't 0")
  "{if number.negative { "-" } else { "" }}…{division.remainder.decimal().pad_start(6, '0')}"
}
