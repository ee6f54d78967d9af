// What the screen shows, and what each key does.
import extra/term_ui as ui
import ./grid { Grid }
import ./paint
import ./patch { Cell, Corner, Patch }

pub fn show() {
  pinwheel = Grid.filled_by(2, 2, (x, y) => {
    corner: Corner = if y == 0 { Corner.all[x] } else { Corner.all[3 - x] }
    Cell.split(corner.turned(1), Patch { fabric: 0 }, Patch { fabric: 1 })
  })

  ui.canvas((edit screen) => paint.paint_grid(edit screen, pinwheel, 2, [:red, :white]))
  if ui.is_pressed(:char('q'), help: "quit") { ui.quit() }
  ui.key_help()
}
