// What the screen shows, and what each key does.
import extra/term_ui as ui
import ./app { App }
import ./grid
import ./litter { litter_size }

// This runs again after every key or timer, so change the state only inside a handler.
pub fn show(edit app: App) {
  ui.with_size((columns, rows) => {
    if columns < grid.min_columns or rows < grid.min_rows {
      ui.text("Nine faces need a terminal of at least {grid.min_columns} by {grid.min_rows + 1}.")
    } else {
      ui.canvas((edit frame) => grid.paint(edit frame, app.current))
    }
  })

  ui.label("1-9 pick  q quit")

  for slot in 0..litter_size {
    if ui.is_pressed(:char(Char(u8('1' + slot)))) { app.toggle_favorite(slot) }
  }

  if ui.is_pressed(:char('q')) { ui.quit() }
}
