// What the screen shows.
import extra/term_ui as ui
import extra/tui { Style }
import ./grid
import ./help
import ./keys
import ./layout { TerminalSize, smallest }
import ./state { State }
import ./status

const blink_time = 150ms
const time_between_blinks = 700ms

// This runs again after every key or timer, so change the state only inside a handler.
pub fn show(edit state: State) {
  ui.with_size((columns, rows) => {
    size = TerminalSize { columns, rows }
    if state.prompt == :help {
      ui.canvas((edit frame) => help.paint(edit frame))
    } else if not size.fits_faces() {
      ui.text("Nine faces need a terminal of at least {smallest.columns} by {smallest.rows}.")
      ui.spacer()
    } else {
      nine = state.app.current()
      ui.canvas((edit frame) => match state.screen {
        :nine => grid.paint(edit frame, nine, state.blinker)
        :gallery =>
          grid.paint_gallery(edit frame, state.app.gallery, nine.kept_stars, state.blinker)
      })
    }

    status_line(edit state, columns)
    ui.intercept_keys(event => keys.handle_event(edit state, event, size))
  })

  blink(edit state)
}

// Faces blink one at a time, since two that differ only in their pupils would look alike with their
// eyes shut. The app's generator isn't used, so that a seed's faces don't depend on timing.
fn blink(edit state: State) {
  if state.blinker is none {
    if ui.after("eyes open", time_between_blinks) { state.blinker = Random.below(grid.cell_count) }
  } else if ui.after("eyes shut", blink_time) {
    state.blinker = none
  }
}

fn status_line(edit state: State, columns: Int) {
  if state.prompt is some(prompt) { return bar(status.prompt(state.app, prompt, columns)) }
  if state.notice.text.is_empty() { return bar(status.keys(state.app, state.screen, columns)) }
  bar(status.notice(state.app, state.screen, state.notice.text, columns))
  state.notice.run_timer()
}

fn bar(text: Str) { ui.label(text, style: Style { reverse: true }) }
