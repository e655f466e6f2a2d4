// Connects the app to the terminal's keys, timers and screen.
import extra/term_ui as ui
import extra/tui { Frame }
import ./app { App }
import ./family_view
import ./floor_view
import ./ink
import ./prompt_view

// A minute at the registers takes a little over a second to watch.
const time_per_second = 20ms
const time_per_rival = 400ms

pub fn show(edit app: App) {
  ui.intercept_keys(event => {
    :key(key, :plain) = event else return false
    app.press(key)
    if app.has_quit { ui.quit() }
    true
  })

  if app.is_busy() {
    is_due = if app.game.turn() is none {
      ui.every("registers", time_per_second)
    } else {
      ui.every("rivals", time_per_rival)
    }

    if is_due { app.advance() }
  }

  ui.with_size((columns, rows) => {
    if columns < ink.columns or rows < ink.rows {
      ui.text("Please make the terminal at least {ink.columns} by {ink.rows}.")
    } else {
      left = (columns - ink.columns) / 2
      top = (rows - ink.rows) / 2
      ui.canvas((edit frame) => frame.put_frame(left, top, screen(app)))
    }
  })
}

fn screen(app: App) -> Frame {
  var frame = Frame.new((ink.columns, ink.rows))
  floor_view.draw(edit frame, app.game, app.mode)
  family_view.draw(
    edit frame,
    app.game,
    if app.mode is :filling(errand) { errand.goods } else { [] },
  )
  prompt_view.draw(edit frame, app)
  frame
}
