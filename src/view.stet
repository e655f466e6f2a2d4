// Connects the app to the terminal's keys, timers and screen.
import extra/term_ui as ui
import extra/tui { Key }
import ./app { App }
import ./family_view
import ./floor_view
import ./goods { Good }
import ./ink
import ./prompt_view
import ./report_view
import ./rules_view

// A minute at the registers takes a little over a second to watch.
const time_per_second = 20ms
const time_per_rival = 400ms

pub fn show(edit app: App) {
  if app.is_busy() {
    is_due = if app.game.turn() is none {
      ui.every("registers", time_per_second)
    } else {
      ui.every("rivals", time_per_rival)
    }

    if is_due { app.advance() }
  }

  ui.with_size((columns, rows) => {
    has_room = columns >= ink.columns and rows >= ink.rows
    take_keys(edit app, has_room)
    if has_room {
      margins = ((columns - ink.columns) / 2, (rows - ink.rows) / 2)
      ui.column(height: :fill, padding: margins, () => page(app))
    } else if app.interruption == :quit_question {
      prompt_view.show(app)
    } else {
      ui.text("Please make the terminal at least {ink.columns} by {ink.rows}.")
    }
  })
}

// While there's no room to show the game, the player can only quit.
fn take_keys(edit app: App, has_room: Bool) {
  ui.intercept_keys(event => {
    key: Key = match event {
      :key(:char(char), :plain) => :char(char.lower_ascii())  // Caps Lock makes no difference.
      :key(plain, :plain) => plain
      :key(:char('h'), :ctrl) => :backspace  // Some terminals send it this way.
      else => return false
    }

    if not has_room and key != :char('q') and app.interruption != :quit_question { return true }
    is_scrolling = key is :up | :down | :page_up | :page_down
    if is_scrolling and app.mode is :reading_report and app.interruption is none { return false }
    app.press(key)
    if app.has_quit { ui.quit() }
    true
  })
}

fn page(app: App) {
  if app.interruption == :rules {
    ui.column(height: :fixed(ink.rows - 2), padding: (1, 0), () => rules_view.show())
  } else if app.mode is :reading_report {
    ui.column(height: :fixed(ink.rows - 2), padding: (1, 0), () => report_view.show(app.game))
  } else {
    ui.canvas(height: :fixed(ink.rows - 2), (edit frame) => {
      game = app.game
      outlook = game.outlook(:yours)
      picked: [Good] = if app.mode is :filling(errand) { errand.goods } else { [] }
      floor_view.draw_header(
        edit frame,
        game.seconds_left(),
        family => game.kitchen(family).score(),
      )
      floor_view.draw_lanes(edit frame, outlook, app.mode)
      family_view.draw(
        edit frame,
        outlook.of(app.looking_at),
        game.events,
        picked,
        app.planned_store(),
      )
    })
  }

  ui.column(padding: (1, 0), () => prompt_view.show(app))
}
