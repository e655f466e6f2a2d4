// What the screen shows, and what each key does.
import extra/term_ui as ui
import ./app { App }

pub fn show(edit app: App) {
  for cashier in app.on_duty {
    ui.panel(cashier.label, () => {
      ui.label("item {cashier.packaged} produce {cashier.produce}")
      ui.label("coupon {cashier.coupon} check {cashier.check}")
    })
  }

  if ui.is_pressed(:char('q'), help: "quit") { ui.quit() }
  ui.key_help()
}
