// A Session runs the view with no terminal.

test "the screen posts the speeds of each cashier on duty" {
  var app = App.new(1), session = ui.Session.new((80, 24))
  frame = session.render((edit provider) => with ui.View = edit provider { show(edit app) })
  for cashier in app.on_duty {
    expect frame.text().contains(cashier.label)
    expect frame.text().contains("coupon {cashier.coupon} check {cashier.check}")
  }
}
