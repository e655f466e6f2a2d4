// A Session runs the view with no terminal.

type Player { app: App, session: ui.Session }

fn Player.new(seed: u32 = 4, size: (Int, Int) = (80, 24)) -> Player {
  Player { app: App.new(seed), session: ui.Session.new(size) }
}

fn Player.look(edit self) -> Text {
  edit app = @app
  @session.render((edit provider) => with ui.View = edit provider { show(edit app) }).text()
}

// Returns the text on the screen after these keys are typed.
fn Player.press(edit self, keys: Str) -> Text {
  @session.send_keys(keys, uses_alt: false)
  @look()
}

test "the screen shows each lane's cashier, line and estimate" {
  var player = Player.new()
  screen = player.look()
  for lane in player.app.game.store.lanes {
    expect screen.contains(lane.cashier.label)
    expect screen.contains("wait ~{ink.minutes(lane.wait_for(lane.line.size))}")
    expect lane.line.all(shopper => screen.contains(shopper.person.label()))
  }
}

test "the minute plays out by itself, and then the game waits for the player" {
  var player = Player.new()
  expect player.press("w").contains("Closes in 18:00")
  for _ in 0..300 {
    player.session.advance(20ms)
    _ = player.look()
  }

  expect player.look().contains("Closes in 17:00") and player.app.game.turn() == :yours
}

test "a key skips the animation" {
  var player = Player.new()
  expect player.press("ww ").contains("Closes in 16:00")
}

test "a small terminal asks for more room" {
  var player = Player.new(size: (79, 24))
  expect player.look().contains("at least 80 by 24")
}

test "the screen shows your cards, the shelves and your list" {
  var player = Player.new()
  screen = player.look()
  expect screen.contains("★Carrot cake 12   carrot  Flour   Eggs    lemon")
  expect player.app.game.kitchen(:yours).hand().all(recipe => screen.contains(recipe.label))
  expect screen.contains("Shelves   aaa ccc lll ooo ttt BBB EEE FFF MMM PPP")
  expect screen.contains("Gran is free")
}

test "the news tells what the other families did" {
  var player = Player.new()
  expect player.press("w ").contains("Obi joined line")
}
