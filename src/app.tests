// What the keys do. Tab is in shopping.tests, and the keys of a handover are in handovers.tests.
import random
import ./helpers { gran, line_1, line_2 }
import ./player { Player, common_keys, outcome_of, player_at_report, player_with_neighbors }

// Sending and moving.

test "letters fill a basket, and a number sends it to that line" {
  var player = Player.new()
  screen = player.press("saMe\x7ft$")
  expect screen.contains("Gran takes aMt_$") and screen.contains("Shelves   aa  ccc")
  expect player.press("2").contains("▸Gran  aMt $")
  expect player.app.game.store.find(gran)?.lane == line_2
}

test "a second $ takes the coupon back, and no fourth relative can be sent" {
  var player = Player.new()
  expect player.press("sa$").footers()[line_2] == "pay in ~2:02"
  expect player.press("$").footers()[line_2] == "pay in ~1:27"
  screen = player.press("2sb3se3s")
  expect screen.prompt() == "All three are in line. Move one, hand items over or wait."
  expect screen.clock().text == "Closes in 15:00" and screen.contains("coupons left: 3")
}

test "a refusal is shown only until the next key" {
  var player = Player.new()
  expect player.press("saaaa").contains("no more of that on the shelf")
  expect player.press("b").contains("Gran takes aaaB")
}

test "a fourth coupon is refused" {
  var player = Player.new()
  expect player.press("sa$1sb$2se$3 ").contains("coupons left: 0")
  while player.app.game.outlook(:yours).free_relative() is none { _ = player.press("w ") }
  expect player.press("sm$").contains("You have no coupon left.")
}

test "another family's coupons don't count against yours" {
  var player = Player.new()
  expect player.press("{"w".repeat(17)} ").contains("coupons left: 3")
  expect player.app.game.store.coupons_left(:parks) == 0
  expect player.press("s$").contains("Gran takes ____$")
}

test "a refused key says why, and costs neither the turn nor the basket" {
  var player = Player.new()
  expect player.press("saaaa").contains("no more of that on the shelf")
  expect player.press("m4").contains("too many items for the express lane")
  expect player.app.game.turns_taken == 0
  _ = player.press("1")
  expect player.app.game.store.basket_held_by(gran).goods() == [:apple, :apple, :apple, :milk]
}

test "Esc takes back an action that isn't finished" {
  var player = Player.new()
  expect player.press("sa\x1b").contains("Your turn.") and player.app.game.store.stock(:apple) == 3
}

test "m moves a relative to the back of another line" {
  var player = Player.new()
  expect player.press("mg").contains("They aren't in a line.")
  player = Player.new()
  expect player.press("sa2mg").contains("stay: ~")
  _ = player.press("1")
  expect player.app.game.store.lanes[line_1].line.last()?.person == gran
}

// Looking at another family.

test "a third o or Esc brings my cards back, and looking costs no turn" {
  var player = Player.new()
  own = player.press("{"w".repeat(each(0, 5, 18))} ")
  game = copy player.app.game
  expect player.press("o") != own
  expect player.press(each("oo", "\x1b", "o\x1b")) == own and player.app.game.events == game.events
}

test "any other key brings my cards back, and then acts as usual" {
  var player = Player.new()
  _ = player.press("{"w".repeat(each(0, 5, 18))} ")
  var looker = Player.of(player.app)
  _ = looker.press(each("o", "oo"))
  for key in common_keys.filter(keys => keys != "o") {
    expect outcome_of(looker.app, (80, 24), key) == outcome_of(player.app, (80, 24), key)
  }
}

test "o doesn't look while an action is being chosen, in the report, or as it answers" {
  var player = player_with_neighbors()
  _ = player.press(each("s", "m", "mg", "h", "hd", "hdg", "?", "q", "{"w".repeat(16)}\r"))
  expect not player.press("o").contains("Okafors' cards") and player.app.looking_at == :yours
}

// Quitting and playing again.

test "quitting in the middle of an evening asks first" {
  var player = Player.new()
  expect player.press("wq").contains("go home?")
  expect player.press("w").contains("Closes in 17:00") and not player.session.has_quit()
  _ = player.press("qy")
  expect player.session.has_quit()
}

test "q asks in the last minute and after closing, and quits at once in the report" {
  var player = Player.new()
  (skip, status) = each(("", "The Okafors are deciding"), (" ", "The store has closed."))
  expect player.press("{"w".repeat(18)}{skip}").contains(status)
  expect player.press("q").contains("Go home without the closing report?")
  expect player.press("n").contains("The store has closed.")
  expect player.press("\r").contains("CLOSING REPORT") and not player.session.has_quit()
  _ = player.press("q")
  expect player.session.has_quit()
}

// Presses q in a copy of the app, and expects it to quit at once only if there's nothing to lose.
fn expect_q_loses_nothing(app: App, size: (Int, Int)) {
  var player = Player.of(app, size)
  has_played = app.game.events.any(event => event is :acted(:yours, _))
  screen = player.press("q")
  expect player.session.has_quit() == (app.mode is :reading_report or not has_played)
  if player.session.has_quit() { return }

  is_closed = player.app.game.is_closed()
  expect screen.contains(if is_closed { "without the closing report?" } else { "and go home?" })
  _ = player.press("y")
  expect player.session.has_quit()
}

test "from the first turn until the report, q asks after any keys, on any terminal" (seed: u32) {
  var player = Player.new(seed), rng = random.new(seed)
  size = each((80, 24), (40, 10))
  other_keys = common_keys.filter(keys => keys != "q")
  while player.app.mode is not :reading_report {
    // Whatever the random keys began, the rest move on to the next minute or the report.
    for keys in [other_keys[rng.below(other_keys.size)], "\x1b \x1b w", " ", "?", " \r"] {
      expect_q_loses_nothing(player.app, size)
      _ = player.press(keys)
    }
  }

  expect_q_loses_nothing(player.app, size)
}

test "after the report, an evening can be replayed or the next one begun" {
  var player = player_at_report(), fresh = Player.new()
  expect player.press("r") == fresh.look()
  player = player_at_report(u32.max_value())
  expect player.press("n").contains("Closes in 18:00")
  screen = player.press("{"w".repeat(18)}\r")
  expect screen.text().starts_with(" CLOSING REPORT   evening 0\n")
}
