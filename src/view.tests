import random
import ./helpers { gran, held_by, monk }
import ./player { Player, Screen, player_at_report, player_with_neighbors }

// Each wait here can be worked out from the posted speeds and the baskets.
test "the whole screen, in the middle of an evening" {
  var player = Player.new()
  expect player.press("saMt$2sbec3s\t1mk3ww ").text() == """
     THE OTHER LINE MOVES FASTER   Closes in 12:00       You 8  Okafors 8  Parks 15
    ╭ 1 Kevin ─────────╮╭ 2 Inez ──────────╮╭ 3 Zed ───────────╮╭ 4 Marge ─ MAX 3 ─╮
    │ item  3s  veg 18s││ item  6s  veg 11s││ item  4s  veg  7s││ item  8s  veg  8s│
    │ $ 30s  check 200s││ $ 35s  check 180s││ $ 60s  check 240s││ $ 10s  check 120s│
    │━┄┄┄┄┄┄┄┄┄┄┄┄┄┄┄┄┄││━━━━━━━┄┄┄┄┄┄┄┄┄┄┄││━━━━━━━━━┄┄┄┄┄┄┄┄┄││ PRICE CHECK 1:24 │
    │ coach PlEaB $    ││ Ozzy  PPMBcFEl   ││▸Kit   aaFc       ││ Paul  EFM        │
    │ judge PlFcM $    ││ Pip   PPMB $     ││ Pearl cFEl       ││                  │
    │ monk  aMFlot     ││                  ││                  ││                  │
    │                  ││                  ││                  ││                  │
    │                  ││                  ││                  ││                  │
    │                  ││                  ││                  ││                  │
    ╰ wait ~4:17 ──────╯╰ wait ~1:52 ──────╯╰ wait ~0:50 ──────╯╰ wait ~1:34 ──────╯
    ★ Okafors ~0:43  Parks ~0:50  You need 2            News
     Recipe cards  ✓ paid  ~ in line  ★ a race          Paul joined line 4
    ★Carrot cake 12  ~carrot  Flour  ✓Eggs    lemon     Obi handed Ozzy 4 items
     Pasta bake   7   Pasta   Pasta  ✓Milk    Bread     Dad paid
     Apple tart   5  ~apple  ~apple  ~Flour             Gran paid
     Lemon curd   5   lemon   lemon   Eggs              You made Slaw +3
     Shelves   aaa c   ll  ooo ttt BB  EEE FF  MMM PP   You made Bruschetta +3
     Your list ·   ·   lll ·   ·   B   E   F   ·   PP   Price check on 4: Milk!
     Pantry    ·   ·   ·   ·   ·   ·   E   ·   M   ·    Okafors made Gazpacho +8
     Gran is free         Dad is free          Kit pays in ~0:18    coupons left: 2
     Your turn.
     s send   m move   h hand over   w wait   o others   ? rules   q quit
    """
}

test "the minute plays out by itself, and then the game waits for the player" {
  var player = Player.new()
  expect player.press("w").contains("Closes in 18:00")
  for _ in 0..300 {
    player.session.advance(20ms)
    _ = player.look()
  }

  expect player.look().contains("Closes in 17:00") and player.app.game.turn() == :yours
}

test "a key skips the animation" {
  var player = Player.new()
  expect player.press("ww ").contains("Closes in 16:00")
}

test "a small terminal asks for more room" {
  var player = Player.new(size: (79, 24))
  expect player.look().contains("at least 80 by 24")
}

test "no turn is spent while the terminal is too small to show it" {
  var player = Player.new(size: (79, 24))
  _ = player.press("w")
  expect player.app.game.turns_taken == 0
}

test "a third o or Esc brings my cards back, and looking costs no turn" {
  var player = Player.new()
  own = player.press("{"w".repeat(each(0, 5, 18))} ")
  game = copy player.app.game
  expect player.press("o") != own
  expect player.press(each("oo", "\x1b", "o\x1b")) == own and player.app.game.events == game.events
}

test "any other key brings my cards back, and then acts as usual" {
  var player = Player.new()
  _ = player.press("{"w".repeat(each(0, 5, 18))} ")
  var looker = Player.of(player.app)
  _ = looker.press(each("o", "oo"))
  for key in common_keys.filter(keys => keys != "o") {
    expect outcome_of(looker.app, (80, 24), key) == outcome_of(player.app, (80, 24), key)
  }
}

test "o doesn't look while an action is being chosen, in the report, or as it answers" {
  var player = player_with_neighbors()
  _ = player.press(each("s", "m", "mg", "h", "hd", "hdg", "?", "q", "{"w".repeat(16)}\r"))
  expect not player.press("o").contains("Okafors' cards") and player.app.looking_at == :yours
}

test "letters fill a basket, and a number sends it to that line" {
  var player = Player.new()
  screen = player.press("saMe\x7ft$")
  expect screen.contains("Gran takes aMt_$") and screen.contains("Shelves   aa  ccc")
  expect player.press("2").contains("▸Gran  aMt $")
  expect player.app.game.store.find(gran)?.lane == 1
}

test "a refusal is shown only until the next key" {
  var player = Player.new()
  expect player.press("saaaa").contains("no more of that on the shelf")
  expect player.press("b").contains("Gran takes aaaB")
}

test "a fourth coupon is refused" {
  var player = Player.new()
  expect player.press("sa$1sb$2se$3 ").contains("coupons left: 0")
  while player.app.game.outlook(:yours).free_relative() is none { _ = player.press("w ") }
  expect player.press("sm$").contains("You have no coupon left.")
}

test "another family's coupons don't count against yours" {
  var player = Player.new()
  expect player.press("{"w".repeat(17)} ").contains("coupons left: 3")
  expect player.app.game.store.coupons_left(:parks) == 0
  expect player.press("s$").contains("Gran takes ____$")
}

test "a refused key says why, and costs neither the turn nor the basket" {
  var player = Player.new()
  expect player.press("saaaa").contains("no more of that on the shelf")
  expect player.press("m4").contains("too many items for the express lane")
  expect player.app.game.turns_taken == 0
  _ = player.press("1")
  expect held_by(player.app.game.store, gran).goods() == [:apple, :apple, :apple, :milk]
}

test "Esc takes back an action that isn't finished" {
  var player = Player.new()
  expect player.press("sa\x1b").contains("Your turn.") and player.app.game.store.stock(:apple) == 3
}

test "m moves a relative to the back of another line" {
  var player = Player.new()
  expect player.press("mg").contains("They aren't in a line.")
  player = Player.new()
  expect player.press("sa2mg").contains("stay: ~")
  _ = player.press("1")
  expect player.app.game.store.lanes[0].line.last()?.person == gran
}

test "Backspace works on a terminal that sends it as Ctrl-H" {
  var player = Player.new()
  expect player.press("sab\x08").contains("Gran takes a___")
}

test "after the report, an evening can be replayed or the next one begun" {
  var player = player_at_report(), fresh = Player.new()
  expect player.press("r") == fresh.look()
  player = player_at_report(u32.max_value())
  expect player.press("n").contains("Closes in 18:00")
  screen = player.press("{"w".repeat(18)}\r")
  expect screen.text().starts_with(" CLOSING REPORT   evening 0\n")
}

test "the rules fit on the screen, and leave a half-filled basket as it was" {
  var player = Player.new()
  filling = player.press("sa")
  rules = player.press("?")
  expect rules.contains("never foresee a check") and not rules.contains("…")
  expect rules.contains("marks can't foresee a price check, a new card or a rival taking the ★.")
  expect rules.contains("can't foresee a price check, a newly drawn card or anyone's next move.")
  expect rules.contains("Or pass some to a free relative, who joins the back of that line.")
  expect rules.contains("o Look") and rules.contains("★ You need 4  Okafors need 4  Parks need 4")
  expect player.press("a") == filling
}

test "quitting in the middle of an evening asks first" {
  var player = Player.new()
  expect player.press("wq").contains("go home?")
  expect player.press("w").contains("Closes in 17:00") and not player.session.has_quit()
  _ = player.press("qy")
  expect player.session.has_quit()
}

test "q asks in the last minute and after closing, and quits at once in the report" {
  var player = Player.new()
  (skip, status) = each(("", "The Okafors are deciding"), (" ", "The store has closed."))
  expect player.press("{"w".repeat(18)}{skip}").contains(status)
  expect player.press("q").contains("Go home without the closing report?")
  expect player.press("n").contains("The store has closed.")
  expect player.press("\r").contains("CLOSING REPORT") and not player.session.has_quit()
  _ = player.press("q")
  expect player.session.has_quit()
}

test "capitals send, wait, ask to quit and keep playing" {
  var player = Player.new(23), in_lower_case = Player.new(23)
  expect player.press("SEFM4") == in_lower_case.press("sefm4")
  expect player.press("W") == in_lower_case.press("w")
  expect player.press("Q").contains("go home?")
  expect player.press("N").contains("Your turn.") and not player.session.has_quit()
}

test "in the report, R replays the evening and N starts the next" {
  (key, seed) = each(("R", u32(4)), ("N", u32(5)))
  var player = player_at_report(4), fresh = Player.new(seed)
  expect player.press(key) == fresh.look()
}

test "Q quits on a terminal that's too small" {
  var player = Player.new(size: (79, 24))
  _ = player.press("Q")
  expect player.session.has_quit()
}

const common_keys = [
  "s\t1", "s\t2", "s\t\t3", "s\t\t4", "s", "mg", "md", "mk", "hgd", "hdg", "hkd", "hdk", "hgk",
  "hkg", "\t", "\r", "\x7f", "\x1b ", "$", "1", "2", "3", "4", "5", "0", "a", "m", "E", "é", "w",
  "wwww", "o", "?", "q", "n", "r", "\x1b[B",
]

test "any keys leave a whole screen, with nothing cut off" (seed: u32) {
  var player = Player.new(seed), rng = random.new(seed)
  for _ in 0..120 {
    screen = player.press(common_keys[rng.below(common_keys.size)])
    if player.session.has_quit() { return }
    expect screen.rows.size == 24
    expect player.app.is_busy() or not screen.contains("…")

    // The race is there just while the store is open, even under the rules.
    race = screen.rows.filter(row => row.trim().starts_with("★ ") and row.contains("Okafors"))
    expect race.size == if player.app.game.is_closed() { 0 } else { 1 }
  }
}

test "no keys change the evening while the terminal is too small, and q still asks" (seed: u32) {
  var player = Player.new(seed), rng = random.new(seed)
  screen = player.press("w {each("", "s\t", "m", "h", "o", "?")}")
  player.session.resize(each((79, 24), (80, 23), (40, 10)))
  _ = player.look()
  for _ in 0..30 {
    _ = player.press(common_keys[rng.below(common_keys.size)].replace("q", ""))
  }

  player.session.resize((80, 24))
  expect player.look() == screen

  player.session.resize((40, 10))
  _ = player.look()
  expect player.press("q").contains("go home?") and not player.press("n").contains("go home?")
  _ = player.press("qy")
  expect player.session.has_quit()
}

// Presses q in a copy of the app, and expects it to quit at once only if there's nothing to lose.
fn expect_q_loses_nothing(app: App, size: (Int, Int)) {
  var player = Player.of(app, size)
  has_played = app.game.events.any(event => event is :acted(:yours, _))
  screen = player.press("q")
  expect player.session.has_quit() == (app.mode is :reading_report or not has_played)
  if player.session.has_quit() { return }

  is_closed = player.app.game.is_closed()
  expect screen.contains(if is_closed { "without the closing report?" } else { "and go home?" })
  _ = player.press("y")
  expect player.session.has_quit()
}

test "from the first turn until the report, q asks after any keys, on any terminal" (seed: u32) {
  var player = Player.new(seed), rng = random.new(seed)
  size = each((80, 24), (40, 10))
  other_keys = common_keys.filter(keys => keys != "q")
  while player.app.mode is not :reading_report {
    // Whatever the random keys began, the rest move on to the next minute or the report.
    for keys in [other_keys[rng.below(other_keys.size)], "\x1b \x1b w", " ", "?", " \r"] {
      expect_q_loses_nothing(player.app, size)
      _ = player.press(keys)
    }
  }

  expect_q_loses_nothing(player.app, size)
}

// What a key leaves on the screen and behind it.
fn outcome_of(app: App, size: (Int, Int), key: Str) -> (Screen, Text, Bool) {
  var player = Player.of(app, size)
  screen = player.press(key)
  (screen, "{player.app.mode} {player.app.game.events}", player.session.has_quit())
}

test "every letter does the same in either case, on every screen and any terminal" {
  var player = player_with_neighbors()
  closing = "w".repeat(16)
  _ = player.press(
    each("", "w", "s", "m", "mg", "h", "hd", "hdg", "o", "?", "q", closing, "{closing}\r")
  )
  size = each((80, 24), (40, 10))
  for letter in "abcdefghijklmnopqrstuvwxyz".chars {
    key = "{letter}"
    expect outcome_of(player.app, size, key.upper_ascii()) == outcome_of(player.app, size, key)
  }
}

test "both codes for Backspace do the same, wherever they're pressed" (seed: u32) {
  var with_del = player_with_neighbors(), with_ctrl_h = player_with_neighbors()
  var rng = random.new(seed)
  keys = each("sab", "hdg\t")
  expect with_del.press("{keys}\x7f") == with_ctrl_h.press("{keys}\x08")
  for _ in 0..20 {
    more = common_keys[rng.below(common_keys.size)]
    expect with_del.press("{more}\x7f") == with_ctrl_h.press("{more}\x08")
  }
}

test "in evening 761, the Parks rescue Paul to the line in which they lead" {
  var player = Player.new(761)
  expect player.press("{"w".repeat(14)} ").contains("Paul switched to line 2")
  expect player.look().race().starts_with("★ Parks ~2:20")
}
