import random
import ./player { Player, common_keys, outcome_of, player_at_report, player_with_neighbors }

test "in evening 761, the Parks rescue Paul to the line in which they lead" {
  var player = Player.new(761)
  expect player.press("{"w".repeat(14)} ").contains("Paul switched to line 2")
  expect player.look().race().starts_with("★ Parks ~2:20")
}

// The whole screen.

// Each wait here can be worked out from the posted speeds and the baskets.
test "the whole screen, in the middle of an evening" {
  var player = Player.new()
  expect player.press("saMt$2sbec3s\t1mk3ww ").text() == """
     THE OTHER LINE MOVES FASTER   Closes in 12:00       You 8  Okafors 8  Parks 15
    ╭ 1 Kevin ─────────╮╭ 2 Inez ──────────╮╭ 3 Zed ───────────╮╭ 4 Marge ─ MAX 3 ─╮
    │ item  3s  veg 18s││ item  6s  veg 11s││ item  4s  veg  7s││ item  8s  veg  8s│
    │ $ 30s  check 200s││ $ 35s  check 180s││ $ 60s  check 240s││ $ 10s  check 120s│
    │━┄┄┄┄┄┄┄┄┄┄┄┄┄┄┄┄┄││━━━━━━━┄┄┄┄┄┄┄┄┄┄┄││━━━━━━━━━┄┄┄┄┄┄┄┄┄││ PRICE CHECK 1:24 │
    │ coach PlEaB $    ││ Ozzy  PPMBcFEl   ││▸Kit   aaFc       ││ Paul  EFM        │
    │ judge PlFcM $    ││ Pip   PPMB $     ││ Pearl cFEl       ││                  │
    │ monk  aMFlot     ││                  ││                  ││                  │
    │                  ││                  ││                  ││                  │
    │                  ││                  ││                  ││                  │
    │                  ││                  ││                  ││                  │
    ╰ wait ~4:17 ──────╯╰ wait ~1:52 ──────╯╰ wait ~0:50 ──────╯╰ wait ~1:34 ──────╯
    ★ Okafors ~0:43  Parks ~0:50  You need 2            News
     Recipe cards  ✓ paid  ~ in line  ★ a race          Paul joined line 4
    ★Carrot cake 12  ~carrot  Flour  ✓Eggs    lemon     Obi handed Ozzy 4 items
     Pasta bake   7   Pasta   Pasta  ✓Milk    Bread     Dad paid
     Apple tart   5  ~apple  ~apple  ~Flour             Gran paid
     Lemon curd   5   lemon   lemon   Eggs              You made Slaw +3
     Shelves   aaa c   ll  ooo ttt BB  EEE FF  MMM PP   You made Bruschetta +3
     Your list ·   ·   lll ·   ·   B   E   F   ·   PP   Price check on 4: Milk!
     Pantry    ·   ·   ·   ·   ·   ·   E   ·   M   ·    Okafors made Gazpacho +8
     Gran is free         Dad is free          Kit pays in ~0:18    coupons left: 2
     Your turn.
     s send   m move   h hand over   w wait   o others   ? rules   q quit
    """
}

test "the example in README.md" {
  var player = Player.new(4)
  player.app.show_rules()
  expect player.press(" sac2mg").text() == """
     THE OTHER LINE MOVES FASTER   Closes in 17:00        You 0  Okafors 0  Parks 0
    ╭ 1 Kevin ─────────╮╭ 2 Inez ──────────╮╭ 3 Zed ───────────╮╭ 4 Marge ─ MAX 3 ─╮
    │ item  3s  veg 18s││ item  6s  veg 11s││ item  4s  veg  7s││ item  8s  veg  8s│
    │ $ 30s  check 200s││ $ 35s  check 180s││ $ 60s  check 240s││ $ 10s  check 120s│
    │━━━━━━━━┄┄┄┄┄┄┄┄┄┄││ PRICE CHECK 2:56 ││ PRICE CHECK 3:22 ││ PRICE CHECK 1:42 │
    │ coach FcBloM     ││ judge PotMlc     ││ nurse aMtEBl     ││ Pearl oFP $      │
    │ pilot ctMEPF     ││▸Gran  ac         ││                  ││ Paul  tcl $      │
    │ Obi   cFEl       ││                  ││                  ││                  │
    │                  ││                  ││                  ││                  │
    │                  ││                  ││                  ││                  │
    │                  ││                  ││                  ││                  │
    ╰ pay in ~3:17 ────╯╰ stay: ~3:38 ─────╯╰ pay in ~4:07 ────╯╰ pay in ~3:12 ────╯
    ★ Okafors ~2:31  You need 4  Parks need 4           News
     Recipe cards  ✓ paid  ~ in line  ★ a race          Gran joined line 2
    ★Carrot cake 12   carrot  Flour   Eggs    lemon     Obi joined line 3
     Slaw         3  ~apple  ~carrot                    Pearl joined line 4
     Apple tart   5   apple   apple   Flour             Price check on 3: Eggs!
     Bruschetta   3   Bread   tomato                    Price check on 4: Pasta!
     Shelves   aa  ·   l   ooo tt  BBB EEE FF  MMM PPP  Price check on 2: carrot!
     Your list aa  c   l   ·   t   B   E   FF  ·   ·    Obi switched to line 1
     Pantry    ·   ·   ·   ·   ·   ·   ·   ·   ·   ·    Paul joined line 4
     Gran pays in ~3:38   Dad is free          Kit is free          coupons left: 3
     Gran goes to the back of which line?
     1-4 line   Esc cancel
    """
  expect player.press("1{"w".repeat(16)}\r").report().changes[0]
    == "2 Gran 2 → 1 0:21 faster 5:45 3:38 ✗ lost 2:07"
}

test "the rules fit on the screen, and leave a half-filled basket as it was" {
  var player = Player.new()
  filling = player.press("sa")
  rules = player.press("?")
  expect rules.contains("never foresee a check") and not rules.contains("…")
  expect rules.contains("marks can't foresee a price check, a new card or a rival taking the ★.")
  expect rules.contains("can't foresee a price check, a newly drawn card or anyone's next move.")
  expect rules.contains("Or pass some to a free relative, who joins the back of that line.")
  expect rules.contains("o Look") and rules.contains("★ You need 4  Okafors need 4  Parks need 4")
  expect player.press("a") == filling
}

test "any keys leave a whole screen, with nothing cut off" (seed: u32) {
  var player = Player.new(seed), rng = random.new(seed)
  for _ in 0..120 {
    screen = player.press(common_keys[rng.below(common_keys.size)])
    if player.session.has_quit() { return }
    expect screen.rows.size == 24
    expect player.app.is_busy() or not screen.contains("…")

    // The race is there just while the store is open, even under the rules.
    race = screen.rows.filter(row => row.trim().starts_with("★ ") and row.contains("Okafors"))
    expect race.size == if player.app.game.is_closed() { 0 } else { 1 }
  }
}

// The animation.

test "the minute plays out by itself, and then the game waits for the player" {
  var player = Player.new()
  expect player.press("w").contains("Closes in 18:00")
  for _ in 0..300 {
    player.session.advance(20ms)
    _ = player.look()
  }

  expect player.look().contains("Closes in 17:00") and player.app.game.turn() == :yours
}

test "a key skips the animation" {
  var player = Player.new()
  expect player.press("ww ").contains("Closes in 16:00")
}

// The terminal's size.

test "the game is centered on a larger terminal" {
  (size, right, down) = each(((100, 30), 10, 3), ((81, 25), 0, 0))
  keys = each("", "?")
  var usual = Player.new(), larger = Player.new(size: size)
  moved = usual.press(keys).rows.map(row => " ".repeat(right) + row)
  expect larger.press(keys).text().trim_end() == "\n".repeat(down) + moved.join("\n")
}

test "a small terminal asks for more room" {
  var player = Player.new(size: (79, 24))
  expect player.look().contains("at least 80 by 24")
}

test "no turn is spent while the terminal is too small to show it" {
  var player = Player.new(size: (79, 24))
  _ = player.press("w")
  expect player.app.game.turns_taken == 0
}

test "Q quits on a terminal that's too small" {
  var player = Player.new(size: (79, 24))
  _ = player.press("Q")
  expect player.session.has_quit()
}

test "no keys change the evening while the terminal is too small, and q still asks" (seed: u32) {
  var player = Player.new(seed), rng = random.new(seed)
  screen = player.press("w {each("", "s\t", "m", "h", "o", "?")}")
  player.session.resize(each((79, 24), (80, 23), (40, 10)))
  _ = player.look()
  for _ in 0..30 {
    _ = player.press(common_keys[rng.below(common_keys.size)].replace("q", ""))
  }

  player.session.resize((80, 24))
  expect player.look() == screen

  player.session.resize((40, 10))
  _ = player.look()
  expect player.press("q").contains("go home?") and not player.press("n").contains("go home?")
  _ = player.press("qy")
  expect player.session.has_quit()
}

// Capitals, and the two codes for Backspace.

test "capitals send, wait, ask to quit and keep playing" {
  var player = Player.new(23), in_lower_case = Player.new(23)
  expect player.press("SEFM4") == in_lower_case.press("sefm4")
  expect player.press("W") == in_lower_case.press("w")
  expect player.press("Q").contains("go home?")
  expect player.press("N").contains("Your turn.") and not player.session.has_quit()
}

test "in the report, R replays the evening and N starts the next" {
  (key, seed) = each(("R", u32(4)), ("N", u32(5)))
  var player = player_at_report(4), fresh = Player.new(seed)
  expect player.press(key) == fresh.look()
}

test "every letter does the same in either case, on every screen and any terminal" {
  var player = player_with_neighbors()
  closing = "w".repeat(16)
  _ = player.press(
    each("", "w", "s", "m", "mg", "h", "hd", "hdg", "o", "?", "q", closing, "{closing}\r")
  )
  size = each((80, 24), (40, 10))
  for letter in "abcdefghijklmnopqrstuvwxyz".chars {
    key = "{letter}"
    expect outcome_of(player.app, size, key.upper_ascii()) == outcome_of(player.app, size, key)
  }
}

test "Backspace works on a terminal that sends it as Ctrl-H" {
  var player = Player.new()
  expect player.press("sab\x08").contains("Gran takes a___")
}

test "both codes for Backspace do the same, wherever they're pressed" (seed: u32) {
  var with_del = player_with_neighbors(), with_ctrl_h = player_with_neighbors()
  var rng = random.new(seed)
  keys = each("sab", "hdg\t")
  expect with_del.press("{keys}\x7f") == with_ctrl_h.press("{keys}\x08")
  for _ in 0..20 {
    more = common_keys[rng.below(common_keys.size)]
    expect with_del.press("{more}\x7f") == with_ctrl_h.press("{more}\x08")
  }
}
