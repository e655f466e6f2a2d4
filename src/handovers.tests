// Handing over and splitting, as the player does them. store.tests has the rules of both moves.
import ./evenings { first_seeds, for_each_turn, wait_seconds, wait_step }
import ./game { Event, Game }
import ./goods { Good }
import ./helpers { dad, gran, line_1, line_2, line_3, line_4, monk, nurse, obi }
import ./ink { minutes }
import ./people { Person, Stranger }
import ./player { Player, game_after, player_with_neighbors, screen_after, screen_of }
import ./scenes { Arrival, scene, unrelated_hands }

fn Game.seconds_until(self, event: Event) -> Int {
  var later = copy self
  while not later.events[@events.size..].has(event) { wait_step(edit later) }
  later.time - @time
}

fn expect_no_change(game: Game, keys: Str) {
  after = game_after(game, keys)
  expect after.store == game.store and after.events == game.events and after.turn() == :yours
}

fn expect_refusal(game: Game, keys: Str, message: Str) {
  expect screen_after(game, keys).prompt() == message
  expect_no_change(game, keys)
}

// Handing items to a neighbor.

test "h hands the chosen items to a neighbor" {
  var player = player_with_neighbors()
  expect player.press("hdgcb").contains("Dad to Gran: cB_   carrot Bread Eggs")
  expect player.press("c").contains("no more of that in the basket")
  _ = player.press("\r")
  expect player.app.game.store.basket_held_by(gran).goods() == [:apple, :carrot, :bread]
  expect player.app.game.store.basket_held_by(dad).goods() == [:eggs]
}

test "Backspace takes back an item, and Enter needs at least one" {
  var player = player_with_neighbors()
  expect player.press("hdgc\x7f\r").contains("Choose at least one item.")
}

test "no more items can be chosen than the taker has room for" {
  var player = Player.new()
  _ = player.press("sbec3sao4 ")
  expect player.press("hgdb").contains("Gran to Dad: B ")
  expect player.press("e").contains("more than the other basket can take")
}

test "handing over everything frees the giver" {
  var player = player_with_neighbors()
  expect player.press("hdg\t\r").contains("Dad is free")
}

fn handover_scene() -> Game {
  scene(
    [
      (monk, line_1, "a"),
      (obi, line_1, "PtMo"),
      (gran, line_2, "Pto"),
      (nurse, line_3, "aac"),
      (dad, line_3, "M"),
    ],
    hands: unrelated_hands,
  )
}

test "the race and the estimates show what a handover would give, and Enter makes it so" {
  expect screen_after(handover_scene(), each("", "hdg"))
    .race()
    .starts_with("★ Okafors ~0:56  You ~1:17")
  keys = each("hdgm", "hdgm\r")
  expect screen_after(handover_scene(), keys).race().starts_with("★ You ~0:44  Okafors ~0:56")
  expect screen_after(handover_scene(), keys).relatives()
    == "Gran pays in ~0:44 Dad is free Kit is free"
}

test "Esc or Backspace takes back what a handover would give" {
  game = handover_scene()
  expect screen_after(game, "hdgm\x7f") == screen_after(game, "hdg")

  expect screen_after(game, "hdgm\x1b") == screen_of(game)
  expect_no_change(game, "hdgm\x1b")
}

// Tries each handover of all that fits, and of an item less, and counts those that are allowed.
fn expect_true_handovers(seed: u32) -> Int {
  var allowed = 0
  for_each_turn(seed, (game, family) => {
    if family != :yours { return }
    for pair in ["gd", "gk", "dg", "dk", "kg", "kd"] {
      for keys in ["h{pair}\t", "h{pair}\t\x7f"] {
        handed = game_after(game, "{keys}\r")
        if handed.turns_taken == game.turns_taken { continue }
        (before, after) = (screen_after(game, keys), screen_of(handed))
        expect before.styled_race() == after.styled_race()
          and before.relatives() == after.relatives()
        allowed += 1
      }
    }
  })

  allowed
}

test "what's shown before any handover is what's shown just after it" (seed: u32) {
  _ = expect_true_handovers(seed)
}

test "five evenings allow many such handovers" {
  expect first_seeds(5).sum(seed => expect_true_handovers(seed)) > 20
}

// Splitting a basket with a free relative.

test "a relative who isn't in line can't give, but can take" {
  var player = player_with_neighbors()
  expect player.press("hk").contains("They aren't in a line.")
  expect player.press("d").contains("Which neighbor or free relative takes them from Dad?")
  screen = player.press("k")
  expect screen.prompt() == "Dad to Kit: __   carrot Bread Eggs"
  expect screen.key_hints()
    == "Tab all but the first   Backspace take back   Enter hand over   Esc cancel"
}

fn scene_behind_obi() -> Game {
  scene(
    [(monk, line_1, "a"), (gran, line_1, "tMBE"), (nurse, line_2, "B"), (obi, line_2, "PtMo")],
    pantries: [(:yours, "Po")],
  )
}

test "the race and the estimates show what a split would give, and Enter makes it so" {
  game = scene_behind_obi()
  expect screen_of(game).race().starts_with("★ Okafors ~1:00  You ~1:04")
  for keys in ["hgdbe", "hgdbe\r"] {
    expect screen_after(game, keys).race().starts_with("★ You ~0:40  Okafors ~1:00")
    expect screen_after(game, keys).relatives()
      == "Gran pays in ~0:40 Dad pays in ~1:14 Kit is free"
  }

  split = game_after(game, "hgdbe\r")
  expect screen_of(split).line(line_1) == ["monk a", "▸Gran tM", "▸Dad BE"]
  expect Good.all.all(good => split.store.stock(good) == game.store.stock(good))
  expect split.turns_taken == game.turns_taken + 1
}

test "Esc takes back what a split would give" {
  game = scene_behind_obi()
  expect screen_after(game, "hgdbe\x1b") == screen_of(game)
  expect_no_change(game, "hgdbe\x1b")
}

test "the race under the rules shows what a split would give" {
  expect screen_after(Game.new(4), "s\t3hgd?").prompt().starts_with("★ You ~4:15")

  var player = Player.new()
  expect player.press("s\t3hgdl?").prompt() == "★ You ~4:25  Okafors need 4  Parks need 4"
  expect player.press(" ").prompt().starts_with("Gran to Dad: l__ ")
}

test "a split gets part of a basket through before closing" {
  game = scene([(monk, line_3, "B"), (gran, line_3, "EMaa")], minutes_left: 1)
  expect screen_of(game).relatives().starts_with("Gran won't make it")

  var split = game_after(game, "hgkaa\r")
  expect screen_of(split).relatives() == "Gran pays in ~0:29 Dad is free Kit won't make it"
  expect split.seconds_until(:cooked(:yours, :custard)) == 29
  wait_seconds(edit split, 60)
  expect screen_after(split, "\r").report().standings[0] == "You 3 1 0 0 0 2 0 of 0"
}

const gran_with_coupon: List<Arrival> = [(gran, line_2, "PtMo$")]

test "in a split, Tab picks all but the first item, and the giver keeps the coupon" {
  expect screen_after(scene(gran_with_coupon), "hgd\t").prompt().starts_with("Gran to Dad: tMo ")
  split = game_after(scene(gran_with_coupon), "hgd\t\r")
  expect screen_of(split).line(line_2) == ["▸Gran P $", "▸Dad tMo"]
  expect screen_of(split).relatives().starts_with("Gran pays in ~0:51")
  expect screen_of(split).race().starts_with("★ You ~1:29")
}

test "in a split, the only item that's left is refused, and the others stay picked" {
  game = scene(gran_with_coupon)
  expect_refusal(game, "hgdptmo", "The giver has to keep at least one item.")
  expect screen_after(game, "hgdptmo\r").line(line_2) == ["▸Gran o $", "▸Dad PtM"]
}

test "a split is refused for a single item, a full line or a basket that has been begun" {
  expect_refusal(scene([(gran, line_1, "a")]), "hgd", "A basket with just one item can't be split.")

  strangers = Stranger.all[..5].map(stranger => (Person.stranger(stranger), line_1, "a"[..]))
  expect_refusal(scene(strangers + [(gran, line_1, "PtMo")]), "hgd", "That line is full.")

  begun = scene([(gran, line_1, "PtMo")], seconds_begun: [(line_1, 1)])
  expect_refusal(begun, "hg", "Too late: the cashier has started on their basket.")
}

test "a bad tag goes with its item in a split" {
  split = game_after(scene([(gran, line_4, "EM!")]), "hgdm\r")
  expect screen_of(split).relatives() == "Gran pays in ~0:21 Dad pays in ~0:42 Kit is free"
  expect split.seconds_until(:paid(gran)) == 21
  expect split.seconds_until(:price_check(line_4, :milk)) == 32
  expect split.seconds_until(:paid(dad)) == 117
}

// How long Gran and Dad take to pay, if everyone waits after these keys.
fn payments_after(game: Game, keys: Str) -> List<Text> {
  after = game_after(game, keys)
  [gran, dad].map(person => minutes(after.seconds_until(:paid(person))))
}

test "the first of two like items goes, except in a split of just what Tab picks" {
  alone = scene([(gran, line_4, "a!Ma")])
  expect payments_after(alone, "hgd\t\r") == ["1:39", "2:14"]
  expect payments_after(alone, "hgdma\r") == ["1:39", "2:14"]
  expect payments_after(alone, "hgdam\r") == ["0:24", "2:14"]

  neighbors = scene([(gran, line_4, "a!Ma"), (dad, line_3, "B")])
  expect payments_after(neighbors, "hgdma\r") == ["0:24", "3:54"]
}

test "a split can't push in ahead of a rival, and the preview allows for that" {
  game = scene([(gran, line_1, "EM"), (obi, line_1, "PtMo")])
  expect screen_after(game, "hgdm").race().starts_with("★ Okafors ~1:04")
  expect screen_after(game, "hgdm").relatives()
    == "Gran pays in ~0:22 Dad pays in ~1:26 Kit is free"
  expect screen_after(game, "hgdm\r").line(line_1) == ["▸Gran E", "Obi PtMo", "▸Dad M"]
}
