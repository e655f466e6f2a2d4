import ./evenings { wait_seconds }
import ./game { Game }
import ./helpers { gran, line_1, line_2, line_3, makers_of, monk, obi, paul, pearl }
import ./player { Player, screen_of }
import ./recipes { Recipe }
import ./scenes { Arrival, scene }

test "the leader stands out, and makes the Lasagna in the second shown" {
  var game = scene([(obi, line_1, "PtMo"), (gran, line_2, "PtMo"), (pearl, line_3, "Pt")])
  expect screen_of(game).race() == "★ Okafors ~0:42  You ~0:44  Parks need 2"
  expect screen_of(game).leader() == "Okafors ~0:42"
  wait_seconds(edit game, 41)
  expect makers_of(game, :lasagna).is_empty()
  wait_seconds(edit game, 1)
  expect makers_of(game, :lasagna) == [:okafors]
}

test "a price check changes the race once it's called" {
  var game = scene([(obi, line_1, "P!tMo"), (gran, line_2, "PtMo"), (pearl, line_3, "Pt")])
  wait_seconds(edit game, 11)
  expect screen_of(game).race() == "★ Okafors ~0:31  You ~0:33  Parks need 2"
  wait_seconds(edit game, 1)
  expect screen_of(game).race() == "★ You ~0:32  Okafors ~3:00  Parks need 2"
  expect screen_of(game).leader() == "You ~0:32"
}

fn race_with_parks(shoppers: [Arrival], pantry: Str = "") -> Text {
  hand: List<Recipe> = [:spaghetti, :bruschetta, :juice]
  screen_of(scene(shoppers, hands: [(:parks, hand)], pantries: [(:parks, pantry)])).race()
}

test "a rival's own cards count in the race" {
  others = "You need 4  Okafors need 4"
  expect race_with_parks([(pearl, line_1, "Pto"), (paul, line_1, "M")])
    == "★ Parks need 3  {others}"
  expect race_with_parks([(paul, line_1, "M"), (pearl, line_1, "Pto")]) == "★ Parks ~0:52  {others}"
  expect race_with_parks([], pantry: "t") == "★ Parks need 3  {others}"
}

fn last_minute(strangers_basket: Str) -> Game {
  scene([(monk, line_2, strangers_basket), (obi, line_2, "PtM")], minutes_left: 1, pantries: [
    (:okafors, "o"),
  ])
}

test "a family leads if it would make the special in the last second" {
  var game = last_minute("Ba")
  expect screen_of(game).leader() == "Okafors ~1:00"
  wait_seconds(edit game, 59)
  expect makers_of(game, :lasagna).is_empty()
  wait_seconds(edit game, 1)
  expect makers_of(game, :lasagna) == [:okafors] and game.is_closed()
}

test "a family that's a second later still needs those items, and nobody leads" {
  var game = last_minute("BEF")
  expect screen_of(game).race() == "★ Okafors need 3  You need 4  Parks need 4"
  expect screen_of(game).leader() == ""
  wait_seconds(edit game, 60)
  expect makers_of(game, :lasagna).is_empty()
}

test "a basket joins the race when it's sent, and not while it's being filled" {
  var player = Player.new(144)
  expect player.look().race() == "★ You need 4  Okafors need 4  Parks need 4"
  expect player.press("sptmo").lane_bottoms()
    == "╰ pay in ~1:32 ★ ──╯╰ pay in ~1:33 ★ ──╯╰ pay in ~1:50 ★ ──╯╰ too many items ──╯"
  expect player.look().race() == "★ You need 4  Okafors need 4  Parks need 4"
  _ = player.press("1")
  expect player.look().race().starts_with("★ You ~1:32  ") and player.app.game.turn() == :okafors
}
