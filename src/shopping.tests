import ./app { App }
import ./game { Game }
import ./helpers { goods_of, gran, line_1, line_2, monk, obi, pearl }
import ./player { Player, screen_after }
import ./recipes { Recipe }
import ./scenes { Arrival, scene, unrelated_hands }

// Quiche is the special, and you hold Custard, Slaw and Pizza.
fn quiche_scene(shoppers: [Arrival], pantry: Str = "", sold_out: Str = "") -> Game {
  scene(
    shoppers,
    specials: [:quiche],
    hands: [(:yours, [:custard, :slaw, :pizza])],
    pantries: [(:yours, pantry)],
    sold_out: sold_out,
  )
}

test "the list leaves out what's paid for and what's in your own baskets" {
  game = quiche_scene([(gran, line_1, "EM"), (pearl, line_1, "c")], pantry: "aF")
  expect shopping_list(game.outlook(:yours)) == goods_of("EFMocto")
}

test "the suggestion completes the best card that it can" {
  game = quiche_scene([])
  expect suggestion(game.outlook(:yours), 4) == Recipe.quiche.needs
  expect suggestion(game.outlook(:yours), 3) == Recipe.pizza.needs

  no_flour = quiche_scene([], sold_out: "F")
  expect suggestion(no_flour.outlook(:yours), 4).sorted_by(good => Int(good)) == goods_of("acEM")
}

// Tab.

test "Tab suggests a basket from the list, and then smaller ones" {
  var player = Player.new()
  expect player.press("s\t").contains("Gran takes cFEl ")
  expect player.look().contains("too many items")
  expect player.press("\t").contains("Gran takes aaF_ ")
}

test "Tab starts again from a full armful after one item, or after a basket of your own" {
  var player = Player.new()
  expect player.press(each("s\t\t\t\t\t", "sbb\t")).contains("Gran takes cFEl ")
}

test "Tab says so when everything on the list is sold out, and keeps what's been picked" {
  // These cards need only what the Quiche does.
  game = scene(
    [],
    specials: [:quiche],
    hands: [(:yours, [:custard, :pancakes, :onion_rings])],
    sold_out: "EFMo",
  )
  var player = Player.of(App.new(game))
  expect player.press("sc\t").prompt() == "Nothing on your list is on the shelves."
  expect player.app.mode is :filling(errand) and errand.goods == [:carrot]
  expect player.app.game.turn() == :yours and player.app.game.turns_taken == game.turns_taken
}

test "Tab serves the special last if no trip would take the lead" {
  expect screen_after(scene([(obi, line_1, "PtMo")], hands: unrelated_hands), "s\t").basket()
    == "acll"
}

test "Tab serves the special if some trip would take the lead" {
  game = scene([(monk, line_1, "a"), (obi, line_1, "PtMo")], hands: unrelated_hands)
  expect screen_after(game, "s\t").basket() == "PtMo"
  expect screen_after(game, "s\t").footers().map(footer => footer.ends_with("★"))
    == [false, true, true, false]
}

test "a trip for the special has to be allowed" {
  game = scene([(monk, line_1, "a"), (obi, line_1, "PtMo")], hands: unrelated_hands, sold_out: "M")
  expect screen_after(game, "s\t").basket() == "acll"
}

test "a trip for the special counts on items that are marked on other cards" {
  // With the tomato, three items take 0:33. All four would take 0:44, and Obi takes 0:42.
  game = scene(
    [(obi, line_1, "PtMo")],
    hands: [(:yours, [:bruschetta, :juice, :lemon_curd])],
    pantries: [(:yours, "t")],
  )
  expect not race.is_out_of_reach(game.outlook(:yours))
}

test "Tab serves the special as usual while nobody leads" {
  game = scene(
    [(monk, line_2, "BEF"), (obi, line_2, "PtM")],
    minutes_left: 1,
    hands: unrelated_hands,
    pantries: [(:okafors, "o")],
  )
  expect screen_after(game, "s\t").basket() == "PtMo"
}

test "while nobody leads, Tab doesn't put off a special that no trip could complete" {
  game = scene([], hands: unrelated_hands, sold_out: "MlE")
  expect screen_after(game, "s\t").basket() == "Ptoa"
}

test "a special that's served last still fills the room that's left" {
  game =
    scene([(obi, line_1, "PtMo")], hands: [(:yours, [:slaw, :eggy_bread, :juice])], sold_out: "ac")
  expect screen_after(game, "s\t").basket() == "BElP"
}
