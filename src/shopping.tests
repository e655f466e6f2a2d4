import ./app { App }
import ./helpers { buy, dad, empty_store, gran, line_1, line_2, monk, obi }
import ./kitchens { Kitchen }
import ./marks { Supply }
import ./player { Player, screen_after }
import ./recipes { Recipe }
import ./scenes { scene, unrelated_hands }
import ./store { Store }

type Scene { store: Store, kitchen: Kitchen, special: Recipe = :quiche, seconds_left: Size = 600 }

fn Scene.new() -> Scene {
  Scene { store: empty_store(), kitchen: Kitchen.new([:custard, :slaw, :pizza, :juice]) }
}

fn Scene.outlook(self) -> Outlook {
  Outlook {
    family: :yours,
    store: @store,
    kitchens: [@kitchen.face_up(); 3],
    special: @special,
    seconds_left: @seconds_left,
  }
}

test "the list leaves out what's paid for and what's in your own baskets" {
  var scene = Scene.new()
  buy(edit scene.kitchen, [:apple, :flour])
  scene.store.send(gran, [:eggs, :milk], false, line_1)
  scene.store.send(:relative(:parks, :child), [:carrot], false, line_1)
  expect shopping_list(scene.outlook()) == [:eggs, :flour, :milk, :onion, :carrot, :tomato, :onion]
}

test "an item appears on one card only" {
  var scene = Scene.new()
  buy(edit scene.kitchen, [:eggs])
  scene.store.send(gran, [:milk], false, line_1)
  cards = marked_cards(scene.outlook())
  expect cards[1] == Card { recipe: :custard, ingredients: [(:eggs, :paid), (:milk, :in_line)] }
  expect cards[0].missing() == Recipe.quiche.needs
}

test "the suggestion completes the best card that it can" {
  var scene = Scene.new()
  expect suggestion(scene.outlook(), 4) == Recipe.quiche.needs
  expect suggestion(scene.outlook(), 3) == Recipe.pizza.needs

  scene.store.send(:relative(:parks, :child), [:flour, :flour, :flour], false, line_1)
  expect suggestion(scene.outlook(), 4).sorted_by(good => Int(good))
    == [:apple, :carrot, :eggs, :milk]
}

// The cards of evening 144, and cashiers who all take 8 seconds an item.
fn lasagna_scene() -> Scene {
  Scene {
    store: Store.new([:marge, :marge, :marge, :marge]),
    kitchen: Kitchen.new([:spaghetti, :custard, :apple_tart, :slaw]),
    special: :lasagna,
  }
}

// Each card's marks, with a dot for an item that's missing.
fn Scene.marks(self, picked: [Good] = []) -> Text {
  cards = marked_cards(@outlook(), picked)
  cards.map(card => card.ingredients.map(each => mark(each.1)).join("")).join(" ")
}

table mark(supply: Supply) -> Str {
  :paid    => "✓"
  :in_line => "~"
  :missing => "."
}

const lasagna_marked = "~~~~ ... .. ..."
const spaghetti_marked = ".... ~~~ .~ ..."

test "the marks follow the estimates, and change in the second that a price check is called" {
  var scene = lasagna_scene()
  scene.store.send(gran, [:pasta, :tomato, :onion], false, line_1)
  scene.store.send(dad, [:milk], false, line_2)
  while scene.store.lanes[line_2].check_left == 0 {
    expect scene.marks() == lasagna_marked
    _ = scene.store.work(line_2, _ => true)
  }

  expect scene.marks() == spaghetti_marked
}

test "with equal estimates, the basket in the lower lane counts as first" {
  (grans_lane, dads_lane, expected) =
    each((line_1, line_2, spaghetti_marked), (line_2, line_1, lasagna_marked))
  var scene = lasagna_scene()
  scene.store.send(gran, [:pasta, :tomato, :onion], false, grans_lane)
  scene.store.send(dad, [:milk], false, dads_lane)
  for _ in 0..16 { _ = scene.store.work(grans_lane, _ => false) }
  expect scene.store.lanes[line_1].wait_for(1) == scene.store.lanes[line_2].wait_for(1)
  expect scene.marks() == expected
}

test "a basket that's being filled comes after one that's in time, and counts however late it is" {
  (seconds_left, expected) =
    each((34, spaghetti_marked), (33, ".... ... .~ ..."), (1, ".... ... .~ ..."))
  var scene = Scene { ..lasagna_scene(), seconds_left }
  scene.store.send(gran, [:pasta, :tomato, :onion], false, line_1)
  expect scene.marks(picked: [:milk]) == expected
}

test "the special comes first, and uses the pantry as well as the basket" {
  var scene = lasagna_scene()
  buy(edit scene.kitchen, [:tomato, :onion])
  scene.store.send(gran, [:pasta, :milk], false, line_1)
  expect scene.marks() == "~✓~✓ ... .. ..."
}

test "the card that's completed first takes the paid items" {
  var scene = lasagna_scene()
  buy(edit scene.kitchen, [:milk])
  scene.store.send(gran, [:milk, :eggs], false, line_1)
  expect scene.marks(picked: [:pasta, :tomato, :onion]) == "~~~~ ... ~✓ ..."
}

test "of two cards that are worth the same, the marks go to the one that the kitchen makes" {
  deck: List<Recipe> = each([:custard, :eggy_bread], [:eggy_bread, :custard])
  var scene = Scene { ..lasagna_scene(), kitchen: Kitchen.new(deck + [:slaw, :juice]) }
  expect marked_cards(scene.outlook(), [:bread, :eggs, :milk])[1].missing().is_empty()
  buy(edit scene.kitchen, [:bread, :eggs, :milk])
  expect scene.kitchen.cook_from_hand() == deck[0]
}

test "what's left goes to the card that's nearest to complete, or the first in a tie" {
  var scene = Scene { ..lasagna_scene(), kitchen: Kitchen.new([:slaw, :juice, :pudding, :pizza]) }
  expect scene.marks(picked: [:apple]) == ".... ~. ... ...."
  expect scene.marks(picked: [:apple, :lemon]) == ".... ~. ..~ ...."
  expect scene.marks(picked: [:milk]) == "..~. .. ... ...."
}

test "a card that isn't turned up yet plays no part" {
  // The kitchen would turn up Slaw after the Custard, and make it with Gran's apple.
  var scene = lasagna_scene()
  scene.store.send(gran, [:eggs, :milk, :apple, :carrot], false, line_1)
  expect scene.marks(picked: [:apple, :flour]) == ".... ... ~~ ~~~"
}

// Tab.

test "Tab suggests a basket from the list, and then smaller ones" {
  var player = Player.new()
  expect player.press("s\t").contains("Gran takes cFEl ")
  expect player.look().contains("too many items")
  expect player.press("\t").contains("Gran takes aaF_ ")
}

test "Tab starts again from a full armful after one item, or after a basket of your own" {
  var player = Player.new()
  expect player.press(each("s\t\t\t\t\t", "sbb\t")).contains("Gran takes cFEl ")
}

test "Tab says so when everything on the list is sold out, and keeps what's been picked" {
  // These cards need only what the Quiche does.
  game = scene(
    [],
    specials: [:quiche],
    hands: [(:yours, [:custard, :pancakes, :onion_rings])],
    sold_out: "EFMo",
  )
  var player = Player.of(App.new(game))
  expect player.press("sc\t").prompt() == "Nothing on your list is on the shelves."
  expect player.app.mode is :filling(errand) and errand.goods == [:carrot]
  expect player.app.game.turn() == :yours and player.app.game.turns_taken == game.turns_taken
}

test "Tab serves the special last if no trip would take the lead" {
  expect screen_after(scene([(obi, line_1, "PtMo")], hands: unrelated_hands), "s\t").basket()
    == "acll"
}

test "Tab serves the special if some trip would take the lead" {
  game = scene([(monk, line_1, "a"), (obi, line_1, "PtMo")], hands: unrelated_hands)
  expect screen_after(game, "s\t").basket() == "PtMo"
  expect screen_after(game, "s\t").footers().map(footer => footer.ends_with("★"))
    == [false, true, true, false]
}

test "a trip for the special has to be allowed" {
  game = scene([(monk, line_1, "a"), (obi, line_1, "PtMo")], hands: unrelated_hands, sold_out: "M")
  expect screen_after(game, "s\t").basket() == "acll"
}

test "a trip for the special counts on items that are marked on other cards" {
  // With the tomato, three items take 0:33. All four would take 0:44, and Obi takes 0:42.
  game = scene(
    [(obi, line_1, "PtMo")],
    hands: [(:yours, [:bruschetta, :juice, :lemon_curd])],
    pantries: [(:yours, "t")],
  )
  expect not race.is_out_of_reach(game.outlook(:yours))
}

test "Tab serves the special as usual while nobody leads" {
  game = scene(
    [(monk, line_2, "BEF"), (obi, line_2, "PtM")],
    minutes_left: 1,
    hands: unrelated_hands,
    pantries: [(:okafors, "o")],
  )
  expect screen_after(game, "s\t").basket() == "PtMo"
}

test "a special that's served last still fills the room that's left" {
  game =
    scene([(obi, line_1, "PtMo")], hands: [(:yours, [:slaw, :eggy_bread, :juice])], sold_out: "ac")
  expect screen_after(game, "s\t").basket() == "BElP"
}
