import ./evenings { first_seeds, for_each_turn, wait_seconds, wait_until }
import ./game { Game }
import ./helpers {
  buy, dad, even_store, goods_of, gran, line_1, line_2, line_3, monk, obi, outlook_on,
  seconds_until_paid, shoppers_in,
}
import ./kitchens { FaceUp, Kitchen }
import ./people { Family, Person }
import ./player { Player, screen_after, screen_of }
import ./scenes { scene }
import ./store { Store }

const usual_kitchen = FaceUp { hand: [:spaghetti, :custard, :apple_tart], pantry: [] }

// The marks on the Lasagna and then on each card in hand, with a dot for an item that's missing.
fn marks_in(
  store: Store,
  picked: Str = "",
  seconds_left: Size = 600,
  kitchen: FaceUp = usual_kitchen,
) -> Text {
  outlook = outlook_on(store, seconds_left, special: :lasagna, kitchen: kitchen)
  cards = marked_cards(outlook, goods_of(picked))
  cards.map(card => card.ingredients.map(each => mark(each.1)).join("")).join(" ")
}

table mark(supply: Supply) -> Str {
  :paid    => "✓"
  :in_time => "~"
  :missing => "."
}

const lasagna_marked = "~~~~ ... .. ..."
const spaghetti_marked = ".... ~~~ .~ ..."

test "an item appears on one card only" {
  game = scene([(gran, line_1, "M")], specials: [:quiche], pantries: [(:yours, "E")])
  cards = marked_cards(game.outlook(:yours))
  expect cards[2] == Card { recipe: :custard, ingredients: [(:eggs, :paid), (:milk, :in_time)] }
  expect cards[0].missing() == Recipe.quiche.needs
}

test "the marks follow the estimates, and change in the second that a price check is called" {
  var store = even_store()
  store.send(gran, [:pasta, :tomato, :onion], false, line_1)
  store.send(dad, [:milk], false, line_2)
  while store.lanes[line_2].check_left == 0 {
    expect marks_in(store) == lasagna_marked
    _ = store.work(line_2, _ => true)
  }

  expect marks_in(store) == spaghetti_marked
}

test "with equal estimates, the basket in the lower lane counts as first" {
  (grans_lane, dads_lane, expected) =
    each((line_1, line_2, spaghetti_marked), (line_2, line_1, lasagna_marked))
  var store = even_store()
  store.send(gran, [:pasta, :tomato, :onion], false, grans_lane)
  store.send(dad, [:milk], false, dads_lane)
  for _ in 0..16 { _ = store.work(grans_lane, _ => false) }
  expect store.lanes[line_1].wait_for(1) == store.lanes[line_2].wait_for(1)
  expect marks_in(store) == expected
}

test "a basket that's being filled comes after one that's in time, and counts however late it is" {
  (seconds_left, expected) =
    each((34, spaghetti_marked), (33, ".... ... .~ ..."), (1, ".... ... .~ ..."))
  var store = even_store()
  store.send(gran, [:pasta, :tomato, :onion], false, line_1)
  expect marks_in(store, picked: "M", seconds_left: seconds_left) == expected
}

test "the special comes first, and uses the pantry as well as the basket" {
  var store = even_store()
  kitchen = FaceUp { ..usual_kitchen, pantry: [:tomato, :onion] }
  store.send(gran, [:pasta, :milk], false, line_1)
  expect marks_in(store, kitchen: kitchen) == "~✓~✓ ... .. ..."
}

test "the card that's completed first takes the paid items" {
  var store = even_store()
  kitchen = FaceUp { ..usual_kitchen, pantry: [:milk] }
  store.send(gran, [:milk, :eggs], false, line_1)
  expect marks_in(store, picked: "Pto", kitchen: kitchen) == "~~~~ ... ~✓ ..."
}

test "of two cards that are worth the same, the marks go to the one that the kitchen makes" {
  deck: List<Recipe> = each([:custard, :eggy_bread], [:eggy_bread, :custard])
  var kitchen = Kitchen.new(deck + [:slaw, :juice])
  expect marks_in(even_store(), picked: "BEM", kitchen: kitchen.face_up()).starts_with(".... ~~ ")
  buy(edit kitchen, goods_of("BEM"))
  expect kitchen.cook_from_hand() == deck[0]
}

test "what's left goes to the card that's nearest to complete, or the first in a tie" {
  kitchen = FaceUp { hand: [:slaw, :juice, :pudding], pantry: [] }
  (picked, expected) =
    each(("a", ".... ~. ... ...."), ("al", ".... ~. ..~ ...."), ("M", "..~. .. ... ...."))
  expect marks_in(even_store(), picked, kitchen: kitchen) == expected
}

test "a card that isn't turned up yet plays no part" {
  // The kitchen would turn up Slaw after the Custard, and make it with Gran's apple.
  kitchen = Kitchen.new([:spaghetti, :custard, :apple_tart, :slaw])
  var store = even_store()
  store.send(gran, [:eggs, :milk, :apple, :carrot], false, line_1)
  expect marks_in(store, picked: "aF", kitchen: kitchen.face_up()) == ".... ... ~~ ~~~"
}

// The marks on the screen.

test "the marks don't promise a card whose items an earlier basket gives to another" {
  var player = Player.new(144)
  expect player.press("spto1sm").contains("Your list aa  ·   ·   o   t   ·   E   F   M   P\n")
  expect player.look().cards() == [
    "★Lasagna 12 Pasta tomato Milk onion",
    "Spaghetti 5 ~Pasta ~tomato ~onion",
    "Custard 3 Eggs ~Milk",
    "Apple tart 5 apple apple Flour",
  ]
}

test "a basket that completes two cards is marked on the one that the kitchen then makes" {
  var player = Player.new(23)
  _ = player.press("sefm")
  expect player.look().cards() == [
    "★Charlotte 12 apple Bread lemon Milk",
    "Pudding 7 Bread Milk Eggs apple",
    "Custard 3 Eggs Milk",
    "Pancakes 5 ~Eggs ~Flour ~Milk",
  ]

  _ = player.press("4 ")
  while player.app.game.store.find(gran) is not none { _ = player.press("w ") }
  expect player.app.game.kitchen(:yours).cooked == [:pancakes]
}

// Baskets that won't make it.

const lasagna_marks = "~Pasta ~tomato ~Milk ~onion"

test "a basket that won't make it counts for nothing in the marks, the race and Tab" {
  game = scene([(monk, line_3, "B"), (gran, line_3, "PtMo")], minutes_left: 1)
  expect screen_of(game).relatives().starts_with("Gran won't make it")
  expect screen_of(game).marks() == ""
    and screen_of(game).race() == "★ You need 4  Okafors need 4  Parks need 4"
  expect screen_after(game, "s\t").basket() == "PtMo"
  expect screen_after(game, "s\t").footers()[..2] == ["pay in ~0:42 ★", "pay in ~0:44 ★"]
}

test "a late basket counts again as soon as its estimate is no later than closing" {
  game = scene([(monk, line_3, "B"), (gran, line_3, "PtMo")], minutes_left: 1)
  expect screen_after(game, "mg1").marks() == lasagna_marks
  expect screen_after(game, "mg1").race().starts_with("★ You ~0:42")

  just_in_time = scene([(monk, line_2, "B"), (gran, line_2, "PtMo")], minutes_left: 1)
  expect screen_of(just_in_time).relatives().starts_with("Gran pays in ~1:00")
  expect screen_of(just_in_time).marks() == lasagna_marks
  expect screen_of(just_in_time).race().starts_with("★ You ~1:00")
}

test "a basket stops counting in the second that a price check makes it late" {
  var game = scene([(gran, line_1, "P!tMo")], minutes_left: 2)
  wait_seconds(edit game, 11)
  expect screen_of(game).marks() == lasagna_marks
    and screen_of(game).race().starts_with("★ You ~0:31")
  wait_seconds(edit game, 1)
  expect screen_of(game).marks() == "" and screen_of(game).race().starts_with("★ You need 4")
}

test "a rival's basket that won't make it counts for nothing either" {
  game = scene([(monk, line_2, "BEF"), (obi, line_2, "PtM")], minutes_left: 1, pantries: [
    (:okafors, "o"),
  ])
  expect screen_of(game).race() == "★ Okafors need 3  You need 4  Parks need 4"
  expect screen_after(game, "o").marks() == "✓onion"
}

test "what's in a basket that won't make it stays on my list" {
  var player = Player.new()
  screen = player.press("{"w".repeat(16)}sbt3")
  expect screen.contains("Gran won't make it")
    and player.look().cards().has("Bruschetta 3 Bread tomato")
  expect screen.contains("Your list a5  c   l   ·   t   B   ·   FF  ·   ·")
}

// The marks come true.

// Lets everyone wait until this family has paid or the store has closed, and returns the face-up
// cards that it made. Returns none if the marks needn't have foreseen that: a new card or a rival
// stepped in, or a price check changed which baskets were paid for, or their order.
fn cards_made_by_waiting(game: Game, family: Family) -> Set<Recipe>? {
  due = shoppers_in(game.store).map(each => each.person).filter(person => person.family() == family)
  var later = copy game
  wait_until(edit later, now => due.all(person => now.store.find(person) is none))

  face_up = [game.special()] + game.kitchen(family).hand()
  var payers = List<Person>(), made = Set<Recipe>()
  for event in later.events[game.events.size..] {
    match event {
      :paid(person) if due.has(person) => payers.push(person)
      :cooked(cook, recipe) if cook == family => if face_up.has(recipe) {
        made.add(recipe)
      } else {
        return none
      }
      :cooked(_, recipe) if recipe == game.special() => return none
      else => {}
    }
  }

  // The shoppers are listed lane by lane, so the lower lane stays first in a tie.
  in_order = due.sorted_by(person => seconds_until_paid(game.store, person))
  in_time = in_order.filter(person => seconds_until_paid(game.store, person) <= game.seconds_left())
  had_check = later.events[game.events.size..].any(event => event is :price_check(_, _))
  if had_check and payers != in_time { none } else { made }
}

// Checks each family's marks at each of its turns, and returns how many cards they foretold.
fn expect_marks_come_true(seed: u32) -> Int {
  var foretold = 0
  for_each_turn(seed, (game, family) => {
    made = cards_made_by_waiting(game, family) else return
    marked = marked_cards(game.outlook(family)).filter(card => card.missing().is_empty())
    expect Set.of(marked.map(card => card.recipe)) == made
    foretold += made.size
  })

  foretold
}

test "the cards that are fully marked are just the ones that get made by closing" (seed: u32) {
  _ = expect_marks_come_true(seed)
}

test "the marks foretell hundreds of cards over forty evenings" {
  expect first_seeds(40).sum(seed => expect_marks_come_true(seed)) > 300
}
