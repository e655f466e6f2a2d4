import ./actions { Trip }
import ./evenings {
  computer_step, first_seeds, for_each_step, wait_for_closing, wait_seconds, wait_step, wait_until,
}
import ./helpers { buy, gran, items_in, line_1, line_2, makers_of, shoppers_in }
import ./marks { marked_cards }
import ./scenes { scene }

// These let other tests reach what's private to a game.

pub fn rearrange(
  edit game: Game,
  take store: Store,
  take kitchens: [Kitchen; family_count],
  specials: [Recipe],
) {
  require not specials.is_empty()

  game = Game { ..game, store, kitchens, specials }
}

// Finds an evening in which, of the first 40 items, just these have bad tags.
pub fn seed_with_bad_tags(serials: [Int]) -> u32 {
  items = List.filled_by(40, serial => Item { good: :milk, serial })
  var seed: u32 = 0
  while items.any(item => has_bad_tag(seed, item) != serials.has(item.serial)) { seed += 1 }
  seed
}

pub fn is_tag_bad(game: Game, item: Item) -> Bool { has_bad_tag(game.seed, item) }

// The same evening so far, but with other bad tags, deliveries, strangers and cards to come.
pub fn with_other_secrets(game: Game, seed: u32) -> Game {
  var rng = random.new(seed)
  specials = [game.special()] + game.specials[1..].reversed()
  var kitchens = copy game.kitchens
  for edit kitchen in kitchens { kitchen = with_other_deck(kitchen, edit rng) }
  Game { ..game, seed, rng, specials, kitchens }
}

fn with_other_deck(kitchen: Kitchen, edit rng: random.Rng) -> Kitchen {
  var hidden = Recipe.all.filter(recipe => not recipe.is_special and not kitchen.hand().has(recipe))
  rng.shuffle(edit hidden)
  var twin = Kitchen.new(copy kitchen.hand() + hidden)
  for goods in kitchen.bought.chunks(8) { buy(edit twin, goods) }
  for _ in 0..kitchen.coupons_redeemed { buy(edit twin, [], has_coupon: true) }
  for recipe in kitchen.cooked { expect twin.cook(recipe) }
  twin
}

// Turns.

test "every family has one turn a minute, and goes first as often as the others" {
  var game = Game.new(1), order = List<Family>()
  while not game.is_closed() {
    if game.turn() is some(family) {
      expect game.time == order.size / 3 * 60
      order.push(family)
    }

    wait_step(edit game)
  }

  expect order.size == 54 and game.turn() is none
  for round in order.chunks(3) { expect Set.of(round).size == 3 }
  for family in Family.all {
    expect order.chunks(3).list().count(round => round[0] == family) == 6
  }
}

test "a refused action doesn't use up the turn" {
  var game = Game.new(1)
  expect game.play(:switch(:elder, line_2)) fails :not_in_line
  expect game.turn() == :yours
}

// Payment and cards.

test "a basket reaches the pantry only when it's paid for" (seed: u32) {
  var game = Game.new(seed)
  recipe = game.kitchen(:yours).hand()[0]
  game.play(:send(:elder, Trip { goods: recipe.needs, lane: line_1 }))
  while game.store.find(gran) is not none {
    expect game.kitchen(:yours).bought.is_empty() and game.kitchen(:yours).score() == 0
    if game.is_closed() { return }
    wait_step(edit game)
  }

  expect game.events.has(:paid(gran)) and game.kitchen(:yours).bought == recipe.needs
  expect not game.kitchen(:yours).cooked.is_empty()
}

test "the special goes to the family that pays first, and another takes its place" {
  var game = Game.new(4)  // Its special needs one of each good, so there's enough for two.
  special = game.special()
  trip = Trip { goods: special.needs, lane: line_1 }
  game.play(:send(:elder, trip))
  game.play(:send(:elder, trip))
  wait_for_closing(edit game)
  expect game.kitchen(:yours).cooked == [special] and game.special() != special
  expect game.kitchen(:okafors).bought == special.needs
  expect not game.kitchen(:okafors).cooked.has(special)
}

test "the payer has first call on a new special, and then you, the Okafors and the Parks" {
  payer = each(Family.all)
  has_strudel = [each(false, true), each(false, true), each(false, true)]
  holders = Family.all.filter(family => has_strudel[Int(family)])
  var game = scene(
    [(:relative(payer, :elder), line_1, "PtMo")],
    specials: [:lasagna, :strudel, :quiche],
    pantries: holders.map(family => (family, "aaFl"[..])),
  )
  wait_seconds(edit game, 60)

  expect makers_of(game, :lasagna) == [payer]
  expect makers_of(game, :strudel)
    == if holders.has(payer) { [payer] } else { holders.first_items(1) }
  expect game.special() == if holders.is_empty() { :strudel } else { :quiche }
}

test "if two families pay for the special in the same second, the lower lane wins it" {
  first = each(Family.all)
  second = each(Family.all.filter(family => family != first))
  var game = scene(
    [(:relative(second, :elder), line_2, "Mo"), (:relative(first, :elder), line_1, "Mo")],
    pantries: [(first, "Pt"), (second, "Pt")],
    seconds_begun: [(line_2, 1)],
  )
  expect game.store.lanes[line_1].wait_for(1) == game.store.lanes[line_2].wait_for(1)
  wait_seconds(edit game, 60)
  expect makers_of(game, :lasagna) == [first] and game.kitchen(second).bought.size == 4
}

test "the special is completed before a card in hand that wants the same items" {
  var game = scene([(gran, line_1, "PtMo")])
  expect game.kitchen(:yours).hand().has(:spaghetti)
  wait_seconds(edit game, 60)
  expect game.kitchen(:yours).cooked == [:lasagna]
}

test "a basket that's still in line at closing counts for nothing" {
  var game = Game.new(1)
  wait_until(edit game, now => now.seconds_left() == 60 and now.turn() == :yours)
  game.play(:send(:elder, Trip { goods: game.special().needs, has_coupon: true, lane: line_1 }))
  wait_for_closing(edit game)
  expect game.store.find(gran) is not none and game.kitchen(:yours).score() == 0
}

test "no family is left holding a card that its pantry completes" (seed: u32) {
  _ = expect_cards_are_cooked(seed)
}

// Checks each turn of an evening that the computer plays, and returns its events.
fn expect_cards_are_cooked(seed: u32) -> List<Event> {
  var game = Game.new(seed)
  while not game.is_closed() {
    if game.turn() is some(family) {
      for card in marked_cards(game.outlook(family)) {
        expect card.ingredients.any(ingredient => ingredient.1 != :paid)
      }
    }

    computer_step(edit game)
  }

  game.events
}

// Whether a special went to a family at another family's payment, and so from its pantry alone.
fn has_special_from_pantry(events: [Event]) -> Bool {
  var payer: Family? = none
  for event in events {
    if event is :paid(person) { payer = person.family() }
    if event is :cooked(family, recipe) and recipe.is_special and payer != family { return true }
  }

  false
}

test "a new special goes at once to a family that has it in the pantry" {
  evenings = first_seeds(100).map(seed => expect_cards_are_cooked(seed))
  expect evenings.any(events => has_special_from_pantry(events))
}

// Bad tags.

test "about one item in fifteen needs a price check" {
  bad = List
    .filled_by(15_000, serial => Item { good: :milk, serial })
    .count(item => has_bad_tag(7, item))
  expect 900 < bad < 1100
}

test "the cashiers on duty don't give away the first items' tags" {
  first_cashiers = first_seeds(6000).map(seed => Game.new(seed).store.lanes[line_1].cashier)
  for cashier in Cashier.all {
    seeds = first_seeds(6000).filter(seed => first_cashiers[seed] == cashier)
    for serial in 0..4 {
      // That's about 1,000 evenings, so the tag should be bad in about 67.
      expect 35 < seeds.count(seed => has_bad_tag(seed, Item { good: :milk, serial })) < 100
    }
  }
}

test "the news reports each price check as it's called, and no other" (seed: u32) {
  for_each_step(seed, (before, after) => {
    var called = List<Event>()
    for index in 0..lane_count {
      lane = after.store.lanes[index]
      if lane.check_left <= before.store.lanes[index].check_left { continue }
      item = lane.line[0].basket.items[lane.scanned_count() - 1]
      expect has_bad_tag(seed, item)
      called.push(:price_check(index, item.good))
    }

    expect after.events[before.events.size..].filter(event => event is :price_check(_, _)) == called
  })
}

// Items, coupons, deliveries and strangers.

test "nobody is in two places, and no item is in two baskets or comes back" (seed: u32) {
  var gone = Set<Int>()
  for_each_step(seed, (before, after) => {
    expect Set.of(shoppers_in(after.store).map(shopper => shopper.person)).size
      == shoppers_in(after.store).size
    serials = Set.of(items_in(after.store).map(item => item.serial))
    expect serials.size == items_in(after.store).size and not serials.has_any(gone)
    for item in items_in(before.store) {
      if not serials.has(item.serial) { gone.add(item.serial) }
    }
  })
}

test "each of a family's three coupons is unused, in a basket or redeemed" (seed: u32) {
  for_each_step(seed, (_, game) => {
    for family in Family.all {
      held = shoppers_in(game.store)
        .count(each => each.person.family() == family and each.basket.has_coupon)
      expect game.store.coupons_left(family) + held + game.kitchen(family).coupons_redeemed == 3
    }
  })
}

test "seven goods are delivered as each minute begins, and at no other time" (seed: u32) {
  for_each_step(seed, (before, after) => {
    if after.time == before.time { return }
    changed = Good.all.filter(good => after.store.stock(good) != before.store.stock(good))
    if after.time % 60 == 0 and not after.is_closed() {
      full = Good.all.count(good => before.store.stock(good) == 3)
      expect changed.size <= 7 <= changed.size + full
      expect changed.all(good => after.store.stock(good) == before.store.stock(good) + 1 <= 3)
    } else {
      expect changed.is_empty()
    }
  })
}

test "a stranger comes in only as a minute begins, to the shortest line that takes them" (
  seed: u32,
) {
  expect shoppers_in(Game.new(seed).store).size == 5
  for_each_step(seed, (before, after) => {
    if after.time == before.time { return }
    arrivals = List.filled_by(4, lane => lane).filter(lane => {
      after.store.lanes[lane].next_ticket > before.store.lanes[lane].next_ticket
    })

    expect arrivals.size <= if after.time % 60 == 0 and not after.is_closed() { 1 } else { 0 }
    joined = after.store.lanes[arrivals.first() else return].line
    stranger = joined.last() else panic("they've just joined")
    choices = after.store.lanes.first_items(if stranger.basket.items.size > 3 { 3 } else { 4 })
    expect choices.all(lane => lane.line.size >= joined.size - 1)
  })
}
