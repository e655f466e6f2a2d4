// The shopping list: what a family's cards still need, after its pantry and its baskets.
// A basket that won't make it counts for nothing.
import ./goods { Good }
import ./kitchens { FaceUp, amount, slots_by_value }
import ./people { Family, Relative, family_count }
import ./race
import ./recipes { Recipe }
import ./store { LaneIndex, Spot, Store }

pub type Supply = paid | in_line | missing

pub data Card { recipe: Recipe, ingredients: List<(Good, Supply)> }

fn Card.unmarked(recipe: Recipe) -> Card {
  claim every good: Good {
    result.marks(good, :paid) == 0 and result.marks(good, :in_line) == 0
  }

  Card { recipe, ingredients: recipe.needs.map(good => (good, :missing)) }
}

pub fn Card.missing(self) -> List<Good> {
  @ingredients.filter(ingredient => ingredient.1 is :missing).map(ingredient => ingredient.0)
}

// All that one family knows. It leaves out the seed and the decks.
pub data Outlook {
  family: Family,
  store: read Store,
  kitchens: [FaceUp; family_count],
  special: Recipe,
  seconds_left: Size,
}

pub fn Outlook.kitchen(self) -> FaceUp { @kitchens[Int(@family)] }

// Every family knows the same, so each can see things from another's side.
pub fn Outlook.of(self, family: Family) -> Outlook { Outlook { ..self, family } }

pub fn Outlook.free_relative(self) -> Relative? {
  Relative.all.first_where(who => @store.find(:relative(@family, who)) is none)
}

// The special and then the hand, marked as payment would complete them. `picked` is a basket that's
// still being filled, so it's paid for last.
pub fn Outlook.cards(self, picked: [Good] = []) -> List<Card> {
  // No item is marked on two cards, and none is marked as paid for before it is.
  claim every good: Good {
    marks(result, good, :paid) <= amount(@kitchen().pantry, good)
  }

  // Nothing is marked from a basket that won't be paid for by closing.
  claim every good: Good {
    marks(result, good, :in_line) <= @amount_in_time(good) + amount(picked, good)
  }

  mark_cards(@special, @kitchen().hand, @kitchen().pantry, @baskets_in_time() + [picked]).cards
}

// How near a family is to the special.
pub type Prospect = due(wait: Int, lane: LaneIndex) | needs(List<Good>)

pub fn Outlook.prospect(self) -> Prospect {
  // A time is always the estimate of one of the family's own relatives, and never after closing.
  claim if result is :due(wait, lane) {
    wait <= @seconds_left and any who: Relative {
      @store.find(:relative(@family, who)) is some(spot)
        and spot.lane == lane
        and @store.wait_at(spot) == wait
    }
  }

  marking = mark_cards(@special, @kitchen().hand, @kitchen().pantry, @baskets_in_time())
  basket = marking.special_basket else return :needs(marking.special_needs)
  spot = @spots_in_time()[basket]
  :due(@store.wait_at(spot), spot.lane)
}

data Marking {
  cards: List<Card>,
  // The basket after which the special is complete.
  special_basket: Size?,
  // What a special that isn't complete would lack, with first call on what complete cards leave.
  special_needs: List<Good>,
}

// Completes what it can after each basket, as the kitchen would. What's left is shared among the
// other cards, and the one that's nearest to complete has first call.
fn mark_cards(special: Recipe, hand: [Recipe], pantry: [Good], baskets: [List<Good>]) -> Marking {
  claim every good: Good {
    marks(result.cards, good, :paid) <= amount(pantry, good)
      and marks(result.cards, good, :in_line) <= baskets.sum(basket => amount(basket, good))
  }

  var cards = ([special] + hand).map(recipe => Card.unmarked(recipe))
  var spare = Spare { paid: pantry, in_line: [] }

  // The cards that aren't complete, in the order that the kitchen tries them.
  var open = [0] + slots_by_value(hand).map(slot => slot + 1)
  var special_basket: Size? = none
  for done, basket in baskets {
    invariant is_within(cards, spare, pantry, baskets[..done])

    spare.in_line.extend(basket)
    while open.find_where(at => spare.shortfall(cards[at].recipe).is_empty()) is some(next) {
      invariant is_within(cards, spare, pantry, baskets[..done + 1])

      at = open.remove(next)
      cards[at] = spare.set_aside(cards[at].recipe)
      if at == 0 { special_basket = done }
    }
  }

  special_needs = spare.shortfall(special)
  for at in open.sorted_by(at => (spare.shortfall(cards[at].recipe).size, at)) {
    invariant is_within(cards, spare, pantry, baskets)

    cards[at] = spare.set_aside(cards[at].recipe)
  }

  Marking { cards, special_basket, special_needs }
}

spec fn marks(cards: [Card], good: Good, supply: Supply) -> Int {
  cards.sum(card => card.marks(good, supply))
}

spec fn Card.marks(self, good: Good, supply: Supply) -> Int {
  @ingredients.count(each => each == (good, supply))
}

// How many of this good are in the family's baskets whose estimates are no later than closing.
spec fn Outlook.amount_in_time(self, good: Good) -> Int {
  Relative.all.sum(who => match @store.find(:relative(@family, who)) {
    some(spot) if @store.wait_at(spot) <= @seconds_left => @amount_at(spot, good)
    else => 0
  })
}

spec fn Outlook.amount_at(self, spot: Spot, good: Good) -> Int {
  shopper = @store.lanes[spot.lane].line.get(spot.place) else return 0
  amount(shopper.basket.items.map(item => item.good), good)
}

// What's marked and what's spare come to no more than the pantry and these baskets hold.
spec fn is_within(cards: [Card], spare: Spare, pantry: [Good], baskets: [List<Good>]) -> Bool {
  every good: Good {
    marks(cards, good, :paid) + amount(spare.paid, good) <= amount(pantry, good)
      and marks(cards, good, :in_line) + amount(spare.in_line, good)
        <= baskets.sum(basket => amount(basket, good))
  }
}

pub fn Outlook.shopping_list(self, picked: [Good] = []) -> List<Good> {
  @cards(picked).flat_map(card => card.missing())
}

// Chooses up to `count` goods from the list that are in stock. It begins with the cards that one
// trip could complete, and among those, with the most points for each item. A special that's out of
// reach comes last.
pub fn Outlook.suggestion(self, count: Size) -> List<Good> {
  var cards = @cards().filter(card => not card.missing().is_empty()), goods = List<Good>()
  is_put_off = race.is_out_of_reach(self)
  while cards.find_max_by(card => @promise(card, goods, count, is_put_off)) is some(best) {
    for good in cards.remove(best).missing() {
      if @can_pick(copy goods + [good], count) { goods.push(good) }
    }
  }

  goods
}

fn Outlook.promise(
  self,
  card: Card,
  picked: [Good],
  count: Size,
  is_special_put_off: Bool,
) -> (Bool, Bool, F64) {
  missing = card.missing()
  comes_last = is_special_put_off and card.recipe.is_special
  (not comes_last, @can_pick(picked + missing, count), F64(card.recipe.points) / F64(missing.size))
}

fn Outlook.can_pick(self, goods: [Good], count: Size) -> Bool {
  goods.size <= count and @store.refusal_to_pick(goods) is none
}

// All that's in the family's baskets, whether or not they'll make it.
pub fn Outlook.goods_in_line(self) -> List<Good> {
  @spots_in_line().flat_map(spot => @store.shopper_at(spot).basket.goods())
}

fn Outlook.spots_in_line(self) -> List<Spot> {
  Relative.all.filter_map(who => @store.find(:relative(@family, who)))
}

// Where the relatives stand who should pay by closing, in the order that they should pay.
fn Outlook.spots_in_time(self) -> List<Spot> {
  claim every spot in result {
    @store.wait_at(spot) <= @seconds_left
      and any who: Relative { @store.find(:relative(@family, who)) == spot }
  }

  claim every good: Good {
    result.sum(spot => @amount_at(spot, good)) == @amount_in_time(good)
  }

  spots = @spots_in_line().filter(spot => @store.wait_at(spot) <= @seconds_left)
  prove every good: Good {
    spots.sum(spot => @amount_at(spot, good)) == @amount_in_time(good)
  }

  spots.sorted_by(spot => (@store.wait_at(spot), spot.lane))
}

// Their baskets, in that order.
fn Outlook.baskets_in_time(self) -> List<List<Good>> {
  claim every good: Good {
    result.sum(basket => amount(basket, good)) == @amount_in_time(good)
  }

  spots = @spots_in_time()
  baskets = spots.map(spot => @store.shopper_at(spot).basket.goods())
  prove every good: Good {
    every at in 0..baskets.size { amount(baskets[at], good) == @amount_at(spots[at], good) }
  }

  baskets
}

// The goods that no card has been given yet.
type Spare { paid: List<Good>, in_line: List<Good> }

// What the recipe would still be missing, if it had first call.
fn Spare.shortfall(self, recipe: Recipe) -> List<Good> {
  var all = copy self
  all.set_aside(recipe).missing()
}

fn Spare.set_aside(edit self, recipe: Recipe) -> Card {
  claim every good: Good {
    result.marks(good, :paid) + amount(@paid, good) == amount(old @paid, good)
      and result.marks(good, :in_line) + amount(@in_line, good) == amount(old @in_line, good)
  }

  Card { recipe, ingredients: recipe.needs.map(good => (good, @use_one(good))) }
}

fn Spare.use_one(edit self, good: Good) -> Supply {
  if @paid.find(good) is some(at) {
    _ = @paid.remove(at)
    :paid
  } else if @in_line.find(good) is some(at) {
    _ = @in_line.remove(at)
    :in_line
  } else {
    :missing
  }
}
