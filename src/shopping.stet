// The shopping list: what a family's cards still need, after its pantry and its baskets.
import ./goods { Good }
import ./kitchens { Kitchen }
import ./people { Family, Relative }
import ./recipes { Recipe }
import ./store { Store }

pub type Supply = paid | in_line | missing

pub data Card { recipe: Recipe, ingredients: List<(Good, Supply)> }

fn Card.unmarked(recipe: Recipe) -> Card {
  Card { recipe, ingredients: recipe.needs.map(good => (good, :missing)) }
}

pub fn Card.missing(self) -> List<Good> {
  @ingredients.filter(ingredient => ingredient.1 is :missing).map(ingredient => ingredient.0)
}

// All that one family knows. It leaves out the seed and the other kitchens.
pub data Outlook {
  family: Family,
  store: read Store,
  kitchen: read Kitchen,
  special: Recipe,
  seconds_left: Size,
}

pub fn Outlook.free_relative(self) -> Relative? {
  Relative.all.first_where(who => @store.find(:relative(@family, who)) is none)
}

// The special and then the hand, marked as payment would complete them. What's left is shared among
// the others, and the nearest to complete has first call. `picked` is a basket that's still being
// filled, so it's paid for last.
pub fn Outlook.cards(self, picked: [Good] = []) -> List<Card> {
  var cards = ([@special] + @kitchen.hand()).map(recipe => Card.unmarked(recipe))
  var spare = Spare { paid: @kitchen.pantry, in_line: [] }

  // The cards that aren't complete, in the order that the kitchen tries them.
  var open = [0] + @kitchen.slots_by_value().map(slot => slot + 1)
  for basket in @baskets_in_line() + [picked] {
    spare.in_line.extend(basket)
    while open.find_where(at => spare.shortfall(cards[at].recipe) == 0) is some(next) {
      at = open.remove(next)
      cards[at] = spare.set_aside(cards[at].recipe)
    }
  }

  for at in open.sorted_by(at => (spare.shortfall(cards[at].recipe), at)) {
    cards[at] = spare.set_aside(cards[at].recipe)
  }

  cards
}

pub fn Outlook.shopping_list(self, picked: [Good] = []) -> List<Good> {
  @cards(picked).flat_map(card => card.missing())
}

// Chooses up to `count` goods from the list that are in stock. It begins with the cards that one
// trip could complete, and among those, with the most points for each item.
pub fn Outlook.suggestion(self, count: Size) -> List<Good> {
  var cards = @cards().filter(card => not card.missing().is_empty()), goods = List<Good>()
  while cards.find_max_by(card => @promise(card, goods, count)) is some(best) {
    for good in cards.remove(best).missing() {
      if @can_pick(copy goods + [good], count) { goods.push(good) }
    }
  }

  goods
}

fn Outlook.promise(self, card: Card, picked: [Good], count: Size) -> (Bool, F64) {
  missing = card.missing()
  (@can_pick(picked + missing, count), F64(card.recipe.points) / F64(missing.size))
}

fn Outlook.can_pick(self, goods: [Good], count: Size) -> Bool {
  goods.size <= count and @store.refusal_to_pick(goods) is none
}

pub fn Outlook.goods_in_line(self) -> List<Good> { @baskets_in_line().flat_map(basket => basket) }

// The family's baskets, in the order that they should be paid for.
fn Outlook.baskets_in_line(self) -> List<List<Good>> {
  spots = Relative.all.filter_map(who => @store.find(:relative(@family, who)))
  in_order = spots.sorted_by(spot => (@store.wait_at(spot), spot.lane))
  in_order.map(spot => @store.shopper_at(spot).basket.goods())
}

// The goods that no card has been given yet.
type Spare { paid: List<Good>, in_line: List<Good> }

// How many items the recipe would still be missing, if it had first call.
fn Spare.shortfall(self, recipe: Recipe) -> Size {
  var all = copy self
  all.set_aside(recipe).missing().size
}

fn Spare.set_aside(edit self, recipe: Recipe) -> Card {
  Card { recipe, ingredients: recipe.needs.map(good => (good, @use_one(good))) }
}

fn Spare.use_one(edit self, good: Good) -> Supply {
  if @paid.find(good) is some(at) {
    _ = @paid.remove(at)
    :paid
  } else if @in_line.find(good) is some(at) {
    _ = @in_line.remove(at)
    :in_line
  } else {
    :missing
  }
}
