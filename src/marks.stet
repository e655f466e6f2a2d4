// Marks a family's cards with what it has paid for, and what it should pay for by closing.
import ./goods { Good }
import ./kitchens { amount, slots_by_value }
import ./outlook { Outlook }
import ./recipes { Recipe }

// An item is in time if its basket should be paid for by closing, or is still being filled. One in
// a basket that won't make it is missing.
pub type Supply = paid | in_time | missing

pub data Card { recipe: Recipe, ingredients: List<(Good, Supply)> }

fn Card.unmarked(recipe: Recipe) -> Card {
  claim every good: Good {
    result.marks(good, :paid) == 0 and result.marks(good, :in_time) == 0
  }

  Card { recipe, ingredients: recipe.needs.map(good => (good, :missing)) }
}

pub fn Card.missing(self) -> List<Good> {
  @ingredients.filter_map(((good, supply)) => if supply is :missing { good } else { none })
}

// The special and then the hand, marked as payment would complete them. `picked` is a basket that's
// still being filled, so it's paid for last.
pub fn marked_cards(outlook: Outlook, picked: [Good] = []) -> List<Card> {
  // No item is marked on two cards, and none is marked as paid for before it is.
  claim every good: Good {
    marks(result, good, :paid) <= amount(outlook.kitchen().pantry, good)
  }

  // Nothing is marked from a basket that won't be paid for by closing.
  claim every good: Good {
    marks(result, good, :in_time) <= outlook.amount_in_time(good) + amount(picked, good)
  }

  mark_cards(
    outlook.special,
    outlook.kitchen().hand,
    outlook.kitchen().pantry,
    outlook.baskets_in_time() + [picked],
  ).cards
}

// The special is the first card, and the hand follows it.
const special_slot = 0
const first_hand_slot = 1

pub data Marking {
  cards: List<Card>,
  // The basket after which the special is complete.
  special_basket: Size?,
  // What a special that isn't complete would lack, with first call on what complete cards leave.
  special_needs: List<Good>,
}

// Completes what it can after each basket, as the kitchen would. What's left is shared among the
// other cards, and the one that's nearest to complete has first call.
pub fn mark_cards(
  special: Recipe,
  hand: [Recipe],
  pantry: [Good],
  baskets: [List<Good>],
) -> Marking {
  claim every good: Good {
    marks(result.cards, good, :paid) <= amount(pantry, good)
      and marks(result.cards, good, :in_time) <= baskets.sum(basket => amount(basket, good))
  }

  var cards = ([special] + hand).map(recipe => Card.unmarked(recipe))
  var spare = Spare { paid: pantry, in_time: [] }

  // The cards that aren't complete, in the order that the kitchen tries them.
  var open = [special_slot] + slots_by_value(hand).map(slot => first_hand_slot + slot)
  var special_basket: Size? = none
  for done, basket in baskets {
    invariant is_within(cards, spare, pantry, baskets[..done])

    spare.in_time.extend(basket)
    while open.find_where(at => spare.shortfall(cards[at].recipe).is_empty()) is some(next) {
      invariant is_within(cards, spare, pantry, baskets[..done + 1])

      at = open.remove(next)
      cards[at] = spare.set_aside(cards[at].recipe)
      if cards[at].recipe.is_special { special_basket = done }
    }
  }

  special_needs = spare.shortfall(special)
  for at in open.sorted_by(at => (spare.shortfall(cards[at].recipe).size, at)) {
    invariant is_within(cards, spare, pantry, baskets)

    cards[at] = spare.set_aside(cards[at].recipe)
  }

  Marking { cards, special_basket, special_needs }
}

spec fn marks(cards: [Card], good: Good, supply: Supply) -> Int {
  cards.sum(card => card.marks(good, supply))
}

spec fn Card.marks(self, good: Good, supply: Supply) -> Int {
  @ingredients.count(each => each == (good, supply))
}

// What's marked and what's spare come to no more than the pantry and these baskets hold.
spec fn is_within(cards: [Card], spare: Spare, pantry: [Good], baskets: [List<Good>]) -> Bool {
  every good: Good {
    marks(cards, good, :paid) + amount(spare.paid, good) <= amount(pantry, good)
      and marks(cards, good, :in_time) + amount(spare.in_time, good)
        <= baskets.sum(basket => amount(basket, good))
  }
}

// The goods that no card has been given yet.
type Spare { paid: List<Good>, in_time: List<Good> }

// What the recipe would still be missing, if it had first call.
fn Spare.shortfall(self, recipe: Recipe) -> List<Good> {
  var all = copy self
  all.set_aside(recipe).missing()
}

fn Spare.set_aside(edit self, recipe: Recipe) -> Card {
  claim every good: Good {
    result.marks(good, :paid) + amount(@paid, good) == amount(old @paid, good)
      and result.marks(good, :in_time) + amount(@in_time, good) == amount(old @in_time, good)
  }

  Card { recipe, ingredients: recipe.needs.map(good => (good, @use_one(good))) }
}

fn Spare.use_one(edit self, good: Good) -> Supply {
  if @paid.find(good) is some(at) {
    _ = @paid.remove(at)
    :paid
  } else if @in_time.find(good) is some(at) {
    _ = @in_time.remove(at)
    :in_time
  } else {
    :missing
  }
}
