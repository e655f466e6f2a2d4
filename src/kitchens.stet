// What a family has paid for, and the recipes that it has completed with that.
import ./goods { Good }
import ./lanes { Receipt }
import ./recipes { Recipe }

pub const hand_size = 3
pub const coupon_points = 2

pub type Kitchen {
  // The first `hand_size` cards are face up. A completed card goes to the bottom.
  deck: List<Recipe>,
  pub readonly bought: List<Good> = [],
  pub readonly pantry: List<Good> = [],
  pub readonly cooked: List<Recipe> = [],
  pub readonly coupons_redeemed: Size = 0,
}
  claim @deck.size > hand_size
  // Everything that was paid for is in the pantry or in exactly one recipe, and nothing else is.
  claim every good: Good {
    amount(@bought, good)
      == amount(@pantry, good) + @cooked.sum(recipe => amount(recipe.needs, good))
  }

pub spec fn amount(goods: [Good], good: Good) -> Int { goods.count(each => each == good) }

pub fn Kitchen.new(take deck: List<Recipe>) -> Kitchen {
  require deck.size > hand_size
  claim result.bought.is_empty()

  Kitchen { deck }
}

pub fn Kitchen.hand(self) -> [Recipe] { @deck[..hand_size] }

// What everyone can see of a kitchen. It leaves out the cards that are still in the deck.
pub data FaceUp { hand: [Recipe], pantry: [Good] }

pub fn Kitchen.face_up(self) -> FaceUp { FaceUp { hand: @hand(), pantry: @pantry } }

// A hand's slots in the order that they're tried: the most valuable card, or the first in a tie.
pub fn slots_by_value(hand: [Recipe]) -> List<Int> {
  List.filled_by(hand_size, at => at).sorted_by(at => -Int(hand[at].points))
}

pub fn Kitchen.score(self) -> Int {
  @cooked.sum(recipe => Int(recipe.points)) + coupon_points * @coupons_redeemed
}

// This is the only way into the pantry, and it uses the receipt up.
pub fn Kitchen.unpack(edit self, take receipt: Receipt) {
  claim @bought == old @bought + (old receipt.shopper.basket).goods()
  claim @cooked == old @cooked

  goods = receipt.shopper.basket.goods()
  @bought.extend(goods)
  @pantry.extend(goods)
  if receipt.shopper.basket.has_coupon { @coupons_redeemed += 1 }
}

pub spec fn Kitchen.can_make(self, recipe: Recipe) -> Bool {
  every good: Good { amount(recipe.needs, good) <= amount(@pantry, good) }
}

// Completes the recipe if the pantry has all that it needs, and returns whether it did.
pub fn Kitchen.cook(edit self, recipe: Recipe) -> Bool {
  claim result == (old self).can_make(recipe)
  claim if result { @cooked == old @cooked + [recipe] } else { self == old self }
  claim @bought == old @bought

  @pantry = without(@pantry, recipe.needs) else return false
  @cooked.push(recipe)
  true
}

// Completes the most valuable card in hand that the pantry allows, and draws another in its place.
pub fn Kitchen.cook_from_hand(edit self) -> Recipe? {
  claim @bought == old @bought
  claim match result {
    some(recipe) => (old self).hand().has(recipe)
      and @cooked == old @cooked + [recipe]
      and every card in (old self).hand() {
        if (old self).can_make(card) { card.points <= recipe.points }
      }
    none => self == old self and every card in @hand() { not @can_make(card) }
  }

  for slot in slots_by_value(@hand()) {
    recipe = @deck[slot]
    if @cook(recipe) {
      @deck.swap(slot, hand_size)
      @deck.push(@deck.remove(hand_size))
      return recipe
    }
  }

  none
}

// Takes one of `goods` away for each of `used`. Returns none if there aren't enough.
fn without(goods: [Good], used: [Good]) -> List<Good>? {
  claim match result {
    some(rest) => every good: Good {
      amount(rest, good) + amount(used, good) == amount(goods, good)
    }
    none => any good in used { amount(used, good) > amount(goods, good) }
  }

  var rest = copy goods
  for at, good in used {
    invariant every other: Good {
      amount(rest, other) + amount(used[..at], other) == amount(goods, other)
    }

    _ = rest.remove(try rest.find(good))
  }

  rest
}
