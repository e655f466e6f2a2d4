// What the store sells, and the baskets that carry it.

// Produce is spelled in lower case, so that it stands out on a screen with no colors.
pub table Good | label: Str | is_produce: Bool {
  apple        | "apple"    | true
  carrot       | "carrot"   | true
  lemon        | "lemon"    | true
  onion        | "onion"    | true
  tomato       | "tomato"   | true
  bread        | "Bread"    | false
  eggs         | "Eggs"     | false
  flour        | "Flour"    | false
  milk         | "Milk"     | false
  pasta        | "Pasta"    | false
}

pub const basket_capacity = 8

// The serial number tells one apple from another, so that a bad price tag follows its item around.
pub data Item { good: Good, serial: Int }

pub type Items = List<Item> where it.size <= basket_capacity

pub data Basket { items: Items, has_coupon: Bool = false }

pub fn Basket.goods(self) -> List<Good> { @items.map(item => item.good) }

// Returns an item for each of these goods, and the rest, or none if one is missing. Of like items,
// the first is picked first.
pub fn Basket.pick_out(self, goods: [Good]) -> (Items, Items)? {
  claim if result is some((chosen, rest)) {
    chosen.size == goods.size and chosen.size + rest.size == @items.size and every item: Item {
      copies(chosen, item) + copies(rest, item) == copies(@items, item)
    }
  }

  claim if result is some((chosen, _)) { chosen.map(item => item.good) == goods }
  claim (result is not none) == @holds(goods)

  var chosen: Items = [], rest = @items
  for at, good in goods {
    invariant chosen.map(item => item.good) == goods[..at]
    invariant every other: Good {
      rest.count(item => item.good == other) + goods[..at].count(each => each == other)
        == @items.count(item => item.good == other)
    }

    chosen.push(rest.remove(try rest.find_where(item => item.good == good)))
  }

  (chosen, rest)
}

// The most that a split can take, which is what Tab picks.
pub fn Basket.all_but_first(self) -> List<Good> {
  require not @items.is_empty()

  @goods()[1..]
}

// This is `pick_out`, with a special case for Tab. An action names goods and not items, so from
// aMa, `pick_out` would take the first apple for Tab's Ma. The giver keeps that very apple instead,
// with its tag, and so they do if the same goods are typed out in the same order.
pub fn Basket.pick_out_for_split(self, goods: [Good]) -> (Items, Items)? {
  require not @items.is_empty()

  if goods == @all_but_first() { (@items[1..], @items[..1]) } else { @pick_out(goods) }
}

pub spec fn Basket.holds(self, goods: [Good]) -> Bool {
  every good: Good {
    goods.count(each => each == good) <= @items.count(item => item.good == good)
  }
}

pub spec fn copies(items: [Item], item: Item) -> Int { items.count(each => each == item) }
