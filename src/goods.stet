// What the store sells, and the baskets that carry it.

// Produce is spelled in lower case, so that it stands out on a screen with no colors.
pub table Good | label: Str | is_produce: Bool {
  apple        | "apple"    | true
  carrot       | "carrot"   | true
  lemon        | "lemon"    | true
  onion        | "onion"    | true
  tomato       | "tomato"   | true
  bread        | "Bread"    | false
  eggs         | "Eggs"     | false
  flour        | "Flour"    | false
  milk         | "Milk"     | false
  pasta        | "Pasta"    | false
}

pub const basket_capacity = 8

// The serial number tells one apple from another, so that a bad price tag follows its item around.
pub data Item { good: Good, serial: Int }

pub type Items = List<Item> where it.size <= basket_capacity

pub data Basket { items: Items, has_coupon: Bool = false }

pub fn Basket.goods(self) -> List<Good> { @items.map(item => item.good) }

// Splits the items into one for each of these goods, and the rest. Returns none if one is missing.
pub fn Basket.split(self, goods: [Good]) -> (Items, Items)? {
  claim if result is some((chosen, rest)) {
    chosen.size == goods.size and chosen.size + rest.size == @items.size and every item: Item {
      copies(chosen, item) + copies(rest, item) == copies(@items, item)
    }
  }

  claim if result is some((chosen, _)) { chosen.map(item => item.good) == goods }
  claim (result is not none) == @holds(goods)

  var chosen: Items = [], rest = @items
  for at, good in goods {
    invariant chosen.map(item => item.good) == goods[..at]
    invariant every other: Good {
      rest.count(item => item.good == other) + goods[..at].count(each => each == other)
        == @items.count(item => item.good == other)
    }

    chosen.push(rest.remove(try rest.find_where(item => item.good == good)))
  }

  (chosen, rest)
}

// Like `split`, but asking for all that follows the first item leaves that very item, and not a
// later one of the same good.
pub fn Basket.share(self, goods: [Good]) -> (Items, Items)? {
  require not @items.is_empty()

  if goods == @goods()[1..] { (@items[1..], @items[..1]) } else { @split(goods) }
}

pub spec fn Basket.holds(self, goods: [Good]) -> Bool {
  every good: Good {
    goods.count(each => each == good) <= @items.count(item => item.good == good)
  }
}

pub spec fn copies(items: [Item], item: Item) -> Int { items.count(each => each == item) }
