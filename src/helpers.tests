// What the tests of several modules share.
import ./goods { Basket, Good, Item }
import ./people { Person }

pub const gran: Person = :relative(:yours, :elder)
pub const dad: Person = :relative(:yours, :parent)
pub const kit: Person = :relative(:yours, :child)
pub const monk: Person = :stranger(:monk)

pub fn basket_of(goods: [Good], has_coupon: Bool = false) -> Basket {
  var items = List<Item>()
  for serial, good in goods { items.push(Item { good, serial }) }
  Basket { items, has_coupon }
}
