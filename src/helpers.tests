// What the tests of several modules share.
import ./goods { Basket, Good, Item }
import ./kitchens { Kitchen }
import ./lanes { Lane }
import ./people { Person }

pub const gran: Person = :relative(:yours, :elder)
pub const dad: Person = :relative(:yours, :parent)
pub const kit: Person = :relative(:yours, :child)
pub const monk: Person = :stranger(:monk)

pub fn basket_of(goods: [Good], has_coupon: Bool = false) -> Basket {
  var items = List<Item>()
  for serial, good in goods { items.push(Item { good, serial }) }
  Basket { items, has_coupon }
}

// Takes a basket through a register, since nothing else can make a receipt.
pub fn buy(edit kitchen: Kitchen, goods: [Good], has_coupon: Bool = false) {
  var lane = Lane.new(:marge)
  lane.join(gran, basket_of(goods, has_coupon))
  loop {
    if take lane.work() is :paid(receipt) { return kitchen.unpack(receipt) }
  }
}
