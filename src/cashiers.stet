// The cashiers, and how long each takes over a basket. All times are in seconds.
import ./goods { Basket, Good }

pub type Delay = Int where 1 <= it <= 120

pub table Cashier | label: Str | packaged: Delay | produce: Delay | coupon: Delay | check: Delay {
  marge           | "Marge"    | 15              | 15             | 10            | 50
  kevin           | "Kevin"    | 7               | 30             | 30            | 90
  dolly           | "Dolly"    | 20              | 10             | 45            | 60
  zed             | "Zed"      | 9               | 14             | 60            | 120
  walt            | "Walt"     | 20              | 24             | 15            | 30
  inez            | "Inez"     | 11              | 21             | 35            | 70
}

pub const seconds_to_pay = 20

pub fn Cashier.seconds_to_scan(self, good: Good) -> Delay {
  if good.is_produce { @produce } else { @packaged }
}

pub fn Cashier.seconds_to_scan_all(self, goods: [Good]) -> Int {
  goods.sum(good => Int(@seconds_to_scan(good)))
}

// The time from the first item to the receipt, if there's no price check.
pub fn Cashier.seconds_for(self, basket: Basket) -> Int {
  scanning = basket.items.sum(item => Int(@seconds_to_scan(item.good)))
  scanning + (if basket.has_coupon { @coupon } else { 0 }) + seconds_to_pay
}
