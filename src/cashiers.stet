// The cashiers, and how long each takes over a basket. All times are in seconds.
import ./goods { Basket, Good }

pub type Delay = Int where 1 <= it <= 240

pub table Cashier | label: Str | packaged: Delay | produce: Delay | coupon: Delay | check: Delay {
  marge           | "Marge"    | 8               | 8              | 10            | 120
  kevin           | "Kevin"    | 3               | 18             | 30            | 200
  dolly           | "Dolly"    | 12              | 4              | 45            | 150
  zed             | "Zed"      | 4               | 7              | 60            | 240
  walt            | "Walt"     | 11              | 14             | 15            | 75
  inez            | "Inez"     | 6               | 11             | 35            | 180
}

pub const seconds_to_pay = 10

pub fn Cashier.seconds_to_scan(self, good: Good) -> Delay {
  if good.is_produce { @produce } else { @packaged }
}

pub fn Cashier.seconds_to_scan_all(self, goods: [Good]) -> Int {
  goods.sum(good => Int(@seconds_to_scan(good)))
}

// The time for any coupon, and then for the payment.
pub fn Cashier.seconds_after_scanning(self, has_coupon: Bool) -> Int {
  (if has_coupon { @coupon } else { 0 }) + seconds_to_pay
}

// The time from the first item to the receipt, if there's no price check.
pub fn Cashier.seconds_for(self, basket: Basket) -> Int {
  scanning = basket.items.sum(item => Int(@seconds_to_scan(item.good)))
  scanning + @seconds_after_scanning(basket.has_coupon)
}
