// What the store sells, and the baskets that carry it.

// Produce is spelled in lower case, so that it stands out on a screen with no colors.
pub table Good | label: Str | is_produce: Bool {
  apple        | "apple"    | true
  carrot       | "carrot"   | true
  lemon        | "lemon"    | true
  onion        | "onion"    | true
  tomato       | "tomato"   | true
  bread        | "Bread"    | false
  eggs         | "Eggs"     | false
  flour        | "Flour"    | false
  milk         | "Milk"     | false
  pasta        | "Pasta"    | false
}

pub const basket_capacity = 8

// The serial number tells one apple from another, so that a bad price tag follows its item around.
pub data Item { good: Good, serial: Int }

pub type Items = List<Item> where it.size <= basket_capacity

pub data Basket { items: Items, has_coupon: Bool = false }
