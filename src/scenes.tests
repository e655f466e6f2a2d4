// Sets up a game by hand, at the moment that a test is about.
import ./cashiers { Cashier }
import ./evenings { wait_until }
import ./game { Game, rearrange, seed_with_bad_tags }
import ./helpers { buy, clown, goods_of, gran, line_1, line_2, line_3, monk, nurse, obi }
import ./kitchens { Kitchen }
import ./people { Family, Person }
import ./recipes { Recipe }
import ./store { LaneIndex, Store, sell_out }

// Someone joins a line with a basket, which is written as the screen draws it, as in "PtMo$". A !
// after an item gives it a bad tag.
pub type Arrival = (Person, LaneIndex, Str)

// The shoppers join their lines in this order. Unless the test says otherwise, the shelves are
// full, the pantries are empty, no cashier has begun, and the hands are those of evening 144:
//   You      Spaghetti, Custard, Apple tart
//   Okafors  Juice, Pasta bake, Bruschetta
//   Parks    Carrot soup, Pancakes, Custard
pub fn scene(
  shoppers: [Arrival],
  turn: Family = :yours,
  minutes_left: Size = 10,
  cashiers: [Cashier] = [:dolly, :inez, :kevin, :walt],
  specials: [Recipe] = [:lasagna, :quiche],
  hands: [(Family, List<Recipe>)] = [],
  pantries: [(Family, Str)] = [],
  sold_out: Str = "",
  seconds_begun: [(LaneIndex, Size)] = [],
) -> Game {
  var store = Store.new(cashiers)
  for (person, lane, basket) in shoppers {
    goods = goods_of(basket.replace("!", "").trim_suffix("$"))
    store.send(person, goods, basket.ends_with("$"), lane)
    store.restock(goods)
  }

  for good in goods_of(sold_out) { sell_out(edit store, good) }

  bad_serials = serials_with_bad_tags(shoppers)
  for (lane, seconds) in seconds_begun {
    for _ in 0..seconds { _ = store.work(lane, item => bad_serials.has(item.serial)) }
  }

  var kitchens = Game.new(144).kitchens
  for (family, hand) in hands { kitchens[Int(family)] = kitchen_with(hand) }
  for (family, initials) in pantries { buy(edit kitchens[Int(family)], goods_of(initials)) }

  var game = Game.new(seed_with_bad_tags(bad_serials))
  wait_until(edit game, now => now.seconds_left() == minutes_left * 60 and now.turn() == turn)
  rearrange(edit game, store, kitchens, specials)
  game
}

// With these hands, no card competes with the Lasagna for an item.
pub const unrelated_hands: List<(Family, List<Recipe>)> =
  Family.all.map(family => (family, [:juice, :lemon_curd, :eggy_bread]))

// Both have the Lasagna, and whoever switches to line 2 leads.
pub fn gran_ahead_of_obi(obis_basket: Str = "PtMo") -> List<Arrival> {
  [
    (monk, line_1, "BE"),
    (gran, line_1, "PtMo"),
    (obi, line_1, obis_basket),
    (nurse, line_2, "BEF"),
    (clown, line_3, "a"),
  ]
}

// A store numbers its items from 0, in the order that they come into its lines.
fn serials_with_bad_tags(shoppers: [Arrival]) -> List<Int> {
  var serials = List<Int>(), count = 0
  for (_, _, basket) in shoppers {
    for char in basket.trim_suffix("$").chars {
      if char == '!' { serials.push(count - 1) } else { count += 1 }
    }
  }

  serials
}

fn kitchen_with(hand: [Recipe]) -> Kitchen {
  Kitchen.new(hand + Recipe.all.filter(recipe => not recipe.is_special and not hand.has(recipe)))
}
