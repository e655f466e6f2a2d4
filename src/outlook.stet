// All that one family knows. Every estimate, mark and computer family's choice starts from this.
import ./goods { Good }
import ./kitchens { FaceUp, amount }
import ./people { Family, Relative, family_count }
import ./recipes { Recipe }
import ./store { Spot, Store }

// This leaves out the seed and the decks.
pub data Outlook {
  family: Family,
  store: read Store,
  kitchens: [FaceUp; family_count],
  special: Recipe,
  seconds_left: Size,
}

pub fn Outlook.kitchen(self) -> FaceUp { @kitchens[Int(@family)] }

// Every family knows the same, so each can see things from another's side.
pub fn Outlook.of(self, family: Family) -> Outlook { Outlook { ..self, family } }

// What the family would see if a move had left the store like this.
pub fn Outlook.with_store(self, store: Store) -> Outlook { Outlook { ..self, store } }

pub fn Outlook.free_relative(self) -> Relative? {
  Relative.all.first_where(who => @store.find(:relative(@family, who)) is none)
}

// All that's in the family's baskets, whether or not they'll make it.
pub fn Outlook.goods_in_line(self) -> List<Good> {
  @spots_in_line().flat_map(spot => @store.shopper_at(spot).basket.goods())
}

fn Outlook.spots_in_line(self) -> List<Spot> {
  Relative.all.filter_map(who => @store.find(:relative(@family, who)))
}

// Where the relatives stand who should pay by closing, in the order that they should pay.
pub fn Outlook.spots_in_time(self) -> List<Spot> {
  claim every spot in result {
    @store.wait_at(spot) <= @seconds_left
      and any who: Relative { @store.find(:relative(@family, who)) == spot }
  }

  claim every good: Good {
    result.sum(spot => @amount_at(spot, good)) == @amount_in_time(good)
  }

  spots = @spots_in_line().filter(spot => @store.wait_at(spot) <= @seconds_left)
  prove every good: Good {
    spots.sum(spot => @amount_at(spot, good)) == @amount_in_time(good)
  }

  spots.sorted_by(spot => (@store.wait_at(spot), spot.lane))
}

// Their baskets, in that order.
pub fn Outlook.baskets_in_time(self) -> List<List<Good>> {
  claim every good: Good {
    result.sum(basket => amount(basket, good)) == @amount_in_time(good)
  }

  spots = @spots_in_time()
  baskets = spots.map(spot => @store.shopper_at(spot).basket.goods())
  prove every good: Good {
    every at in 0..baskets.size { amount(baskets[at], good) == @amount_at(spots[at], good) }
  }

  baskets
}

// How many of this good are in the family's baskets whose estimates are no later than closing.
pub spec fn Outlook.amount_in_time(self, good: Good) -> Int {
  Relative.all.sum(who => match @store.find(:relative(@family, who)) {
    some(spot) if @store.wait_at(spot) <= @seconds_left => @amount_at(spot, good)
    else => 0
  })
}

spec fn Outlook.amount_at(self, spot: Spot, good: Good) -> Int {
  shopper = @store.lanes[spot.lane].line.get(spot.place) else return 0
  amount(shopper.basket.items.map(item => item.good), good)
}
