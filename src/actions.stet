// What a family can do on its turn.
import ./goods { Basket, Good, Item }
import ./people { Family, Relative }
import ./store { LaneIndex, Spot, Store }

pub data Trip { goods: List<Good>, has_coupon: Bool = false, lane: LaneIndex }

// Estimates the seconds until this trip would be paid for.
pub fn Trip.wait(self, store: Store) -> Int {
  items = @goods.map(good => Item { good, serial: 0 })
  store.lanes[@lane].wait_with(Basket { items, has_coupon: @has_coupon })
}

pub type Action =
  | send(Relative, Trip)
  | switch(Relative, LaneIndex)
  | hand(Relative, Relative, List<Good>)  // This is a split if the taker is free.
  | wait

// Makes the move, unless the store refuses it. Returns the spot that a switch gave up.
pub fn Action.carry_out(self, edit store: Store, family: Family) -> Spot? {
  match self {
    :send(who, trip) => store.send(:relative(family, who), trip.goods, trip.has_coupon, trip.lane)
    :switch(who, lane) => return store.switch(:relative(family, who), lane)
    :hand(giver, taker, goods) if store.is_free(family, taker) =>
      store.split(family, giver, taker, goods)
    :hand(giver, taker, goods) => store.hand(family, giver, taker, goods)
    :wait => {}
  }

  none
}

// The store as this action would leave it, or none if it would be refused.
pub fn Action.outcome(self, store: Store, family: Family) -> Store? {
  var after = copy store
  _ = @carry_out(edit after, family) catch _ { return none }
  after
}

pub spec fn Action.is_allowed(self, store: Store, family: Family) -> Bool {
  match self {
    :send(who, trip) =>
      store.may_send(:relative(family, who), trip.goods, trip.has_coupon, trip.lane)
    :switch(who, lane) => store.may_switch(:relative(family, who), lane)
    :hand(giver, taker, goods) if store.is_free(family, taker) =>
      store.may_split(family, giver, taker, goods)
    :hand(giver, taker, goods) => store.may_hand(family, giver, taker, goods)
    :wait => true
  }
}

pub spec fn Action.is_carried_out(self, before: Store, after: Store, family: Family) -> Bool {
  match self {
    :send(who, trip) =>
      after.has_sent(before, :relative(family, who), trip.goods, trip.has_coupon, trip.lane)
    :switch(who, lane) => after.has_switched(before, :relative(family, who), lane)
    :hand(giver, taker, goods) if before.is_free(family, taker) =>
      after.has_split(before, family, giver, taker, goods)
    :hand(giver, taker, goods) => after.has_handed(before, family, giver, taker, goods)
    :wait => after == before
  }
}
