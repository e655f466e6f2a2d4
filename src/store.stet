// The shop floor: the shelves, the lanes, and the moves that a family can make there.
import ./cashiers { Cashier }
import ./goods { Basket, Good, Item, basket_capacity, copies }
import ./lanes { Lane, Shopper, Work, express_limit, line_capacity }
import ./people { Family, Person, Relative }

pub const lane_count = 4
pub const express_lane = lane_count - 1

// How many items one relative can take from the shelves.
pub const armful = 4
const shelf_capacity = 3
const coupons_per_family = 3

pub type LaneIndex = Int where 0 <= it < lane_count

// Place 0 is at the register.
pub data Spot { lane: LaneIndex, place: Size }

// Ahead, behind, across the aisle or diagonally.
pub fn Spot.is_next_to(self, other: Spot) -> Bool {
  self != other and (@lane - other.lane).abs() <= 1 and (@place - other.place).abs() <= 1
}

pub table Refusal | message: Str {
  already_in_line | "They're already in a line."
  nobody_free     | "All three are in line. Move one, hand items over or wait."
  nothing_listed  | "Nothing on your list is on the shelves."
  not_in_line     | "They aren't in a line."
  being_served    | "Too late: the cashier has started on their basket."
  same_line       | "They're in that line already."
  line_full       | "That line is full."
  over_limit      | "That's too many items for the express lane."
  no_items        | "Choose at least one item."
  over_armful     | "Nobody can take more from the shelves in one trip."
  sold_out        | "There's no more of that on the shelf."
  no_coupons      | "You have no coupon left."
  not_neighbors   | "They aren't standing next to each other."
  not_in_basket   | "There's no more of that in the basket."
  basket_full     | "That's more than the other basket can take."
  already_paying  | "Too late: the last item has been scanned."
  only_one_item   | "A basket with just one item can't be split."
  nothing_kept    | "The giver has to keep at least one item."
}

// Everything here is in plain view of every family.
pub type Store {
  pub readonly lanes: [Lane; lane_count],
  shelves: List<Good>,
  // A family is listed once for each of its coupons that's in a basket or has been redeemed.
  coupons_taken: List<Family> = [],
  next_serial: Int = 0,
}
  claim every lane in 0..lane_count { @lanes[lane].is_express == (lane == express_lane) }
  claim every family: Family {
    @coupons_taken.count(each => each == family) <= coupons_per_family
  }

pub fn Store.new(on_duty: [Cashier]) -> Store {
  require on_duty.size == lane_count

  lanes = [
    Lane.new(on_duty[0]),
    Lane.new(on_duty[1]),
    Lane.new(on_duty[2]),
    Lane.new(on_duty[express_lane], is_express: true),
  ]
  var store = Store { lanes, shelves: [] }
  for _ in 0..shelf_capacity { store.restock(Good.all) }
  store
}

pub fn Store.stock(self, good: Good) -> Size { @shelves.count(each => each == good) }

// Puts out one more of each of these goods, where there's room.
pub fn Store.restock(edit self, delivery: [Good]) {
  for good in delivery {
    if @stock(good) < shelf_capacity { @shelves.push(good) }
  }
}

pub fn Store.coupons_left(self, family: Family) -> Int {
  coupons_per_family - @coupons_taken.count(each => each == family)
}

pub fn Store.find(self, person: Person) -> Spot? {
  claim if result is some(spot) {
    spot.place < @lanes[spot.lane].line.size and @shopper_at(spot).person == person
  } else {
    every lane in @lanes {
      every shopper in lane.line { shopper.person != person }
    }
  }

  for lane in 0..lane_count {
    if @lanes[lane].line.find_where(shopper => shopper.person == person) is some(place) {
      return Spot { lane, place }
    }
  }

  none
}

pub fn Store.is_free(self, family: Family, who: Relative) -> Bool {
  @find(:relative(family, who)) is none
}

pub fn Store.shopper_at(self, spot: Spot) -> read Shopper { @lanes[spot.lane].line[spot.place] }

// This person has to be in line.
pub fn Store.basket_held_by(self, person: Person) -> read Basket {
  @shopper_at(@find(person) else panic("they're in line")).basket
}

// Estimates the seconds until the shopper at this spot has paid.
pub fn Store.wait_at(self, spot: Spot) -> Int { @lanes[spot.lane].wait_for(spot.place + 1) }

pub fn Store.refusal_to_join(self, lane: LaneIndex, item_count: Size) -> Refusal? {
  if @lanes[lane].is_full() { return :line_full }
  if item_count > @lanes[lane].item_limit() { :over_limit } else { none }
}

pub fn Store.refusal_to_pick(self, goods: [Good]) -> Refusal? {
  if goods.is_empty() { return :no_items }
  if goods.size > armful { return :over_armful }
  is_short = goods.any(good => goods.count(each => each == good) > @stock(good))
  if is_short { :sold_out } else { none }
}

// Returns where this person stands, if they're free to step away or give up items.
pub fn Store.waiting_spot(self, person: Person) -> Spot {
  spot = @find(person) else fail Refusal.not_in_line
  if @lanes[spot.lane].is_serving(spot.place) { fail Refusal.being_served }
  spot
}

// Sends someone to the back of a line with a new basket. A relative fills it from the shelves,
// while a stranger has done their shopping already.
pub fn Store.send(edit self, person: Person, goods: [Good], has_coupon: Bool, lane: LaneIndex) {
  claim succeeds == (old self).may_send(person, goods, has_coupon, lane)
  claim if fails { self == old self }
  claim if succeeds { @has_sent(old self, person, goods, has_coupon, lane) }
  claim @has_same_registers(old self)

  // A relative takes just those goods from the shelves, and just that coupon from the family's.
  claim if succeeds {
    every good: Good {
      taken = if person is :relative(_, _) { goods.count(each => each == good) } else { 0 }
      @stock(good) == (old self).stock(good) - taken
    }
  }

  claim if succeeds {
    every family: Family {
      used = if has_coupon and person.family() == family { 1 } else { 0 }
      @coupons_left(family) == (old self).coupons_left(family) - used
    }
  }

  if @find(person) is not none { fail Refusal.already_in_line }
  if @refusal_to_join(lane, goods.size) is some(refusal) { fail refusal }
  if person.family() is some(family) {
    if @refusal_to_pick(goods) is some(refusal) { fail refusal }
    if has_coupon and @coupons_left(family) == 0 { fail Refusal.no_coupons }
    if has_coupon { @coupons_taken.push(family) }
    for at, good in goods {
      invariant every other: Good {
        @shelves.count(each => each == other) + goods[..at].count(each => each == other)
          == (old self).stock(other)
      }

      _ = @shelves.remove(@shelves.find(good) else panic("it's in stock"))
    }
  }

  items = List.filled_by(goods.size, at => Item { good: goods[at], serial: @next_serial + at })
  @next_serial += items.size
  @lanes[lane].join(person, Basket { items, has_coupon })
}

pub spec fn Store.may_send(
  self,
  person: Person,
  goods: [Good],
  has_coupon: Bool,
  lane: LaneIndex,
) -> Bool {
  may_shop = match person {
    :relative(family, _) => 1 <= goods.size <= armful
      and (not has_coupon or @coupons_left(family) > 0)
      and every good in goods { goods.count(each => each == good) <= @stock(good) }
    :stranger(_) => true
  }

  @find(person) is none and may_shop and @has_room(lane, goods.size)
}

// This person is at the back of the line with just what was asked for, and nobody else has moved.
pub spec fn Store.has_sent(
  self,
  before: Store,
  person: Person,
  goods: [Good],
  has_coupon: Bool,
  lane: LaneIndex,
) -> Bool {
  last = @lanes[lane].line.last() else return false
  @has_joined(before, lane, person)
    and last.basket.items.map(item => item.good) == goods
    and last.basket.has_coupon == has_coupon
    and every other in 0..lane_count { other == lane or @lanes[other] == before.lanes[other] }
}

pub spec fn Store.has_same_registers(self, before: Store) -> Bool {
  every lane in 0..lane_count { @lanes[lane].has_same_register(before.lanes[lane]) }
}

spec fn Store.has_room(self, lane: LaneIndex, item_count: Int) -> Bool {
  @lanes[lane].line.size < line_capacity and item_count <= item_limit(lane)
}

spec fn item_limit(lane: LaneIndex) -> Int {
  if lane == express_lane { express_limit } else { basket_capacity }
}

// Moves someone to the back of another line, and returns the spot that they gave up.
pub fn Store.switch(edit self, person: Person, lane: LaneIndex) -> Spot {
  claim succeeds == (old self).may_switch(person, lane)
  claim if fails { self == old self }
  claim if succeeds {
    @has_switched(old self, person, lane) and (old self).find(person) == result
  }

  claim @has_same_registers(old self) and @shelves == old @shelves

  from = @waiting_spot(person)
  if from.lane == lane { fail Refusal.same_line }
  if @refusal_to_join(lane, @shopper_at(from).basket.items.size) is some(refusal) { fail refusal }
  shopper = @lanes[from.lane].leave(from.place)
  @lanes[lane].join(person, shopper.basket)
  from
}

pub spec fn Store.may_switch(self, person: Person, lane: LaneIndex) -> Bool {
  @find(person) is some(from)
    and from.lane != lane
    and (from.place > 0 or @lanes[from.lane].progress == 0)
    and @has_room(lane, @shopper_at(from).basket.items.size)
}

// This person is at the back of the line with the same basket, and everyone else is still in order.
pub spec fn Store.has_switched(self, before: Store, person: Person, lane: LaneIndex) -> Bool {
  from = before.find(person) else return false
  left = before.lanes[from.lane].line
  @has_joined(before, lane, person)
    and @lanes[lane].line.last()?.basket == left[from.place].basket
    and @lanes[from.lane].line == left[..from.place] + left[from.place + 1..]
    and every other in 0..lane_count {
      other == lane or other == from.lane or @lanes[other] == before.lanes[other]
    }
}

// This lane's line is as it was before, with this person added at the back.
spec fn Store.has_joined(self, before: Store, lane: LaneIndex, person: Person) -> Bool {
  @lanes[lane].line.last() is some(last)
    and last.person == person
    and @lanes[lane].line == before.lanes[lane].line + [last]
}

// Returns where two relatives stand, if the first could hand the second an item.
pub fn Store.hand_spots(self, family: Family, giver: Relative, taker: Relative) -> (Spot, Spot) {
  from = @waiting_spot(:relative(family, giver))
  to = @find(:relative(family, taker)) else fail Refusal.not_in_line
  if not from.is_next_to(to) { fail Refusal.not_neighbors }
  if not @lanes[to.lane].is_open(to.place) { fail Refusal.already_paying }
  if @room_at(to) == 0 { fail Refusal.basket_full }
  (from, to)
}

// How many more items the shopper at this spot can take.
pub fn Store.room_at(self, spot: Spot) -> Int {
  @lanes[spot.lane].item_limit() - @shopper_at(spot).basket.items.size
}

// Passes items to a neighbor. A giver who has nothing left steps out of the line, and their coupon
// can be used again.
pub fn Store.hand(edit self, family: Family, giver: Relative, taker: Relative, goods: [Good]) {
  claim succeeds == (old self).may_hand(family, giver, taker, goods)
  claim if fails { self == old self }
  claim if succeeds { @has_handed(old self, family, giver, taker, goods) }
  claim every item: Item { @copies_in_line(item) == (old self).copies_in_line(item) }
  claim @has_same_registers(old self) and @shelves == old @shelves

  (from, to) = @hand_spots(family, giver, taker)
  if goods.is_empty() { fail Refusal.no_items }
  (given, kept) = @shopper_at(from).basket.pick_out(goods) else fail Refusal.not_in_basket
  if given.size > @room_at(to) { fail Refusal.basket_full }

  @lanes[to.lane].add_items(to.place, given)
  if not kept.is_empty() { return @lanes[from.lane].keep_items(from.place, kept) }
  if @lanes[from.lane].leave(from.place).basket.has_coupon {
    _ = @coupons_taken.remove(@coupons_taken.find(family) else panic("its coupon was taken"))
  }
}

pub spec fn Store.may_hand(
  self,
  family: Family,
  giver: Relative,
  taker: Relative,
  goods: [Good],
) -> Bool {
  from = @find(:relative(family, giver)) else return false
  to = @find(:relative(family, taker)) else return false
  max((from.lane - to.lane).abs(), (from.place - to.place).abs()) == 1
    and (from.place > 0 or @lanes[from.lane].progress == 0)
    and @lanes[to.lane].is_open(to.place)
    and not goods.is_empty()
    and @shopper_at(from).basket.holds(goods)
    and @shopper_at(to).basket.items.size + goods.size <= item_limit(to.lane)
}

// The named items have gone from the giver's basket to the end of the taker's. Every other basket
// is as it was, and everyone has kept their place, except that a giver with nothing left has gone.
pub spec fn Store.has_handed(
  self,
  before: Store,
  family: Family,
  giver: Relative,
  taker: Relative,
  goods: [Good],
) -> Bool {
  from = before.find(:relative(family, giver)) else return false
  to = before.find(:relative(family, taker)) else return false
  (given, kept) = before.shopper_at(from).basket.pick_out(goods) else return false
  given.map(item => item.good) == goods and every lane in 0..lane_count {
    was = before.lanes[lane].line
    now = @lanes[lane].line
    has_gap = lane == from.lane and kept.is_empty()
    now.size == was.size - (if has_gap { 1 } else { 0 }) and every place in 0..now.size {
      old_place = if has_gap and place >= from.place { place + 1 } else { place }
      shopper = was[old_place]
      if lane == to.lane and old_place == to.place {
        now[place].is_refilled(shopper, shopper.basket.items + given)
      } else if lane == from.lane and old_place == from.place {
        now[place].is_refilled(shopper, kept)
      } else {
        now[place] == shopper
      }
    }
  }
}

// Returns where this relative stands, if a free one could take part of their basket.
pub fn Store.split_spot(self, family: Family, giver: Relative) -> Spot {
  from = @waiting_spot(:relative(family, giver))
  if @shopper_at(from).basket.items.size < 2 { fail Refusal.only_one_item }
  if @lanes[from.lane].is_full() { fail Refusal.line_full }
  from
}

// Passes part of a basket to a free relative, who joins the giver's line. Like anyone who joins,
// they stand at the back, so they're right behind the giver only if nobody else is.
pub fn Store.split(edit self, family: Family, giver: Relative, taker: Relative, goods: [Good]) {
  claim succeeds == (old self).may_split(family, giver, taker, goods)
  claim if fails { self == old self }
  claim if succeeds { @has_split(old self, family, giver, taker, goods) }
  claim every item: Item { @copies_in_line(item) == (old self).copies_in_line(item) }
  claim @has_same_registers(old self) and @shelves == old @shelves
  claim @coupons_taken == old @coupons_taken

  // Nobody who was already in a line has to wait any longer.
  claim every lane in 0..lane_count, count in 0..=(old @lanes)[lane].line.size {
    @lanes[lane].wait_for(count) <= (old @lanes)[lane].wait_for(count)
  }

  if not @is_free(family, taker) { fail Refusal.already_in_line }
  from = @split_spot(family, giver)
  if goods.is_empty() { fail Refusal.no_items }
  (given, kept) = @shopper_at(from).basket.pick_out_for_split(goods) else fail Refusal.not_in_basket
  if kept.is_empty() { fail Refusal.nothing_kept }

  spec held = @shopper_at(from).basket.items
  prove is_permutation(kept + given, held)
  prove @lanes[from.lane].scanning_time(kept + given) == @lanes[from.lane].scanning_time(held)
  prove @lanes[from.lane].scanning_time(kept) <= @lanes[from.lane].scanning_time(held)

  @lanes[from.lane].keep_items(from.place, kept)
  @lanes[from.lane].join(:relative(family, taker), Basket { items: given })
}

pub spec fn Store.may_split(
  self,
  family: Family,
  giver: Relative,
  taker: Relative,
  goods: [Good],
) -> Bool {
  from = @find(:relative(family, giver)) else return false
  @find(:relative(family, taker)) is none
    and (from.place > 0 or @lanes[from.lane].progress == 0)
    and @lanes[from.lane].line.size < line_capacity
    and @shopper_at(from).basket.holds(goods)
    and 1 <= goods.size < @shopper_at(from).basket.items.size
}

// The taker is at the back of the giver's line, with just the named items and no coupon. The giver
// has the rest, and any coupon. Every other basket is as it was, and everyone has kept their place.
pub spec fn Store.has_split(
  self,
  before: Store,
  family: Family,
  giver: Relative,
  taker: Relative,
  goods: [Good],
) -> Bool {
  from = before.find(:relative(family, giver)) else return false
  was = before.lanes[from.lane].line
  now = @lanes[from.lane].line
  if now.size != was.size + 1 { return false }
  kept = now[from.place].basket.items
  last = now[was.size]
  last.person == :relative(family, taker)
    and last.basket.items.map(item => item.good) == goods
    and not last.basket.has_coupon
    and now[from.place].is_refilled(was[from.place], kept)
    and every item: Item {
      copies(kept, item) + copies(last.basket.items, item)
        == copies(was[from.place].basket.items, item)
    }
    and every place in 0..was.size { place == from.place or now[place] == was[place] }
    and every other in 0..lane_count { other == from.lane or @lanes[other] == before.lanes[other] }
}

spec fn Store.copies_in_line(self, item: Item) -> Int { @lanes.sum(lane => lane.copies_of(item)) }

// Runs one register for one second. `has_bad_tag` is asked about an item only once it's scanned.
pub fn Store.work(edit self, lane: LaneIndex, has_bad_tag: fn(Item) -> Bool) -> Work {
  claim (old self).lanes[lane].payer()
    == if result is :paid(receipt) { receipt.shopper } else { none }
  claim @lanes[lane].line == (old self).lanes[lane].after_payment()
  claim @lanes[lane].has_run_a_second((old self).lanes[lane])
  claim every other in 0..lane_count { other == lane or @lanes[other] == (old self).lanes[other] }

  work = @lanes[lane].work()
  if work is :scanned(_, item) and has_bad_tag(item) { @lanes[lane].call_price_check() }
  work
}
