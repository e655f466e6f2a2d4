// Judges line changes after the fact.
//
// A change has two places: the one given up and the one taken. Both are followed until everyone who
// stood ahead of them has gone, whether or not anyone is still standing there. So each change is
// judged by itself, even if the relative moved again, and with the basket that they had then.
// Someone ahead of a place is supposed to keep whatever the mover later takes from them, and to
// stay and pay if that was all they had. No item counts twice in one line.
import ./actions { Action }
import ./goods { Item }
import ./lanes { Shopper }
import ./people { Family, Person }
import ./store { LaneIndex, Spot, Store }

// A place in line, and the work that the cashier would have had for it beyond the baskets that are
// really paid for ahead.
type Place {
  lane: LaneIndex,
  ticket: Int,
  // What the mover had at the switch.
  own_items: Set<Item>,
  // What those ahead gave to the mover and are supposed to have kept, by their tickets.
  kept_ahead: Map<Int, Set<Item>> = Map(),
  // The time for the coupons and payments of those ahead whose last item the mover took.
  supposed_seconds: Int = 0,
  // The time at which the cashier was free to start on this place.
  reached_front: Size? = none,
}

fn Place.new(store: Store, spot: Spot) -> Place {
  Shopper { ticket, basket, .. } = store.shopper_at(spot)
  Place { lane: spot.lane, ticket, own_items: Set.of(basket.items) }
}

pub type LineChange {
  person: Person,
  time: Size,
  has_coupon: Bool,
  expected_saving: Int,
  given_up: Place,
  taken: Place,
  // The race in which this change took the lead, if it did. The evening's first race is 0.
  took_lead_in: Size?,
  is_supposed: Bool = false,
}

// A change as the closing report shows it. A time is none if it would have been after closing.
pub data Review {
  person: Person,
  time: Size,
  from: LaneIndex,
  to: LaneIndex,
  expected_saving: Int,
  paid_if_stayed: Int?,
  paid_after_moving: Int?,
  // The mover moved again or traded before paying, so that time needn't be when they really paid.
  is_supposed: Bool = false,
  // The change took the lead in a race for a special, and the family went on to win that race.
  won_race: Bool = false,
}

pub type Verdict = saved(Int) | lost(Int) | no_difference | beat_closing | missed_closing | too_late

// Records a switch, given the store just before and just after it.
pub fn LineChange.new(
  before: Store,
  from: Spot,
  after: Store,
  time: Size,
  took_lead_in: Size?,
) -> LineChange {
  shopper = before.shopper_at(from)
  to = after.find(shopper.person) else panic("they've joined another line")
  LineChange {
    person: shopper.person,
    time,
    has_coupon: shopper.basket.has_coupon,
    expected_saving: before.wait_at(from) - after.wait_at(to),
    given_up: Place.new(before, from),
    taken: Place.new(after, to),
    took_lead_in,
  }
}

// Items that a relative passed to the mover.
data Gift { giver: Person, items: List<Item>, is_whole_basket: Bool }

// Call this for each turn, with the store just before and just after it.
pub fn LineChange.follow_turn(
  edit self,
  family: Family,
  action: Action,
  before: Store,
  after: Store,
) {
  if @taken.holder(before) is some(mover) and @taken.holder(after) != mover { @is_supposed = true }

  if gift_to(@person, family, action, before, after) is some(gift) {
    @given_up.suppose_kept(gift, before)
    @taken.suppose_kept(gift, before)
  } else {
    @given_up.forget_leavers(before, after)
    @taken.forget_leavers(before, after)
  }
}

// What the mover took in this action, if it was a handover or a split to them.
fn gift_to(mover: Person, family: Family, action: Action, before: Store, after: Store) -> Gift? {
  :hand(who, taker, _) = action else return none
  if mover != :relative(family, taker) { return none }
  giver = Person.relative(family, who)
  had = before.basket_held_by(giver).items
  movers_items = after.basket_held_by(mover).items
  items = had.filter(item => movers_items.has(item))
  Gift { giver, items, is_whole_basket: items.size == had.size }
}

// A giver who stood ahead would still have held this place up with those items. One who gave them
// all has really stepped out, and would have stayed to pay.
fn Place.suppose_kept(edit self, gift: Gift, before: Store) {
  ahead = @ahead(before)
  giver = ahead.first_where(shopper => shopper.person == gift.giver) else return
  @kept_ahead.get_or_insert(giver.ticket, Set()).extend(gift.items)
  if gift.is_whole_basket {
    @supposed_seconds += before.lanes[@lane].cashier.seconds_after_scanning(giver.basket.has_coupon)
  }
}

// Someone ahead who switches lines, or steps out after handing everything to anyone but the mover,
// takes along whatever they're supposed to have kept.
fn Place.forget_leavers(edit self, before: Store, after: Store) {
  for shopper in @ahead(before) {
    has_left = not after.lanes[@lane].line.any(each => each.ticket == shopper.ticket)
    if has_left { _ = @kept_ahead.swap_remove(shopper.ticket) }
  }
}

// Call this before each second that the registers run.
pub fn LineChange.follow_second(edit self, store: Store, time: Size) {
  @given_up.follow_second(store, time)
  @taken.follow_second(store, time)
}

fn Place.follow_second(edit self, store: Store, time: Size) {
  if @reached_front is not none { return }
  ahead = @ahead(store)
  if ahead.is_empty() {
    @reached_front = time
  } else if store.lanes[@lane].is_serving(0) {
    // Nothing can leave that basket now, so what the mover gave to it needn't be scanned again.
    sold = ahead[0].basket.items
    @own_items.retain(item => not sold.has(item))
    for _, edit kept in @kept_ahead { kept.retain(item => not sold.has(item)) }
  }
}

fn Place.holder(self, store: Store) -> Shopper? {
  store.lanes[@lane].line.first_where(shopper => shopper.ticket == @ticket)
}

fn Place.ahead(self, store: Store) -> List<Shopper> {
  store.lanes[@lane].line.filter(shopper => shopper.ticket < @ticket)
}

pub fn LineChange.review(
  self,
  store: Store,
  closing_time: Int,
  race_winners: [Family],
  has_bad_tag: fn(Item) -> Bool,
) -> Review {
  Review {
    person: @person,
    time: @time,
    from: @given_up.lane,
    to: @taken.lane,
    expected_saving: @expected_saving,
    paid_if_stayed: @given_up.paid_at(store, @has_coupon, closing_time, has_bad_tag),
    paid_after_moving: @taken.paid_at(store, @has_coupon, closing_time, has_bad_tag),
    is_supposed: @is_supposed,
    won_race: @took_lead_in is some(race)
      and race_winners.get(race) is some(winner)
      and @person.family() == winner,
  }
}

fn Place.paid_at(
  self,
  store: Store,
  has_coupon: Bool,
  closing_time: Int,
  has_bad_tag: fn(Item) -> Bool,
) -> Int? {
  cashier = store.lanes[@lane].cashier
  items = @items_to_scan()
  scanning = cashier.seconds_to_scan_all(items.map(item => item.good))
  checks = items.count(item => has_bad_tag(item)) * cashier.check
  paying = @supposed_seconds + cashier.seconds_after_scanning(has_coupon)
  time = (try @reached_front) + scanning + checks + paying
  if time <= closing_time { time } else { none }
}

// An item that was passed back and forth can be both the mover's own and kept by those ahead. The
// cashier would still scan it only once.
fn Place.items_to_scan(self) -> List<Item> {
  var items = copy @own_items
  for _, kept in @kept_ahead { items.add_all(kept) }
  items.keys()
}

pub fn Review.verdict(self) -> Verdict {
  // A change paid off just if it got the basket through sooner, however it looked at the time.
  claim result.paid_off() == match (@paid_if_stayed, @paid_after_moving) {
    (_, none) => false
    (none, some(_)) => true
    (some(stayed), some(moved)) => moved < stayed
  }

  match (@paid_if_stayed, @paid_after_moving) {
    (some(stayed), some(moved)) if moved < stayed => :saved(stayed - moved)
    (some(stayed), some(moved)) if moved > stayed => :lost(moved - stayed)
    (some(_), some(_)) => :no_difference
    (none, some(_)) => :beat_closing
    (some(_), none) => :missed_closing
    (none, none) => :too_late
  }
}

pub fn Verdict.paid_off(self) -> Bool { self is :saved(_) | :beat_closing }
