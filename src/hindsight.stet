// Judges line changes after the fact.
//
// A change has two places: the one given up and the one taken. Both are followed until everyone who
// stood ahead of them has gone, whether or not anyone is still standing there. So each change is
// judged by itself, even if the relative moved again, and with the basket that they had then.
// Someone ahead of a place is supposed to keep whatever the mover later takes from them, and to
// stay and pay if that was all they had. No item counts twice in one line.
import ./goods { Basket, Item }
import ./lanes { Shopper }
import ./people { Family, Person }
import ./store { LaneIndex, Spot, Store }

// An item, and the ticket of the shopper who is supposed to have kept it.
data Kept { item: Item, ticket: Int }

type Place {
  lane: LaneIndex,
  ticket: Int,
  // What the cashier would have had to scan, beyond the baskets that are really paid for ahead.
  unscanned: List<Kept>,
  // The seconds for the payments and coupons of those ahead whose last item the mover took.
  supposed_payments: Int = 0,
  // The time at which the cashier was free to start on this place.
  reached_front: Size? = none,
}

fn Place.new(store: Store, spot: Spot) -> Place {
  Shopper { ticket, basket, .. } = store.shopper_at(spot)
  Place { lane: spot.lane, ticket, unscanned: basket.items.map(item => Kept { item, ticket }) }
}

pub type LineChange {
  person: Person,
  time: Size,
  has_coupon: Bool,
  expected_saving: Int,
  given_up: Place,
  taken: Place,
  // The race in which this change took the lead, if it did. The evening's first race is 0.
  took_lead_in: Size?,
  is_supposed: Bool = false,
}

// A change as the closing report shows it. A time is none if it would have been after closing.
pub data Review {
  person: Person,
  time: Size,
  from: LaneIndex,
  to: LaneIndex,
  expected_saving: Int,
  paid_if_stayed: Int?,
  paid_after_moving: Int?,
  // The mover moved again or traded before paying, so that time needn't be when they really paid.
  is_supposed: Bool = false,
  // The change took the lead in a race for a special, and the family went on to win that race.
  won_race: Bool = false,
}

pub type Verdict = saved(Int) | lost(Int) | no_difference | beat_closing | missed_closing | too_late

// Records a switch, given the store just before and just after it.
pub fn LineChange.new(
  before: Store,
  from: Spot,
  after: Store,
  time: Size,
  took_lead_in: Size?,
) -> LineChange {
  shopper = before.shopper_at(from)
  to = after.find(shopper.person) else panic("they've joined another line")
  LineChange {
    person: shopper.person,
    time,
    has_coupon: shopper.basket.has_coupon,
    expected_saving: before.wait_at(from) - after.wait_at(to),
    given_up: Place.new(before, from),
    taken: Place.new(after, to),
    took_lead_in,
  }
}

// Call this for each turn, with the store just before and just after it.
pub fn LineChange.follow_turn(edit self, before: Store, after: Store) {
  if @taken.holder(before) is some(mover) and @taken.holder(after) != mover { @is_supposed = true }

  held: [Item] = if after.find(@person) is some(spot) {
    after.shopper_at(spot).basket.items
  } else {
    []
  }

  @given_up.follow_turn(before, after, held)
  @taken.follow_turn(before, after, held)
}

// What the mover takes from someone ahead would still have held this place up, unless the giver
// then leaves the line for some other reason. `held` is what the mover has after the turn.
fn Place.follow_turn(edit self, before: Store, after: Store, held: [Item]) {
  for shopper in @ahead(before) {
    ticket = shopper.ticket
    given = shopper.basket.items.filter(item => held.has(item))
    @unscanned.extend(given.map(item => Kept { item, ticket }))
    if after.lanes[@lane].line.any(each => each.ticket == ticket) { continue }
    if given.is_empty() {
      @unscanned.retain(kept => kept.ticket != ticket)
    } else {
      @supposed_payments += @seconds_to_pay(before, shopper.basket.has_coupon)
    }
  }
}

// Call this before each second that the registers run.
pub fn LineChange.follow(edit self, store: Store, time: Size) {
  @given_up.follow(store, time)
  @taken.follow(store, time)
}

fn Place.follow(edit self, store: Store, time: Size) {
  if @reached_front is not none { return }
  ahead = @ahead(store)
  if ahead.is_empty() {
    @reached_front = time
  } else if store.lanes[@lane].is_serving(0) {
    // Nothing can leave that basket now, so what the mover gave to it needn't be scanned again.
    @unscanned.retain(kept => not ahead[0].basket.items.has(kept.item))
  }
}

fn Place.seconds_to_pay(self, store: Store, has_coupon: Bool) -> Int {
  store.lanes[@lane].cashier.seconds_for(Basket { items: [], has_coupon })
}

fn Place.holder(self, store: Store) -> Shopper? {
  store.lanes[@lane].line.first_where(shopper => shopper.ticket == @ticket)
}

fn Place.ahead(self, store: Store) -> List<Shopper> {
  store.lanes[@lane].line.filter(shopper => shopper.ticket < @ticket)
}

pub fn LineChange.review(
  self,
  store: Store,
  closing_time: Int,
  race_winners: [Family],
  has_bad_tag: fn(Item) -> Bool,
) -> Review {
  Review {
    person: @person,
    time: @time,
    from: @given_up.lane,
    to: @taken.lane,
    expected_saving: @expected_saving,
    paid_if_stayed: @given_up.paid_at(store, @has_coupon, closing_time, has_bad_tag),
    paid_after_moving: @taken.paid_at(store, @has_coupon, closing_time, has_bad_tag),
    is_supposed: @is_supposed,
    won_race: @took_lead_in is some(race)
      and race_winners.get(race) is some(winner)
      and @person.family() == winner,
  }
}

fn Place.paid_at(
  self,
  store: Store,
  has_coupon: Bool,
  closing_time: Int,
  has_bad_tag: fn(Item) -> Bool,
) -> Int? {
  cashier = store.lanes[@lane].cashier
  items = Set.of(@unscanned.map(kept => kept.item)).keys()
  scanning = cashier.seconds_to_scan_all(items.map(item => item.good))
  checks = items.count(item => has_bad_tag(item)) * cashier.check
  paying = @supposed_payments + @seconds_to_pay(store, has_coupon)
  time = (try @reached_front) + scanning + checks + paying
  if time <= closing_time { time } else { none }
}

pub fn Review.verdict(self) -> Verdict {
  // A change paid off just if it got the basket through sooner, however it looked at the time.
  claim result.paid_off() == match (@paid_if_stayed, @paid_after_moving) {
    (_, none) => false
    (none, some(_)) => true
    (some(stayed), some(moved)) => moved < stayed
  }

  match (@paid_if_stayed, @paid_after_moving) {
    (some(stayed), some(moved)) if moved < stayed => :saved(stayed - moved)
    (some(stayed), some(moved)) if moved > stayed => :lost(moved - stayed)
    (some(_), some(_)) => :no_difference
    (none, some(_)) => :beat_closing
    (some(_), none) => :missed_closing
    (none, none) => :too_late
  }
}

pub fn Verdict.paid_off(self) -> Bool { self is :saved(_) | :beat_closing }
