// Judges line changes after the fact.
//
// A change has two places: the one given up and the one taken. Both are followed until everyone who
// stood ahead of them has gone, whether or not anyone is still standing there. So each change is
// judged by itself, even if the relative moved again, and always with the basket that they had
// then.
import ./goods { Basket, Item }
import ./people { Person }
import ./store { LaneIndex, Spot, Store }

// `reached_front` is the time at which the cashier was free to start on this place.
type Place { lane: LaneIndex, ticket: Int, reached_front: Size? = none }

pub type LineChange {
  person: Person,
  time: Size,
  basket: Basket,
  expected_saving: Int,
  given_up: Place,
  taken: Place,
}

// A change as the closing report shows it. A time is none if it would have been after closing.
pub data Review {
  person: Person,
  time: Size,
  from: LaneIndex,
  to: LaneIndex,
  expected_saving: Int,
  paid_if_stayed: Int?,
  paid_after_moving: Int?,
}

pub type Verdict = saved(Int) | lost(Int) | no_difference | beat_closing | missed_closing | too_late

// Records a switch, given the store just before and just after it.
pub fn LineChange.new(before: Store, from: Spot, after: Store, time: Size) -> LineChange {
  shopper = before.shopper_at(from)
  to = after.find(shopper.person) else panic("they've joined another line")
  LineChange {
    person: shopper.person,
    time,
    basket: shopper.basket,
    expected_saving: before.wait_at(from) - after.wait_at(to),
    given_up: Place { lane: from.lane, ticket: shopper.ticket },
    taken: Place { lane: to.lane, ticket: after.shopper_at(to).ticket },
  }
}

// Call this before each second that the registers run.
pub fn LineChange.follow(edit self, store: Store, time: Size) {
  @given_up.follow(store, time)
  @taken.follow(store, time)
}

fn Place.follow(edit self, store: Store, time: Size) {
  is_anyone_ahead = store.lanes[@lane].line.any(shopper => shopper.ticket < @ticket)
  if @reached_front is none and not is_anyone_ahead { @reached_front = time }
}

pub fn LineChange.review(
  self,
  store: Store,
  closing_time: Int,
  has_bad_tag: fn(Item) -> Bool,
) -> Review {
  checks = @basket.items.count(item => has_bad_tag(item))
  Review {
    person: @person,
    time: @time,
    from: @given_up.lane,
    to: @taken.lane,
    expected_saving: @expected_saving,
    paid_if_stayed: @given_up.paid_at(store, @basket, checks, closing_time),
    paid_after_moving: @taken.paid_at(store, @basket, checks, closing_time),
  }
}

fn Place.paid_at(self, store: Store, basket: Basket, checks: Size, closing_time: Int) -> Int? {
  cashier = store.lanes[@lane].cashier
  time = (try @reached_front) + cashier.seconds_for(basket) + checks * cashier.check
  if time <= closing_time { time } else { none }
}

pub fn Review.verdict(self) -> Verdict {
  // A change paid off just if it got the basket through sooner, however it looked at the time.
  claim result.paid_off() == match (@paid_if_stayed, @paid_after_moving) {
    (_, none) => false
    (none, some(_)) => true
    (some(stayed), some(moved)) => moved < stayed
  }

  match (@paid_if_stayed, @paid_after_moving) {
    (some(stayed), some(moved)) if moved < stayed => :saved(stayed - moved)
    (some(stayed), some(moved)) if moved > stayed => :lost(moved - stayed)
    (some(_), some(_)) => :no_difference
    (none, some(_)) => :beat_closing
    (some(_), none) => :missed_closing
    (none, none) => :too_late
  }
}

pub fn Verdict.paid_off(self) -> Bool { self is :saved(_) | :beat_closing }
