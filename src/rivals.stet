// How a computer family chooses its action. It sees only an Outlook, as the player does.
import ./actions { Action, Trip }
import ./outlook { Outlook }
import ./people { Family, Relative }
import ./race
import ./shopping { suggestion }
import ./store { LaneIndex, armful, lane_count }

// The fewest seconds that a family has to expect to save before it will rearrange its relatives.
table patience(family: Family) -> Int {
  :parks             => 1
  :yours or :okafors => 20
}

// A coupon is worth this many seconds of a cashier's time, and any number near closing.
const tolerable_coupon_delay = 30
const last_call = 6 * 60

// A way to get a basket that's already in line through a register at another time.
data Shortcut { action: Action, wait_before: Int, wait_after: Int }

fn Shortcut.saving(self) -> Int { @wait_before - @wait_after }

// Rescuing a basket from closing time comes first, and then taking the lead. Sending a free
// relative can be put off for a minute, so it also gives way to a shortcut that saves more than
// that.
pub fn choose(outlook: Outlook) -> Action {
  allowed = shortcuts(outlook)
  useful = allowed.filter(each => each.wait_after <= outlook.seconds_left)
  rescues = useful.filter(each => each.wait_before > outlook.seconds_left).map(each => each.action)
  if not rescues.is_empty() { return soonest_lead(outlook, rescues) else rescues[0] }

  if race.is_led_by_another(outlook) {
    // Even a move that holds one basket up can bring the special forward.
    moves = race.trips_for_special(outlook) + allowed.map(each => each.action)
    if soonest_lead(outlook, moves) is some(action) { return action }
  }

  best = useful.max_by(each => each.saving())
  if best is some(shortcut) and shortcut.saving() > 60 { return shortcut.action }
  if outlook.free_relative() is some(who) and best_trip(outlook) is some(trip) {
    return :send(who, trip)
  }

  if best is some(shortcut) and shortcut.saving() >= patience(outlook.family) {
    return shortcut.action
  }

  :wait
}

// Of the moves that would leave the family leading, finds one with the soonest time.
fn soonest_lead(outlook: Outlook, moves: [Action]) -> Action? {
  claim every move in moves {
    if race.lead_after(outlook, move) is some(wait) {
      result is some(chosen)
        and race.lead_after(outlook, chosen) is some(soonest)
        and soonest <= wait
    }
  }

  leads = moves.filter_map(move => race.lead_after(outlook, move).map(wait => (move, wait)))
  leads.min_by(lead => lead.1).map(lead => lead.0)
}

// Finds the trip that gets the most items for each second, among those that should beat closing.
fn best_trip(outlook: Outlook) -> Trip? {
  var trips = List<Trip>()
  for count in 1..=armful {
    goods = suggestion(outlook, count)
    if goods.is_empty() { continue }
    for lane in 0..lane_count {
      if outlook.store.refusal_to_join(lane, goods.size) is not none { continue }
      trip = Trip { goods, has_coupon: wants_coupon(outlook, lane), lane }
      if trip.wait(outlook.store) <= outlook.seconds_left { trips.push(trip) }
    }
  }

  trips.max_by(trip => F64(trip.goods.size) / F64(trip.wait(outlook.store) + 60))
}

fn wants_coupon(outlook: Outlook, lane: LaneIndex) -> Bool {
  is_quick = outlook.store.lanes[lane].cashier.coupon <= tolerable_coupon_delay
  outlook.store.coupons_left(outlook.family) > 0 and (is_quick or outlook.seconds_left <= last_call)
}

// Lists each switch that the store allows, and each way to hand over a whole basket.
fn shortcuts(outlook: Outlook) -> List<Shortcut> {
  store = outlook.store
  var found = List<Shortcut>()
  for who in Relative.all {
    from = store.waiting_spot(:relative(outlook.family, who)) catch _ { continue }
    basket = store.shopper_at(from).basket
    wait_before = store.wait_at(from)
    for lane in 0..lane_count {
      if lane == from.lane or store.refusal_to_join(lane, basket.items.size) is not none {
        continue
      }

      wait_after = store.lanes[lane].wait_with(basket)
      found.push(Shortcut { action: :switch(who, lane), wait_before, wait_after })
    }

    for taker in Relative.all {
      (_, to) = store.hand_spots(outlook.family, who, taker) catch _ { continue }
      if basket.items.size > store.room_at(to) { continue }
      cashier = store.lanes[to.lane].cashier
      var wait_after = store.wait_at(to) + cashier.seconds_to_scan_all(basket.goods())

      // A giver who stood ahead of the taker leaves the line.
      if from.lane == to.lane and from.place < to.place {
        wait_after -= cashier.seconds_for(basket)
      }

      found.push(Shortcut { action: :hand(who, taker, basket.goods()), wait_before, wait_after })
    }
  }

  found
}
