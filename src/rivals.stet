// How a computer family chooses its action. It sees only an Outlook, as the player does.
import ./actions { Action, Trip }
import ./outlook { Outlook }
import ./people { Family, Relative }
import ./race
import ./shopping { suggestion }
import ./store { LaneIndex, armful, lane_count }

// The fewest seconds that a family has to expect to save before it will rearrange its relatives.
table patience(family: Family) -> Int {
  :parks             => 1
  :yours or :okafors => 20
}

// A coupon is worth this many seconds of a cashier's time, and any number near closing.
const tolerable_coupon_delay = 30
const last_call = 6 * 60

// A family gets one turn in this many seconds.
const seconds_per_turn = 60

// A trip can be put off until the next turn, so it gives way to a saving of more than that.
const urgent_saving = seconds_per_turn + 1

// A switch or a handover of a whole basket, which may then be paid for sooner or later than before.
data Rearrangement { action: Action, wait_before: Int, wait_after: Int }

fn Rearrangement.saving(self) -> Int { @wait_before - @wait_after }

// The family does the first of these that it can.
pub fn choose(outlook: Outlook) -> Action {
  options = rearrangements(outlook)
  rescue_basket(outlook, options)
    else take_lead(outlook, options)
    else save_time(outlook, options, least_saving: urgent_saving)
    else send_relative(outlook)
    else save_time(outlook, options, least_saving: patience(outlook.family))
    else :wait
}

// Gets a basket that won't make it through by closing, and leads with it if it can.
fn rescue_basket(outlook: Outlook, options: [Rearrangement]) -> Action? {
  rescues = options
    .filter(each => each.wait_after <= outlook.seconds_left < each.wait_before)
    .map(each => each.action)
  if rescues.is_empty() { return none }
  soonest_lead(outlook, rescues) else rescues[0]
}

// Takes the lead from another family. Even a move that holds one basket up can bring the special
// forward, so all are tried.
fn take_lead(outlook: Outlook, options: [Rearrangement]) -> Action? {
  if not race.is_led_by_another(outlook) { return none }
  soonest_lead(outlook, race.trips_for_special(outlook) + options.map(each => each.action))
}

// Saves the most time on a basket that will then make it, if that's enough.
fn save_time(outlook: Outlook, options: [Rearrangement], least_saving: Int) -> Action? {
  worthwhile = options.filter(
    each => each.wait_after <= outlook.seconds_left and each.saving() >= least_saving
  )
  worthwhile.max_by(each => each.saving())?.action
}

fn send_relative(outlook: Outlook) -> Action? {
  who = try outlook.free_relative()
  :send(who, try best_trip(outlook))
}

// Of the moves that would leave the family leading, finds one with the soonest time.
fn soonest_lead(outlook: Outlook, moves: [Action]) -> Action? {
  claim every move in moves {
    if race.lead_after(outlook, move) is some(wait) {
      result is some(chosen)
        and race.lead_after(outlook, chosen) is some(soonest)
        and soonest <= wait
    }
  }

  leads = moves.filter_map(move => race.lead_after(outlook, move).map(wait => (move, wait)))
  leads.min_by(lead => lead.1).map(lead => lead.0)
}

// Finds the trip that gets the most items for each second, among those that should beat closing.
fn best_trip(outlook: Outlook) -> Trip? {
  var trips = List<Trip>()
  for count in 1..=armful {
    goods = suggestion(outlook, count)
    if goods.is_empty() { continue }
    for lane in 0..lane_count {
      if outlook.store.refusal_to_join(lane, goods.size) is not none { continue }
      trip = Trip { goods, has_coupon: wants_coupon(outlook, lane), lane }
      if trip.wait(outlook.store) <= outlook.seconds_left { trips.push(trip) }
    }
  }

  // A trip costs a turn as well as its wait, which keeps a family from spending turns on tiny
  // baskets.
  trips.max_by(trip => F64(trip.goods.size) / F64(trip.wait(outlook.store) + seconds_per_turn))
}

fn wants_coupon(outlook: Outlook, lane: LaneIndex) -> Bool {
  is_quick = outlook.store.lanes[lane].cashier.coupon <= tolerable_coupon_delay
  outlook.store.coupons_left(outlook.family) > 0 and (is_quick or outlook.seconds_left <= last_call)
}

// Lists each switch that the store allows, and each way to hand over a whole basket.
fn rearrangements(outlook: Outlook) -> List<Rearrangement> {
  store = outlook.store
  var found = List<Rearrangement>()
  for who in Relative.all {
    from = store.waiting_spot(:relative(outlook.family, who)) catch _ { continue }
    basket = store.shopper_at(from).basket
    wait_before = store.wait_at(from)
    for lane in 0..lane_count {
      if lane == from.lane or store.refusal_to_join(lane, basket.items.size) is not none {
        continue
      }

      wait_after = store.lanes[lane].wait_with(basket)
      found.push(Rearrangement { action: :switch(who, lane), wait_before, wait_after })
    }

    for taker in Relative.all {
      (_, to) = store.hand_spots(outlook.family, who, taker) catch _ { continue }
      if basket.items.size > store.room_at(to) { continue }
      cashier = store.lanes[to.lane].cashier
      var wait_after = store.wait_at(to) + cashier.seconds_to_scan_all(basket.goods())

      // A giver who stood ahead of the taker leaves the line.
      if from.lane == to.lane and from.place < to.place {
        wait_after -= cashier.seconds_for(basket)
      }

      found.push(Rearrangement {
        action: :hand(who, taker, basket.goods()),
        wait_before,
        wait_after,
      })
    }
  }

  found
}
