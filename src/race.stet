// The race for the special. It's worked out from an Outlook, and is the same for every family.
import ./actions { Action, Trip }
import ./goods { Good }
import ./marks { mark_cards }
import ./outlook { Outlook }
import ./people { Family, Relative }
import ./store { LaneIndex, lane_count }

// How near a family is to the special.
pub type Prospect = due(wait: Int, lane: LaneIndex) | needs(List<Good>)

pub fn prospect_of(outlook: Outlook) -> Prospect {
  // A time is always the estimate of one of the family's own relatives, and never after closing.
  claim if result is :due(wait, lane) {
    wait <= outlook.seconds_left and any who: Relative {
      outlook.store.find(:relative(outlook.family, who)) is some(spot)
        and spot.lane == lane
        and outlook.store.wait_at(spot) == wait
    }
  }

  marking = mark_cards(
    outlook.special,
    outlook.kitchen().hand,
    outlook.kitchen().pantry,
    outlook.baskets_in_time(),
  )
  basket = marking.special_basket else return :needs(marking.special_needs)
  spot = outlook.spots_in_time()[basket]
  :due(outlook.store.wait_at(spot), spot.lane)
}

pub data Entrant { family: Family, prospect: Prospect }

// The entrants are in the order that they're shown.
pub data Race { entrants: List<Entrant>, leader: Family? }

pub fn Race.new(outlook: Outlook) -> Race {
  // Someone leads just if some family would complete the special by closing, and nobody would
  // complete it before the leader does.
  claim match result.leader {
    some(leader) => prospect_of(outlook.of(leader)) is :due(wait, lane)
      and wait <= outlook.seconds_left
      and every family: Family { not is_before(prospect_of(outlook.of(family)), wait, lane) }
    none => every family: Family {
      not is_before(prospect_of(outlook.of(family)), outlook.seconds_left, lane_count)
    }
  }

  unsorted = Family.all.map(family => Entrant { family, prospect: prospect_of(outlook.of(family)) })
  prove every family: Family {
    unsorted[Int(family)].prospect == prospect_of(outlook.of(family))
  }

  spec by_family = unsorted

  entrants = unsorted.sorted_by(entrant => rank(entrant.prospect))
  first = entrants[0]
  prove every entrant in by_family { rank(first.prospect) <= rank(entrant.prospect) }

  Race { entrants, leader: if first.prospect is :due(_, _) { first.family } else { none } }
}

// Registers take their turns in each second from the lowest lane up.
spec fn is_before(prospect: Prospect, wait: Int, lane: Int) -> Bool {
  prospect is :due(own_wait, own_lane)
    and (own_wait < wait or (own_wait == wait and own_lane < lane))
}

// Times come first. The sort is stable, so equal needs stay in the families' order.
fn rank(prospect: Prospect) -> (Int, Int, Int) {
  match prospect {
    :due(wait, lane) => (0, wait, lane)
    :needs(goods) => (1, goods.size, 0)
  }
}

// The time with which the family would lead just after this action. Returns none if it wouldn't
// lead, or if the action would be refused.
pub fn lead_after(outlook: Outlook, action: Action) -> Int? {
  store = try action.outcome(outlook.store, outlook.family)
  race = Race(outlook.with_store(store))
  if race.leader == outlook.family and race.entrants[0].prospect is :due(wait, _) {
    wait
  } else {
    none
  }
}

// Whether the family leads, and wouldn't just after this action, which the store has to allow.
pub fn loses_lead(outlook: Outlook, action: Action) -> Bool {
  Race(outlook).leader == outlook.family and lead_after(outlook, action) is none
}

pub fn is_led_by_another(outlook: Outlook) -> Bool {
  Race(outlook).leader is some(leader) and leader != outlook.family
}

// A trip to each lane with just what the family needs. The store may refuse any of them.
pub fn trips_for_special(outlook: Outlook) -> List<Action> {
  who = outlook.free_relative() else return []
  :needs(goods) = prospect_of(outlook) else return []
  List.filled_by(lane_count, lane => Action.send(who, Trip { goods, lane }))
}

// Whether another family leads, and no trip for the special would change that.
pub fn is_out_of_reach(outlook: Outlook) -> Bool {
  is_led_by_another(outlook)
    and trips_for_special(outlook).all(trip => lead_after(outlook, trip) is none)
}
