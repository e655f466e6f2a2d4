// The race for the special. It's worked out from an Outlook, and is the same for every family.
import ./actions { Action }
import ./people { Family }
import ./shopping { Outlook, Prospect }

pub data Entrant { family: Family, prospect: Prospect }

// The entrants are in the order that they're shown.
pub data Race { entrants: List<Entrant>, leader: Family? }

pub fn Race.new(outlook: Outlook) -> Race {
  entrants = Family.all
    .map(family => Entrant { family, prospect: outlook.of(family).prospect() })
    .sorted_by(entrant => rank(entrant.prospect))
  first = entrants[0]
  has_leader = first.prospect is :due(wait, _) and wait <= outlook.seconds_left
  Race { entrants, leader: if has_leader { first.family } else { none } }
}

// Times come first. The sort is stable, so equal needs stay in the families' order.
fn rank(prospect: Prospect) -> (Int, Int, Int) {
  match prospect {
    :due(wait, lane) => (0, wait, lane)
    :needs(goods) => (1, goods.size, 0)
  }
}

// The time with which the family would lead just after this action. Returns none if it wouldn't
// lead, or if the action would be refused.
pub fn lead_after(outlook: Outlook, action: Action) -> Int? {
  store = try action.outcome(outlook.store, outlook.family)
  race = Race(Outlook { ..outlook, store })
  if race.leader == outlook.family and race.entrants[0].prospect is :due(wait, _) {
    wait
  } else {
    none
  }
}
