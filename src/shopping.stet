// The shopping list, which is all that's unmarked on a family's cards, and what Tab picks from it.
import ./goods { Good }
import ./marks { Card, marked_cards }
import ./outlook { Outlook }
import ./race

pub fn shopping_list(outlook: Outlook, picked: [Good] = []) -> List<Good> {
  marked_cards(outlook, picked).flat_map(card => card.missing())
}

// Which card a suggestion serves next. The greatest wins, and the fields count in this order.
data Priority {
  // This is false for a special that's out of reach.
  is_worth_pursuing: Bool,
  // All that the card lacks is in stock, and fits in this basket.
  can_be_completed: Bool,
  points_per_missing_item: F64,
}

Priority is Ordered

// Chooses up to `count` goods from the list that are in stock, a card at a time.
pub fn suggestion(outlook: Outlook, count: Size) -> List<Good> {
  var cards = marked_cards(outlook).filter(card => not card.missing().is_empty())
  var goods = List<Good>()
  is_special_lost = race.is_out_of_reach(outlook)
  while cards.find_max_by(card => priority(outlook, card, goods, count, is_special_lost))
      is some(best) {
    for good in cards.remove(best).missing() {
      if can_pick(outlook, copy goods + [good], count) { goods.push(good) }
    }
  }

  goods
}

fn priority(
  outlook: Outlook,
  card: Card,
  picked: [Good],
  count: Size,
  is_special_lost: Bool,
) -> Priority {
  missing = card.missing()
  Priority {
    is_worth_pursuing: not (card.recipe.is_special and is_special_lost),
    can_be_completed: can_pick(outlook, picked + missing, count),
    points_per_missing_item: F64(card.recipe.points) / F64(missing.size),
  }
}

fn can_pick(outlook: Outlook, goods: [Good], count: Size) -> Bool {
  goods.size <= count and outlook.store.refusal_to_pick(goods) is none
}
