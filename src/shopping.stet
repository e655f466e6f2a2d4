// The shopping list, which is all that's unmarked on a family's cards, and what Tab picks from it.
import ./goods { Good }
import ./marks { Card, marked_cards }
import ./outlook { Outlook }
import ./race

pub fn shopping_list(outlook: Outlook, picked: [Good] = []) -> List<Good> {
  marked_cards(outlook, picked).flat_map(card => card.missing())
}

// Chooses up to `count` goods from the list that are in stock. It begins with the cards that one
// trip could complete, and among those, with the most points for each item. A special that's out of
// reach comes last.
pub fn suggestion(outlook: Outlook, count: Size) -> List<Good> {
  var cards = marked_cards(outlook).filter(card => not card.missing().is_empty())
  var goods = List<Good>()
  is_put_off = race.is_out_of_reach(outlook)
  while cards.find_max_by(card => promise(outlook, card, goods, count, is_put_off)) is some(best) {
    for good in cards.remove(best).missing() {
      if can_pick(outlook, copy goods + [good], count) { goods.push(good) }
    }
  }

  goods
}

fn promise(
  outlook: Outlook,
  card: Card,
  picked: [Good],
  count: Size,
  is_special_put_off: Bool,
) -> (Bool, Bool, F64) {
  missing = card.missing()
  comes_last = is_special_put_off and card.recipe.is_special
  (
    not comes_last,
    can_pick(outlook, picked + missing, count),
    F64(card.recipe.points) / F64(missing.size),
  )
}

fn can_pick(outlook: Outlook, goods: [Good], count: Size) -> Bool {
  goods.size <= count and outlook.store.refusal_to_pick(goods) is none
}
