// A handover or a split, while the player picks its items.
import ./actions { Action }
import ./goods { Basket, Good }
import ./people { Relative }
import ./store { Refusal, Store }

pub table Kind | too_many: Refusal | tab_hint: Str {
  to_neighbor  | :basket_full      | "all"
  split        | :nothing_kept     | "all but the first"
}

// Nobody moves while the player picks, so only `picked` changes.
pub data Handover {
  kind: Kind,
  giver: Relative,
  taker: Relative,
  givers_basket: Basket,
  // The most that can go, which is what Tab picks. No other choice may have more items.
  most: List<Good>,
  picked: List<Good> = [],
}

// Fails with the store's refusal if nothing can pass between these two of your relatives.
pub fn Handover.new(store: Store, giver: Relative, taker: Relative) -> Handover {
  if store.is_free(:yours, taker) {
    givers_basket = store.shopper_at(store.split_spot(:yours, giver)).basket
    Handover { kind: :split, giver, taker, givers_basket, most: givers_basket.all_but_first() }
  } else {
    (from, to) = store.hand_spots(:yours, giver, taker)
    givers_basket = store.shopper_at(from).basket
    goods = givers_basket.goods()
    Handover {
      kind: :to_neighbor,
      giver,
      taker,
      givers_basket,
      most: goods.first_items(store.room_at(to)),
    }
  }
}

pub fn Handover.item_limit(self) -> Size { @most.size }

pub fn Handover.pick(edit self, good: Good) {
  if @givers_basket.pick_out(@picked + [good]) is none { fail Refusal.not_in_basket }
  if @picked.size == @item_limit() { fail @kind.too_many }
  @picked.push(good)
}

pub fn Handover.action(self) -> Action { :hand(@giver, @taker, @picked) }
