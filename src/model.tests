// A plain model of the lines, written from the rules. It's told which actions were allowed, and it
// copies each new basket, but it works out for itself who stands where and when they pay.
import ./actions { Action }
import ./cashiers { Cashier }
import ./goods { Basket, Good, Item }
import ./people { Family, Person }
import ./store { Store }

// A basket with no limit on its size.
pub data Cart { items: List<Item>, has_coupon: Bool }

pub fn cart_of(basket: Basket) -> Cart {
  Cart { items: basket.items, has_coupon: basket.has_coupon }
}

pub data Queue { cashier: Cashier, line: List<(Person, Cart)> = [], seconds_on_front: Int = 0 }

// Runs the register for one second, and returns who paid for what.
fn Queue.tick(edit self, has_bad_tag: fn(Item) -> Bool) -> (Person, Cart)? {
  (_, basket) = try @line.first()
  var needed = if basket.has_coupon { 10 + @cashier.coupon } else { 10 }
  for item in basket.items {
    needed += if item.good.is_produce { @cashier.produce } else { @cashier.packaged }
    if has_bad_tag(item) { needed += @cashier.check }
  }

  @seconds_on_front += 1
  if @seconds_on_front < needed { return none }
  @seconds_on_front = 0
  @line.remove(0)
}

// What can happen between a switch and the payment that's being worked out.
pub type Twist =
  | one_ahead_leaves
  | one_ahead_gives
  | one_ahead_takes
  | mover_leaves
  | mover_trades
  | mover_takes_from_ahead
  | mover_takes_last_item
  | giver_to_mover_leaves
  | movers_item_is_sold_ahead

// A copy of a line, with a register of its own, that ends with a mover who never stirs again. Those
// ahead of them do whatever they do in the real evening, but keep what the mover takes. The
// register sells each item once.
pub data WhatIf {
  queue: Queue,
  kept: List<(Person, Item)> = [],
  sold: Set<Item> = Set(),
  // Those who stay here until they pay, though they've really paid already or stepped out.
  staying: Set<Person> = Set(),
  paid_at: Int? = none,
  twists: Set<Twist> = Set(),
}

fn WhatIf.new(take queue: Queue, place: Size) -> WhatIf {
  queue.line.truncate(place + 1)
  WhatIf { queue }
}

// Gives someone who is ahead of the mover this basket, or with none, takes them out of the line.
fn WhatIf.follow(edit self, person: Person, basket: Cart?) {
  place = @place_of(person) else return
  kept = @kept.filter(each => each.0 == person).map(each => each.1)
  if place == @queue.line.size - 1 {
    @twists.add(if basket is none { :mover_leaves } else { :mover_trades })
  } else if basket is some(now) {
    items = Set.of(now.items + kept).keys().filter(item => not @sold.has(item))
    growth = items.size - @queue.line[place].1.items.size
    if growth != 0 {
      @twists.add(if growth > 0 { :one_ahead_takes } else { :one_ahead_gives })
    }

    @queue.line[place].1.items = items
  } else {
    @twists.add(if kept.is_empty() { :one_ahead_leaves } else { :giver_to_mover_leaves })
    _ = @queue.line.remove(place)
  }
}

fn WhatIf.place_of(self, person: Person) -> Size? {
  if @staying.has(person) { return none }
  @queue.line.find_where(entry => entry.0 == person)
}

// Someone ahead keeps an item that they really pass to the mover. If it's their last, they stay.
fn WhatIf.keep(edit self, giver: Person, taker: Person, item: Item, is_last: Bool) {
  place = @place_of(giver) else return
  last = @queue.line.size - 1
  if place == last or @queue.line[last].0 != taker { return }
  @twists.add(:mover_takes_from_ahead)
  @kept.push((giver, item))
  if is_last {
    @twists.add(:mover_takes_last_item)
    @staying.add(giver)
  }
}

fn WhatIf.tick(edit self, time_after: Int, has_bad_tag: fn(Item) -> Bool) {
  (_, basket) = @queue.tick(has_bad_tag) else return
  if @queue.line.is_empty() { @paid_at = time_after }
  @sold.extend(basket.items)
  for edit entry in @queue.line {
    if entry.1.items.any(item => basket.items.has(item)) { @twists.add(:movers_item_is_sold_ahead) }
    entry.1.items.retain(item => not basket.items.has(item))
  }
}

pub data Change { person: Person, time: Int, from: Int, to: Int, stayed: WhatIf, moved: WhatIf }

pub data Model {
  queues: List<Queue>,
  bought: List<List<Good>> = [[], [], []],
  changes: List<Change> = [],
  time: Int = 0,
}

pub fn Model.new(store: Store) -> Model {
  Model { queues: store.lanes.map(lane => Queue { cashier: lane.cashier }) }
}

fn Model.find(self, person: Person) -> (Size, Size)? {
  for lane, queue in @queues {
    if queue.line.find_where(entry => entry.0 == person) is some(place) { return (lane, place) }
  }

  none
}

pub fn Model.admit_newcomers(edit self, store: Store) {
  for index, lane in store.lanes {
    for shopper in lane.line {
      if @find(shopper.person) is none {
        @queues[index].line.push((shopper.person, cart_of(shopper.basket)))
      }
    }
  }
}

pub fn Model.apply(edit self, family: Family, action: Action) {
  match action {
    :send(who, _) => expect @find(:relative(family, who)) is none
    :switch(who, to) => @switch(:relative(family, who), to)
    :hand(giver, taker, goods) => @hand(:relative(family, giver), :relative(family, taker), goods)
    :wait => {}
  }
}

fn Model.switch(edit self, person: Person, to: Size) {
  (from, place) = @find(person) else panic("the mover is in line")
  expect from != to and (place > 0 or @queues[from].seconds_on_front == 0)
  @tell_what_ifs(person, none)
  stayed = WhatIf.new(@queues[from], place)
  entry = @queues[from].line.remove(place)
  @queues[to].line.push(entry)
  moved = WhatIf { queue: @queues[to] }
  @changes.push(Change { person, time: @time, from, to, stayed, moved })
}

fn Model.hand(edit self, giver: Person, taker: Person, goods: [Good]) {
  (lane, place) = @find(giver) else panic("the giver is in line")
  is_split = @find(taker) is none
  if is_split {
    expect @queues[lane].line.size < 6 and goods.size < @queues[lane].line[place].1.items.size
    @queues[lane].line.push((taker, Cart { items: [], has_coupon: false }))
  }

  (to_lane, to_place) = @find(taker) else panic("the taker is in line")
  expect is_split or max((lane - to_lane).abs(), (place - to_place).abs()) == 1
  var kept = @queues[lane].line[place].1, taken = @queues[to_lane].line[to_place].1
  is_all_but_first = is_split and kept.items[1..].map(item => item.good) == goods
  for good in goods {
    at = kept.items.find_where(item => item.good == good) else panic("the giver has it")
    item = kept.items.remove(if is_all_but_first { 1 } else { at })
    taken.items.push(item)
    for edit change in @changes {
      change.stayed.keep(giver, taker, item, is_last: kept.items.is_empty())
      change.moved.keep(giver, taker, item, is_last: kept.items.is_empty())
    }
  }

  @queues[to_lane].line[to_place].1 = taken
  @tell_what_ifs(taker, taken)
  if kept.items.is_empty() {
    _ = @queues[lane].line.remove(place)
    @tell_what_ifs(giver, none)
  } else {
    @queues[lane].line[place].1 = kept
    @tell_what_ifs(giver, kept)
  }
}

fn Model.tell_what_ifs(edit self, person: Person, basket: Cart?) {
  for edit change in @changes {
    change.stayed.follow(person, basket)
    change.moved.follow(person, basket)
  }
}

pub fn Model.tick(edit self, has_bad_tag: fn(Item) -> Bool) {
  @time += 1
  for lane in 0..4 {
    (payer, basket) = @queues[lane].tick(has_bad_tag) else continue
    family = payer.family() else continue
    for item in basket.items { @bought[Int(family)].push(item.good) }
    for edit change in @changes {
      change.stayed.staying.add(payer)
      change.moved.staying.add(payer)
    }
  }

  for edit change in @changes {
    change.stayed.tick(@time, has_bad_tag)
    change.moved.tick(@time, has_bad_tag)
  }
}
