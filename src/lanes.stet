// One checkout lane: a cashier, a line, and the wait that can be estimated from them.
//
// A Lane holds only what a shopper can see. It never knows which items have a bad price tag, so no
// estimate can depend on that.
import ./cashiers { Cashier }
import ./goods { Basket, Item, Items, basket_capacity, copies }
import ./people { Person }

pub const line_capacity = 6
pub const express_limit = 3

// A lane numbers its tickets in the order that people join it.
pub data Shopper { person: Person, basket: Basket, ticket: Int }

// The same shopper as before, with the same ticket and coupon, now has these items.
pub spec fn Shopper.is_refilled(self, before: Shopper, items: [Item]) -> Bool {
  @person == before.person
    and @ticket == before.ticket
    and @basket.has_coupon == before.basket.has_coupon
    and @basket.items == items
}

// Proof of payment. Only a register can make one, and it can't be copied.
pub unique type Receipt { pub readonly shopper: Shopper }

// What came of one second at a register.
pub unique type Work = nothing | scanned(Shopper, Item) | paid(Receipt)

pub type Line = List<Shopper> where it.size <= line_capacity

pub type Lane {
  pub readonly cashier: Cashier,
  pub readonly is_express: Bool,
  pub readonly line: Line = [],
  // The seconds spent on the front basket so far, apart from price checks.
  pub readonly progress: Size = 0,
  // The seconds left of a price check that has been called.
  pub readonly check_left: Size = 0,
  pub readonly next_ticket: Int = 0,
}
  // The line is always in the order that people joined it.
  claim every i in 0..@line.size, j in 0..i { @line[j].ticket < @line[i].ticket }
  claim every shopper in @line { shopper.ticket < @next_ticket }
  claim if @is_express {
    every shopper in @line { shopper.basket.items.size <= express_limit }
  }
  claim if @line.is_empty() {
    @progress == 0
  } else {
    @progress < @cashier.seconds_for(@line[0].basket)
  }
  claim if @check_left > 0 { @progress > 0 }

pub fn Lane.new(cashier: Cashier, is_express: Bool = false) -> Lane { Lane { cashier, is_express } }

pub fn Lane.item_limit(self) -> Size {
  if @is_express { express_limit } else { basket_capacity }
}

pub fn Lane.is_full(self) -> Bool { @line.size == line_capacity }

// Whether the cashier has begun on the basket in this place.
pub fn Lane.is_serving(self, place: Size) -> Bool { place == 0 and @progress > 0 }

// Estimates the seconds until the first `count` shoppers have paid.
pub fn Lane.wait_for(self, count: Size) -> Int {
  require count <= @line.size

  if count == 0 { return 0 }
  @line[..count].sum(shopper => @cashier.seconds_for(shopper.basket)) - @progress + @check_left
}

// Estimates the seconds until this basket would be paid for, if it joined the line now.
pub fn Lane.wait_with(self, basket: Basket) -> Int {
  @wait_for(@line.size) + @cashier.seconds_for(basket)
}

// How many items of the front basket have been scanned.
pub fn Lane.scanned_count(self) -> Size {
  front = @line.first() else return 0
  var seconds = 0
  for at, item in front.basket.items {
    seconds += @cashier.seconds_to_scan(item.good)
    if seconds > @progress { return at }
  }

  front.basket.items.size
}

pub spec fn Lane.has_same_register(self, before: Lane) -> Bool {
  @cashier == before.cashier and @progress == before.progress and @check_left == before.check_left
}

pub fn Lane.join(edit self, person: Person, take basket: Basket) {
  require not @is_full() and basket.items.size <= @item_limit()
  claim @line == old @line + [Shopper { person, basket: old basket, ticket: old @next_ticket }]

  // Nobody who was already in the line has to wait any longer.
  claim every count in 0..@line.size { @wait_for(count) == (old self).wait_for(count) }
  claim @wait_for(@line.size) == (old self).wait_with(old basket)

  @line.push(Shopper { person, basket, ticket: @next_ticket })
  @next_ticket += 1
}

// Steps out of the line. Everyone else keeps their order.
pub fn Lane.leave(edit self, place: Size) -> Shopper {
  require place < @line.size and not @is_serving(place)
  claim result == (old @line)[place]
  claim @line == (old @line)[..place] + (old @line)[place + 1..]
  claim every item: Item {
    @copies_of(item) + copies(result.basket.items, item) == (old self).copies_of(item)
  }

  @line.remove(place)
}

// Whether more items can go into this basket, which they can until its last one is scanned.
pub fn Lane.is_open(self, place: Size) -> Bool {
  not @is_serving(place) or @scanned_count() < @line[0].basket.items.size
}

// Puts these items behind those that are in the basket already.
pub fn Lane.add_items(edit self, place: Size, items: Items) {
  require place < @line.size and @line[place].basket.items.size + items.size <= @item_limit()
  claim @line == (old @line).with_item_at(place, @line[place])
  claim @line[place].is_refilled((old @line)[place], (old @line)[place].basket.items + items)
  claim every item: Item {
    @copies_of(item) == (old self).copies_of(item) + copies(items, item)
  }

  @line[place].basket.items.extend(items)
}

// Leaves only these items in a basket that the cashier hasn't started on.
pub fn Lane.keep_items(edit self, place: Size, take items: Items) {
  require place < @line.size and not @is_serving(place) and items.size <= @item_limit()
  claim @line == (old @line).with_item_at(place, @line[place])
  claim @line[place].is_refilled((old @line)[place], old items)
  claim every item: Item {
    @copies_of(item) + copies((old @line)[place].basket.items, item)
      == (old self).copies_of(item) + copies(old items, item)
  }

  // If these take no longer to scan, nobody has to wait any longer.
  claim if @scanning_time(old items) <= @scanning_time((old @line)[place].basket.items) {
    every count in 0..=@line.size { @wait_for(count) <= (old self).wait_for(count) }
  }

  @line[place].basket.items = items
}

pub spec fn Lane.scanning_time(self, items: [Item]) -> Int {
  items.sum(item => Int(@cashier.seconds_to_scan(item.good)))
}

// The shopper who pays in the coming second, if anyone does.
pub spec fn Lane.payer(self) -> Shopper? {
  front = try @line.first()
  if @check_left == 0 and @progress + 1 == @cashier.seconds_for(front.basket) {
    front
  } else {
    none
  }
}

// The line as it will be after that second.
pub spec fn Lane.after_payment(self) -> [Shopper] {
  if @payer() is none { @line } else { @line[1..] }
}

// The register has run for just one second, and a price check may have been called in it.
pub spec fn Lane.has_run_a_second(self, before: Lane) -> Bool {
  @cashier == before.cashier
    and if before.line.is_empty() or before.payer() is not none {
      @progress == 0 and @check_left == 0
    } else if before.check_left > 0 {
      @progress == before.progress and @check_left == before.check_left - 1
    } else {
      @progress == before.progress + 1 and (@check_left == 0 or @check_left == @cashier.check)
    }
}

// Runs the register for one second.
pub fn Lane.work(edit self) -> Work {
  claim (old self).payer() == if result is :paid(receipt) { receipt.shopper } else { none }
  claim @has_run_a_second(old self)

  // Only the shopper at the front is served, and nobody else moves.
  claim match result {
    :paid(receipt) => old @line == [receipt.shopper] + @line
    :scanned(shopper, _) => @line == old @line and @line.first() == shopper and @progress > 0
    :nothing => @line == old @line
  }

  // Everyone's estimate counts down with the clock, and a shopper pays just as theirs runs out.
  claim every count in 1..=(old @line).size {
    @wait_for(if result is :paid(_) { count - 1 } else { count }) == (old self).wait_for(count) - 1
  }

  if @line.is_empty() { return :nothing }
  if @check_left > 0 {
    @check_left -= 1
    return :nothing
  }

  if @progress + 1 == @cashier.seconds_for(@line[0].basket) {
    @progress = 0
    return :paid(Receipt { shopper: @line.remove(0) })
  }

  next_item = @scanned_count()
  @progress += 1
  if @scanned_count() == next_item { return :nothing }
  :scanned(@line[0], @line[0].basket.items[next_item])
}

// Stops the register while someone goes to look at the shelf.
pub fn Lane.call_price_check(edit self) {
  require @is_serving(0)
  claim @line == old @line
  claim every count in 1..=@line.size {
    @wait_for(count) == (old self).wait_for(count) + @cashier.check
  }

  @check_left += @cashier.check
}

pub spec fn Lane.copies_of(self, item: Item) -> Int {
  @line.sum(shopper => copies(shopper.basket.items, item))
}
