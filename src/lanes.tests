import ./helpers { basket_of, dad, gran, kit }

// Runs the register until the line is empty, and returns who paid in which second.
fn Lane.drain(edit self) -> List<(Person, Int)> {
  var payments = List<(Person, Int)>(), second = 0
  while not @line.is_empty() {
    second += 1
    if @work() is :paid(receipt) { payments.push((receipt.shopper.person, second)) }
  }

  payments
}

test "a small basket waits behind a large one" {
  var lane = Lane.new(:kevin)
  lane.join(gran, basket_of([:apple, :onion], has_coupon: true))
  lane.join(dad, basket_of([:milk]))
  expect lane.drain() == [(gran, 76), (dad, 89)]
}

test "leaving and coming back loses the place" {
  var lane = Lane.new(:marge)
  for person in [gran, dad, kit] { lane.join(person, basket_of([:milk])) }
  shopper = lane.leave(1)
  lane.join(shopper.person, shopper.basket)
  expect lane.drain() == [(gran, 18), (kit, 36), (dad, 54)]
}

test "each item is scanned once, in order, when its time is up" {
  var lane = Lane.new(:kevin), scans = List<(Int, Int)>()
  lane.join(gran, basket_of([:milk, :apple, :eggs]))
  for second in 1..=34 {
    if lane.work() is :scanned(_, item) { scans.push((item.serial, second)) }
  }

  expect scans == [(0, 3), (1, 21), (2, 24)] and lane.line.is_empty()
}

test "a price check holds up the whole line, and counts once it's called" {
  var lane = Lane.new(:kevin)
  lane.join(gran, basket_of([:milk]))
  lane.join(dad, basket_of([:eggs]))
  for _ in 0..3 { _ = lane.work() }
  expect lane.wait_for(2) == 23
  lane.call_price_check()
  expect lane.wait_for(2) == 223
  expect lane.drain() == [(gran, 210), (dad, 223)]
}

test "with no price check, every estimate is exact" (
  cashier: Cashier,
  baskets: List<Basket>,
  head_start: u8,
) {
  var lane = Lane.new(cashier)
  for basket in baskets.first_items(line_capacity - 1) { lane.join(gran, basket) }
  for _ in 0..head_start { _ = lane.work() }

  last = basket_of([:lemon, :pasta], has_coupon: true)
  estimates =
    List.filled_by(lane.line.size, place => lane.wait_for(place + 1)) + [lane.wait_with(last)]
  lane.join(dad, last)
  expect lane.drain().map(payment => payment.1) == estimates
}
