import ./evenings { first_seeds, for_each_step }
import ./helpers {
  dad, empty_store, gran, items_in, kit, line_1, line_2, line_3, monk, seconds_until_paid,
  shoppers_in,
}

// This lets scenes.tests reach the shelves.
pub fn sell_out(edit store: Store, good: Good) { store.shelves.retain(each => each != good) }

fn Store.people(self, lane: LaneIndex) -> List<Person> {
  @lanes[lane].line.map(shopper => shopper.person)
}

fn Store.run(edit self, lane: LaneIndex, seconds: Int) {
  for _ in 0..seconds { _ = @work(lane, _ => false) }
}

test "a relative takes goods from the shelves, and a stranger doesn't" {
  var store = empty_store()
  store.send(gran, [:milk, :milk, :apple], false, line_1)
  store.send(monk, [:milk, :milk], false, line_1)
  expect store.stock(:milk) == 1 and store.stock(:apple) == 2
  expect store.people(line_1) == [gran, monk]
  expect store.send(dad, [:milk, :milk], false, line_2) fails :sold_out
}

test "a delivery fills a shelf only as far as it has room" {
  var store = empty_store()
  store.send(gran, [:milk, :milk], false, line_1)
  store.restock([:milk, :eggs])
  expect store.stock(:milk) == 2 and store.stock(:eggs) == 3
}

test "a basket has to fit the relative and the lane" {
  var store = empty_store()
  expect store.send(gran, [], false, line_1) fails :no_items
  expect store.send(gran, Good.all[..5], false, line_1) fails :over_armful
  expect store.send(gran, Good.all[..4], false, express_lane) fails :over_limit
  store.send(gran, Good.all[..3], false, express_lane)
  store.send(dad, Good.all[..4], false, line_1)
  expect store.send(gran, [:milk], false, line_1) fails :already_in_line
  expect store.switch(dad, express_lane) fails :over_limit
}

test "a full line takes nobody else" {
  var store = empty_store()
  for stranger in people.Stranger.all { store.send(:stranger(stranger), [:milk], false, line_1) }
  expect store.send(gran, [:milk], false, line_1) fails :line_full
  store.send(gran, [:milk], false, line_2)
  expect store.switch(gran, line_1) fails :line_full
}

test "each family has three coupons" {
  var store = empty_store()
  for person in [gran, dad, kit] { store.send(person, [:milk], true, line_1) }
  store.run(line_1, 28)
  expect store.send(gran, [:eggs], true, line_1) fails :no_coupons
  expect store.coupons_left(:yours) == 0 and store.coupons_left(:parks) == 3
}

test "anyone who switches joins the back, even on coming back" {
  var store = empty_store()
  for person in [gran, dad, kit] { store.send(person, [:milk], false, line_1) }
  store.send(monk, [:eggs], false, line_2)
  expect store.switch(dad, line_2) == Spot { lane: line_1, place: 1 }
  expect store.people(line_1) == [gran, kit] and store.people(line_2) == [monk, dad]
  _ = store.switch(dad, line_1)
  expect store.people(line_1) == [gran, kit, dad]
}

test "a shopper can switch until the cashier starts" {
  var store = empty_store()
  expect store.switch(gran, line_2) fails :not_in_line
  store.send(gran, [:milk], false, line_1)
  expect store.switch(gran, line_1) fails :same_line
  _ = store.switch(gran, line_2)
  store.run(line_2, 1)
  expect store.switch(gran, line_1) fails :being_served
}

test "a bad tag doesn't show in the estimate until it's scanned" {
  var store = empty_store()
  store.send(gran, [:milk], false, line_1)
  spot = Spot { lane: line_1, place: 0 }
  for second in 0..8 {
    expect store.wait_at(spot) == 18 - second
    _ = store.work(line_1, _ => true)
  }

  expect store.wait_at(spot) == 10 + 120
}

test "handing over some items leaves both relatives in their places" {
  var store = empty_store()
  store.send(gran, [:milk, :apple, :milk], false, line_1)
  store.send(dad, [:eggs], false, line_2)
  expect store.hand(:yours, :elder, :parent, []) fails :no_items
  expect store.hand(:yours, :elder, :parent, [:apple, :apple]) fails :not_in_basket
  store.hand(:yours, :elder, :parent, [:apple, :milk])
  expect store.basket_held_by(gran).goods() == [:milk]
    and store.basket_held_by(dad).goods() == [:eggs, :apple, :milk]
  expect store.people(line_1) == [gran] and store.people(line_2) == [dad]
}

test "handing over everything frees the giver and their coupon" {
  var store = empty_store()
  store.send(gran, [:milk], false, line_1)
  store.send(dad, [:eggs], true, line_1)
  store.send(monk, [:eggs], false, line_1)
  store.hand(:yours, :parent, :elder, [:eggs])
  expect store.people(line_1) == [gran, monk] and store.coupons_left(:yours) == 3
}

test "neighbors are at most one lane and one place apart" {
  lane = each(line_1, line_2, line_3)
  place = each(0..3)
  var store = empty_store()
  store.send(gran, [:milk], false, line_1)
  for stranger in people.Stranger.all[..place] {
    store.send(:stranger(stranger), [:milk], false, lane)
  }

  store.send(dad, [:eggs], false, lane)
  if [(line_1, 0), (line_2, 0), (line_2, 1)].has((lane, place)) {
    store.hand(:yours, :parent, :elder, [:eggs])
  } else {
    expect store.hand(:yours, :parent, :elder, [:eggs]) fails :not_neighbors
  }

  expect store.hand(:yours, :elder, :elder, [:milk]) fails :not_neighbors
}

test "a shopper at the register takes items until the last is scanned, and gives none" {
  var store = empty_store()
  store.send(gran, [:milk], false, line_1)
  store.send(dad, [:eggs, :apple], false, line_1)
  store.run(line_1, 7)
  expect store.hand(:yours, :elder, :parent, [:milk]) fails :being_served
  store.hand(:yours, :parent, :elder, [:eggs])
  store.run(line_1, 9)
  expect store.hand(:yours, :parent, :elder, [:apple]) fails :already_paying
}

test "handing over can't get around the express limit or overfill a basket" {
  var store = empty_store()
  store.send(gran, Good.all[..2], false, express_lane)
  store.send(dad, Good.all[..4], false, line_3)
  store.send(kit, Good.all[..4], false, line_3)
  expect store.hand(:yours, :parent, :elder, Good.all[..2]) fails :basket_full
  store.hand(:yours, :child, :parent, Good.all[..4])
  expect store.hand(:yours, :elder, :parent, [:apple]) fails :basket_full
  expect store.hand_spots(:yours, :elder, :parent) fails :basket_full
}

test "a split gives a free relative the items in the order picked, and leaves the coupon" {
  lane = each(line_1, express_lane)
  var store = empty_store()
  store.send(gran, [:milk, :apple, :eggs], true, lane)
  items = store.basket_held_by(gran).items
  store.split(:yours, :elder, :child, [:eggs, :milk])
  expect store.people(lane) == [gran, kit]
  expect store.basket_held_by(gran) == Basket { items: [items[1]], has_coupon: true }
  expect store.basket_held_by(kit) == Basket { items: [items[2], items[0]] }
  expect store.stock(:milk) == 2 and store.coupons_left(:yours) == 2
}

test "a split doesn't let the taker cut in ahead of anyone" {
  var store = empty_store()
  store.send(gran, [:milk, :eggs], false, line_1)
  store.send(monk, [:eggs], false, line_1)
  store.split(:yours, :elder, :parent, [:eggs])
  expect store.people(line_1) == [gran, monk, dad]
}

test "a split of all but the first item leaves that one, though another is like it" {
  var store = empty_store()
  store.send(gran, [:apple, :milk, :apple], false, line_1)
  items = store.basket_held_by(gran).items
  store.split(:yours, :elder, :parent, [:milk, :apple])
  expect store.basket_held_by(gran).items == items[..1]
    and store.basket_held_by(dad).items == items[1..]
}

test "a split has to leave something in both baskets" {
  var store = empty_store()
  store.send(gran, [:milk, :eggs], false, line_1)
  expect store.split(:yours, :elder, :parent, []) fails :no_items
  expect store.split(:yours, :elder, :parent, [:apple]) fails :not_in_basket
  expect store.split(:yours, :elder, :parent, [:eggs, :milk]) fails :nothing_kept
  store.split(:yours, :elder, :parent, [:milk])
  expect store.split(:yours, :elder, :child, [:eggs]) fails :only_one_item
}

test "a split needs a giver who is waiting, and a taker who is free" {
  var store = empty_store()
  expect store.split(:yours, :elder, :parent, [:milk]) fails :not_in_line
  store.send(gran, [:milk, :eggs], false, line_1)
  expect store.split(:yours, :elder, :elder, [:milk]) fails :already_in_line
  store.run(line_1, 1)
  expect store.split(:yours, :elder, :parent, [:milk]) fails :being_served
}

test "a split can bring a sixth person into a line, but not a seventh" {
  var store = empty_store()
  store.send(gran, [:milk, :eggs, :apple], false, line_1)
  for stranger in people.Stranger.all[..4] {
    store.send(:stranger(stranger), [:milk], false, line_1)
  }

  store.split(:yours, :elder, :parent, [:milk])
  expect store.split(:yours, :elder, :child, [:eggs]) fails :line_full
}

test "over twenty evenings, no split changes the items in line, or holds anyone up" {
  var at_the_back = 0, further_up = 0
  for seed in first_seeds(20) {
    for_each_step(seed, (before, after) => {
      some(:acted(family, :hand(giver, taker, _))) =
        after.events.get(before.events.size) else return
      if not before.store.is_free(family, taker) { return }
      expect Set.of(items_in(after.store)) == Set.of(items_in(before.store))
      for shopper in shoppers_in(before.store) {
        person = shopper.person
        expect after.store.find(person) == before.store.find(person)
        expect seconds_until_paid(after.store, person) <= seconds_until_paid(before.store, person)
      }

      from = before.store.find(:relative(family, giver)) else panic("the giver is in line")
      is_last = from.place == before.store.lanes[from.lane].line.size - 1
      if is_last { at_the_back += 1 } else { further_up += 1 }
    })
  }

  expect at_the_back > 10 and further_up > 10
}
