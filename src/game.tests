import ./helpers { gran }

fn Game.pass_time(edit self) {
  if @turn() is none {
    @tick()
  } else {
    @play(:wait) catch _ { panic("waiting is allowed") }
  }
}

fn Game.has_paid(self, person: Person) -> Bool { @events.has(:paid(person)) }

test "every family has one turn a minute, and goes first as often as the others" {
  var game = Game.new(1), order = List<Family>()
  while not game.is_closed() {
    if game.turn() is some(family) {
      expect game.time == order.size / 3 * 60
      order.push(family)
    }

    game.pass_time()
  }

  expect order.size == 54 and game.turn() is none
  for round in order.chunks(3) { expect Set.of(round).size == 3 }
  for family in Family.all {
    expect order.chunks(3).list().count(round => round[0] == family) == 6
  }
}

test "a refused action doesn't use up the turn" {
  var game = Game.new(1)
  expect game.play(:switch(:elder, 1)) fails :not_in_line
  expect game.turn() == :yours
}

test "a basket reaches the pantry only when it's paid for" (seed: u32) {
  var game = Game.new(seed)
  recipe = game.kitchen(:yours).hand()[0]
  game.play(:send(:elder, Trip { goods: recipe.needs, lane: 0 }))
  while game.store.find(gran) is not none {
    expect game.kitchen(:yours).bought.is_empty() and game.kitchen(:yours).score() == 0
    if game.is_closed() { return }
    game.pass_time()
  }

  expect game.has_paid(gran) and game.kitchen(:yours).bought == recipe.needs
  expect not game.kitchen(:yours).cooked.is_empty()
}

test "the special goes to the family that pays first, and another takes its place" {
  var game = Game.new(4)  // Its special needs one of each good, so there's enough for two.
  special = game.special()
  trip = Trip { goods: special.needs, lane: 0 }
  game.play(:send(:elder, trip))
  game.play(:send(:elder, trip))
  while not game.is_closed() { game.pass_time() }
  expect game.kitchen(:yours).cooked == [special] and game.special() != special
  expect game.kitchen(:okafors).bought == special.needs
  expect not game.kitchen(:okafors).cooked.has(special)
}

test "a basket that's still in line at closing counts for nothing" {
  var game = Game.new(1)
  while not (game.seconds_left() == 60 and game.turn() == :yours) { game.pass_time() }
  game.play(:send(:elder, Trip { goods: game.special().needs, has_coupon: true, lane: 0 }))
  while not game.is_closed() { game.pass_time() }
  expect game.store.find(gran) is not none and game.kitchen(:yours).score() == 0
}

test "about one item in fifteen needs a price check" {
  bad = List
    .filled_by(15_000, serial => Item { good: :milk, serial })
    .count(item => has_bad_tag(7, item))
  expect 900 < bad < 1100
}
