// These check the reviews against what happens when the evening is really played both ways.
import random
import ./actions { Action }
import ./evenings {
  computer_step, draw_crowded_action, evening_until, first_seeds, time_of_payment, wait_for_closing,
  wait_for_turn,
}
import ./game { Game }
import ./helpers { seconds_until_paid }
import ./people { Family, Relative }
import ./store { lane_count }

// The review of the latest switch, if everyone waits from now on.
fn last_review(take game: Game) -> Review {
  wait_for_closing(edit game)
  game.reviews().last() else panic("the switch was recorded")
}

fn Review.times(self) -> (Int?, Int?) { (@paid_if_stayed, @paid_after_moving) }

test "a review agrees with playing the evening both ways" (seed: u32, turn: u8) {
  var game = Game.new(seed)
  while game.turns_taken < turn % 54 or game.turn() is none { computer_step(edit game) }
  family = game.turn() else panic("the loop ends on a turn")

  for who in Relative.all {
    mover = Person.relative(family, who)
    for lane in 0..lane_count {
      var moved = copy game
      moved.play(:switch(who, lane)) catch _ { continue }
      review = last_review(moved)
      expect review.paid_if_stayed == time_of_payment(game, mover)
      expect review.paid_after_moving == time_of_payment(moved, mover)
      expect review.person == mover and review.to == lane
      expect review.expected_saving
        == seconds_until_paid(game.store, mover) - seconds_until_paid(moved.store, mover)
    }
  }
}

// The mover gives or takes any number of items, and either taker may be free. The store may refuse
// any of these.
fn trades(store: Store, family: Family, mover: Relative) -> List<Action> {
  var found = List<Action>()
  for other in Relative.all {
    for (giver, taker) in [(mover, other), (other, mover)] {
      from = store.find(:relative(family, giver)) else continue
      goods = store.shopper_at(from).basket.goods()
      for count in 1..=goods.size { found.push(:hand(giver, taker, goods[..count])) }
    }
  }

  found
}

// A trade makes no more work for a cashier and no less, so it says nothing about the line change.
test "a mover's later trade doesn't change the review of their switch" (seed: u32, turn: u8) {
  game = evening_until(seed, turn % 54)
  family = game.turn() else panic("it stopped at a turn")
  for who in Relative.all {
    for lane in 0..lane_count {
      var moved = copy game
      moved.play(:switch(who, lane)) catch _ { continue }
      wait_for_turn(edit moved, family)
      if moved.is_closed() { continue }
      for trade in trades(moved.store, family, who) {
        var traded = copy moved
        traded.play(trade) catch _ { continue }
        expect last_review(traded).times() == last_review(moved).times()
      }
    }
  }
}

// Plays a second in each of these evenings, or the same trip or switch, if they all allow one.
fn play_alike(edit games: [Game], edit rng: random.Rng) {
  family = games[0].turn() else {
    for edit game in games { game.tick() }
    return
  }

  moves = List.filled_by(12, _ => draw_crowded_action(games[0], family, edit rng))
  move = moves.first_where(each => {
    each is not :hand(_, _, _) and games.all(game => each.outcome(game.store, family) is not none)
  })

  for edit game in games { game.play(move else :wait) }
}

// Both times of each switch that this person made before the given time.
fn times_before(game: Game, mover: Person, time: Size) -> List<(Int?, Int?)> {
  rows = game.reviews().filter(review => review.person == mover and review.time < time)
  rows.map(review => review.times())
}

// Plays the rest of the evening with and without this action, if it's a trade that a mover takes.
// Returns how many rows it compared.
fn expect_same_rows(game: Game, family: Family, action: Action, edit rng: random.Rng) -> Int {
  :hand(_, taker, _) = action else return 0
  has_moved = game.events.any(event => {
    event is :acted(actor, :switch(who, _)) and actor == family and who == taker
  })

  if not has_moved { return 0 }
  var twins = [game, game]
  twins[0].play(:wait)
  twins[1].play(action) catch _ { return 0 }
  while not twins[0].is_closed() { play_alike(edit twins, edit rng) }
  rows = times_before(twins[0], :relative(family, taker), game.time)
  expect times_before(twins[1], :relative(family, taker), game.time) == rows
  rows.size
}

// Plays an evening with no trades, and tries a few at each turn.
fn expect_taking_changes_no_row(seed: u32) -> Int {
  var evening = [Game.new(seed)], rng = random.new(seed), compared = 0
  while not evening[0].is_closed() {
    if evening[0].turn() is some(family) {
      for _ in 0..4 {
        action = draw_crowded_action(evening[0], family, edit rng)
        compared += expect_same_rows(evening[0], family, action, edit rng)
      }
    }

    play_alike(edit evening, edit rng)
  }

  compared
}

test "what a mover takes changes neither time in their rows, whoever moves afterward" (seed: u32) {
  _ = expect_taking_changes_no_row(seed)
}

test "over sixty evenings, hundreds of rows are compared with and without such a trade" {
  expect first_seeds(60).sum(seed => expect_taking_changes_no_row(seed)) > 300
}

test "a place that was given up moves forward when those ahead of it leave" {
  var before = Store.new([:marge, :kevin, :dolly, :walt])
  before.send(:relative(:parks, :elder), [:milk], true, 0)
  before.send(:relative(:yours, :elder), [:eggs], false, 0)
  var after = copy before
  from = after.switch(:relative(:yours, :elder), 2)
  var change = LineChange.new(before, from, after, 60, took_lead_in: none)
  _ = after.switch(:relative(:parks, :elder), 1)
  change.follow(after, 60)

  review = change.review(after, 600, [], _ => false)
  expect review.expected_saving == 24 and review.verdict() == :lost(4)

  // The same bad tag would have held up either cashier.
  expect change.review(after, 600, [], _ => true).verdict() == :lost(34)
  expect change.review(after, 78, [], _ => false).verdict() == :missed_closing
  expect change.review(after, 77, [], _ => false).verdict() == :too_late
}

fn verdict_for(paid_if_stayed: Int?, paid_after_moving: Int?) -> Verdict {
  person = Person.relative(:yours, :elder)
  Review {
    person,
    time: 0,
    from: 0,
    to: 1,
    expected_saving: 0,
    paid_if_stayed,
    paid_after_moving,
  }.verdict()
}

test "only a change that got the basket through sooner has paid off" {
  expect verdict_for(90, 60) == :saved(30) and verdict_for(90, 60).paid_off()
  expect verdict_for(none, 60) == :beat_closing and verdict_for(none, 60).paid_off()
  expect verdict_for(60, 60) == :no_difference
  for verdict in [
    verdict_for(60, 60),
    verdict_for(60, 90),
    verdict_for(60, none),
    verdict_for(none, none),
  ] {
    expect not verdict.paid_off()
  }
}
