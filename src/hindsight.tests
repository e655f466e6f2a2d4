// These check the reviews against what happens when the evening is really played both ways.
import random
import ./actions { Action }
import ./evenings {
  computer_step, draw_crowded_action, evening_until, first_seeds, time_of_payment, wait_for_closing,
  wait_for_turn,
}
import ./game { Game }
import ./helpers { dad, empty_store, gran, line_1, line_2, line_3, monk, seconds_until_paid }
import ./people { Family, Relative }
import ./player { Report, screen_after }
import ./scenes { scene }
import ./store { lane_count }

// The review of the latest switch, if everyone waits from now on.
fn last_review(take game: Game) -> Review {
  wait_for_closing(edit game)
  game.reviews().last() else panic("the switch was recorded")
}

fn Review.times(self) -> (Int?, Int?) { (@paid_if_stayed, @paid_after_moving) }

test "a review agrees with playing the evening both ways" (seed: u32, turn: u8) {
  var game = Game.new(seed)
  while game.turns_taken < turn % 54 or game.turn() is none { computer_step(edit game) }
  family = game.turn() else panic("the loop ends on a turn")

  for who in Relative.all {
    mover = Person.relative(family, who)
    for lane in 0..lane_count {
      var moved = copy game
      moved.play(:switch(who, lane)) catch _ { continue }
      review = last_review(moved)
      expect review.paid_if_stayed == time_of_payment(game, mover)
      expect review.paid_after_moving == time_of_payment(moved, mover)
      expect review.person == mover and review.to == lane
      expect review.expected_saving
        == seconds_until_paid(game.store, mover) - seconds_until_paid(moved.store, mover)
    }
  }
}

// The mover gives or takes any number of items, and either taker may be free. The store may refuse
// any of these.
fn trades(store: Store, family: Family, mover: Relative) -> List<Action> {
  var found = List<Action>()
  for other in Relative.all {
    for (giver, taker) in [(mover, other), (other, mover)] {
      from = store.find(:relative(family, giver)) else continue
      goods = store.shopper_at(from).basket.goods()
      for count in 1..=goods.size { found.push(:hand(giver, taker, goods[..count])) }
    }
  }

  found
}

// A trade makes no more work for a cashier and no less, so it says nothing about the line change.
test "a mover's later trade doesn't change the review of their switch" (seed: u32, turn: u8) {
  game = evening_until(seed, turn % 54)
  family = game.turn() else panic("it stopped at a turn")
  for who in Relative.all {
    for lane in 0..lane_count {
      var moved = copy game
      moved.play(:switch(who, lane)) catch _ { continue }
      wait_for_turn(edit moved, family)
      if moved.is_closed() { continue }
      for trade in trades(moved.store, family, who) {
        var traded = copy moved
        traded.play(trade) catch _ { continue }
        expect last_review(traded).times() == last_review(moved).times()
      }
    }
  }
}

// Plays a second in each of these evenings, or the same trip or switch, if they all allow one.
fn play_alike(edit games: [Game], edit rng: random.Rng) {
  family = games[0].turn() else {
    for edit game in games { game.tick() }
    return
  }

  moves = List.filled_by(12, _ => draw_crowded_action(games[0], family, edit rng))
  move = moves.first_where(each => {
    each is not :hand(_, _, _) and games.all(game => each.outcome(game.store, family) is not none)
  })

  for edit game in games { game.play(move else :wait) }
}

// Both times of each switch that this person made before the given time.
fn times_before(game: Game, mover: Person, time: Size) -> List<(Int?, Int?)> {
  rows = game.reviews().filter(review => review.person == mover and review.time < time)
  rows.map(review => review.times())
}

// Plays the rest of the evening with and without this action, if it's a trade that a mover takes.
// Returns how many rows it compared.
fn expect_same_rows(game: Game, family: Family, action: Action, edit rng: random.Rng) -> Int {
  :hand(_, taker, _) = action else return 0
  has_moved = game.events.any(event => {
    event is :acted(actor, :switch(who, _)) and actor == family and who == taker
  })

  if not has_moved { return 0 }
  var twins = [game, game]
  twins[0].play(:wait)
  twins[1].play(action) catch _ { return 0 }
  while not twins[0].is_closed() { play_alike(edit twins, edit rng) }
  rows = times_before(twins[0], :relative(family, taker), game.time)
  expect times_before(twins[1], :relative(family, taker), game.time) == rows
  rows.size
}

// Plays an evening with no trades, and tries a few at each turn.
fn expect_taking_changes_no_row(seed: u32) -> Int {
  var evening = [Game.new(seed)], rng = random.new(seed), compared = 0
  while not evening[0].is_closed() {
    if evening[0].turn() is some(family) {
      for _ in 0..4 {
        action = draw_crowded_action(evening[0], family, edit rng)
        compared += expect_same_rows(evening[0], family, action, edit rng)
      }
    }

    play_alike(edit evening, edit rng)
  }

  compared
}

test "what a mover takes changes neither time in their rows, whoever moves afterward" (seed: u32) {
  _ = expect_taking_changes_no_row(seed)
}

test "over sixty evenings, hundreds of rows are compared with and without such a trade" {
  expect first_seeds(60).sum(seed => expect_taking_changes_no_row(seed)) > 300
}

test "a place that was given up moves forward when those ahead of it leave" {
  var before = empty_store()
  before.send(:relative(:parks, :elder), [:milk], true, line_1)
  before.send(:relative(:yours, :elder), [:eggs], false, line_1)
  var after = copy before
  from = after.switch(:relative(:yours, :elder), line_3)
  var change = LineChange.new(before, from, after, 60, took_lead_in: none)
  _ = after.switch(:relative(:parks, :elder), line_2)
  change.follow_second(after, 60)

  review = change.review(after, 600, [], _ => false)
  expect review.expected_saving == 24 and review.verdict() == :lost(4)

  // The same bad tag would have held up either cashier.
  expect change.review(after, 600, [], _ => true).verdict() == :lost(34)
  expect change.review(after, 78, [], _ => false).verdict() == :missed_closing
  expect change.review(after, 77, [], _ => false).verdict() == :too_late
}

fn verdict_for(paid_if_stayed: Int?, paid_after_moving: Int?) -> Verdict {
  person = Person.relative(:yours, :elder)
  Review {
    person,
    time: 0,
    from: line_1,
    to: line_2,
    expected_saving: 0,
    paid_if_stayed,
    paid_after_moving,
  }.verdict()
}

test "only a change that got the basket through sooner has paid off" {
  expect verdict_for(90, 60) == :saved(30) and verdict_for(90, 60).paid_off()
  expect verdict_for(none, 60) == :beat_closing and verdict_for(none, 60).paid_off()
  expect verdict_for(60, 60) == :no_difference
  for verdict in [
    verdict_for(60, 60),
    verdict_for(60, 90),
    verdict_for(60, none),
    verdict_for(none, none),
  ] {
    expect not verdict.paid_off()
  }
}

// Gran has switched to stand right behind Dad, and a minute later both are still waiting.
fn game_with_gran_behind_dad() -> Game {
  var game = scene([(monk, line_1, "M!"), (dad, line_1, "EF"), (gran, line_3, "aB")])
  game.play(:switch(:elder, line_1)) catch _ { panic("she's free to switch") }
  wait_for_turn(edit game, :yours)
  game
}

test "a mover who trades with the relative ahead pays as reported, but for a payment that's saved" {
  var game = game_with_gran_behind_dad()
  (trade, dads_payment) = each(
    (Action.hand(:elder, :parent, [:apple]), 0),
    (Action.hand(:parent, :elder, [:eggs]), 0),
    (Action.hand(:parent, :elder, [:eggs, :flour]), 10),
  )

  game.play(trade)
  paid_at = time_of_payment(game, gran) else panic("she has time to pay")
  wait_for_closing(edit game)
  expect game.reviews()[0].paid_after_moving == paid_at + dads_payment
}

test "a mover who has paid, and then takes part of a basket, keeps the row that they had" {
  var game = scene([(monk, line_1, "M!"), (gran, line_1, "EF"), (dad, line_1, "B")])
  game.play(:switch(:parent, line_3))
  wait_for_turn(edit game, :yours)
  expect game.events.has(:paid(dad))

  var split = copy game
  split.play(:hand(:elder, :parent, [:flour]))
  wait_for_closing(edit game)
  wait_for_closing(edit split)
  expect split.reviews() == game.reviews() and game.reviews().size == 1
}

// The closing report, after these keys and then waiting until closing.
fn report_after(seed: u32, keys: Str) -> Report {
  screen_after(Game.new(seed), "{keys}{"w".repeat(18)}\r").report()
}

test "items that a mover took from a relative ahead count in that line only if she stays" {
  report = report_after(21, "sptmo2se2md3hgdtmo\rmg1")
  expect report.changes[0].starts_with("3 Dad 2 → 3")
    and report.changes[0].ends_with("2:43* 2:22 ✗ lost 0:21")
  expect report.standings.any(row => row.starts_with("You ") and row.ends_with(" 0 of 2"))
  expect report_after(21, "sptmo2se2md3hgdtmo\rw").changes[0].ends_with("2:43* 6:06 ✓ saved 3:23")
}

test "items that a mover took in a split leave with the giver, though the row has no asterisk" {
  row = report_after(1239, "sptmo2se2md4whgd\t\rmg1").changes[0]
  expect row.starts_with("3 Dad 2 → 4") and row.ends_with("1:28 10:24 ✓ saved 8:56")
}

test "a switch has the same verdict whether or not the mover then takes a whole basket" {
  expect report_after(22, "sptmo$1se1md2w").changes[0].ends_with("3:48 4:11 ✓ saved 0:23")
  expect report_after(22, "sptmo$1se1md2hgd\t\r").changes[0].ends_with("3:48* 4:11 ✓ saved 0:23")
}
