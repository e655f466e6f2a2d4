// The three ways that tests play an evening: everyone waits, the computer plays every family, or
// the play is wild, with far more switching and handing over than a sensible family would do.
//
// A step is one family's turn, or one second at the registers.
import random
import ./actions { Action, Trip }
import ./game { Game }
import ./goods { Good }
import ./people { Family, Person, Relative }
import ./rivals

pub fn wait_step(edit game: Game) {
  if game.turn() is none { return game.tick() }
  game.play(:wait) catch _ { panic("waiting is allowed") }
}

// This stops at closing, if that comes first.
pub fn wait_until(edit game: Game, is_done: fn(Game) -> Bool) {
  while not game.is_closed() and not is_done(game) { wait_step(edit game) }
}

pub fn wait_seconds(edit game: Game, seconds: Size) {
  require seconds <= game.seconds_left()

  until = game.time + seconds
  wait_until(edit game, now => now.time == until)
}

pub fn wait_for_turn(edit game: Game, family: Family) {
  wait_until(edit game, now => now.turn() == family)
}

pub fn wait_for_closing(edit game: Game) { wait_until(edit game, _ => false) }

// Returns the time at which this shopper pays if everyone waits, or none if the store closes first.
pub fn time_of_payment(take game: Game, person: Person) -> Int? {
  wait_until(edit game, now => now.store.find(person) is none)
  if game.store.find(person) is none { game.time } else { none }
}

pub fn computer_step(edit game: Game) {
  family = game.turn() else return game.tick()
  game.play(rivals.choose(game.outlook(family)))
}

// Draws any action at all, most of which the store will refuse.
fn wild_action(edit rng: random.Rng) -> Action {
  who = Relative.all[rng.below(3)]
  lane = rng.below(4)
  goods = List.filled_by(rng.below(6), _ => Good.all[rng.below(10)])
  match rng.below(40) {
    0..=2 => :send(who, Trip { goods, has_coupon: rng.chance(0.3), lane })
    3 => :switch(who, lane)
    else => :hand(who, Relative.all[rng.below(3)], goods)
  }
}

// So few wild actions are allowed that about one in three of those played is a sensible one.
pub fn draw_action(game: Game, family: Family, edit rng: random.Rng) -> Action {
  if rng.chance(0.98) { wild_action(edit rng) } else { rivals.choose(game.outlook(family)) }
}

// Draws a trip, a switch or a trade, mostly within two lines, so that relatives often stand ahead
// of each other. The store may refuse it.
pub fn draw_crowded_action(game: Game, family: Family, edit rng: random.Rng) -> Action {
  who = Relative.all[rng.below(3)]
  lane = rng.below(if rng.chance(0.9) { 2 } else { 4 })
  spot = game.store.find(:relative(family, who)) else {
    goods = rng.sample(Good.all, rng.between(1, 4))
    return :send(who, Trip { goods, has_coupon: rng.chance(0.3), lane })
  }

  if rng.chance(0.5) { return :switch(who, lane) }
  held = game.store.shopper_at(spot).basket.goods()
  :hand(who, Relative.all[rng.below(3)], rng.sample(held, rng.between(1, held.size)))
}

fn wild_step(edit game: Game, edit rng: random.Rng) {
  family = game.turn() else return game.tick()
  loop {
    return game.play(draw_action(game, family, edit rng)) catch _ { continue }
  }
}

// Plays a wild evening until `is_done` or closing. It's asked at the start and after each step.
fn wild_evening<E>(seed: u32, is_done: fn(Game) -> Bool fails E) -> Game {
  var game = Game.new(seed), rng = random.new(seed)
  while not is_done(game) and not game.is_closed() { wild_step(edit game, edit rng) }
  game
}

// A wild evening, stopped at the given turn.
pub fn evening_until(seed: u32, turn: Size) -> Game {
  wild_evening(seed, game => game.turns_taken >= turn and game.turn() is not none)
}

pub fn whole_evening(seed: u32) -> Game { wild_evening(seed, _ => false) }

// Shows `inspect` a wild evening at the start and after each step.
pub fn for_each_moment<E>(seed: u32, inspect: fn(Game) fails E) {
  _ = wild_evening(seed, game => {
    inspect(game)
    false
  })
}

// Shows `inspect` a wild evening before each turn, with the family whose turn it is.
pub fn for_each_turn<E>(seed: u32, inspect: fn(Game, Family) fails E) {
  for_each_moment(seed, game => if game.turn() is some(family) { inspect(game, family) })
}

// Shows `inspect` a wild evening before and after each step.
pub fn for_each_step<E>(seed: u32, inspect: fn(Game, Game) fails E) {
  var previous: Game? = none
  for_each_moment(seed, game => {
    if previous is some(before) { inspect(before, game) }
    previous = game
  })
}

// A test of fixed evenings shows that a test of random ones gets to check something.
pub fn first_seeds(count: Size) -> List<u32> { List.filled_by(count, seed => u32(seed)) }
