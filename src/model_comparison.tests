// Plays each evening in both the game and the plain model, and compares the lines and the reviews.
import random
import ./evenings { draw_action, draw_crowded_action, first_seeds }
import ./game { Game, is_tag_bad }
import ./model { Model, Twist, cart_of }

test "a whole evening of wild and sensible play agrees with a plain model" (seed: u32) {
  _ = compare_with_model(seed)
}

test "so does an evening in which the families crowd into two lines" (seed: u32) {
  _ = compare_with_model(seed, is_crowded: true)
}

test "the reviews stay true when those ahead leave, give or take, and when the mover moves again" {
  var if_stayed = Set<Twist>(), after_moving = Set<Twist>()
  for seed in first_seeds(500) {
    for change in compare_with_model(seed, is_crowded: seed >= 120).changes {
      if change.stayed.paid_at is not none { if_stayed.add_all(change.stayed.twists) }
      if change.moved.paid_at is not none { after_moving.add_all(change.moved.twists) }
    }
  }

  expect if_stayed == Set.of(Twist.all) and after_moving == Set.of(Twist.all)
}

fn compare_with_model(seed: u32, is_crowded: Bool = false) -> Model {
  var game = Game.new(seed), rng = random.new(seed)
  var model = Model.new(game.store)
  while not game.is_closed() {
    model.admit_newcomers(game.store)
    if game.turn() is some(family) {
      action = if is_crowded and rng.chance(0.95) {
        draw_crowded_action(game, family, edit rng)
      } else {
        draw_action(game, family, edit rng)
      }

      game.play(action) catch _ { continue }
      model.apply(family, action)
      model.admit_newcomers(game.store)
    } else {
      model.tick(item => is_tag_bad(game, item))
      game.tick()
    }

    for index, lane in game.store.lanes {
      // A stranger may have come in at the back as the minute ended.
      line = lane.line.map(shopper => (shopper.person, cart_of(shopper.basket)))
      expected = model.queues[index].line
      expect line.first_items(expected.size) == expected
      expect line.size == expected.size or game.turn() is not none
    }

    for index, kitchen in game.kitchens { expect kitchen.bought == model.bought[index] }
  }

  reviews = game.reviews()
  expect reviews.size == model.changes.size
  for at, change in model.changes {
    review = reviews[at]
    expect (review.person, review.from, review.to) == (change.person, change.from, change.to)
    expect review.time == change.time
    expect review.paid_if_stayed == change.stayed.paid_at
    expect review.paid_after_moving == change.moved.paid_at
  }

  model
}
