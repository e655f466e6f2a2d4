// Neither the screen nor a computer family gives away a bad tag, or a card that is still in a deck.
import random
import ./evenings { for_each_moment, for_each_turn }
import ./game { with_other_secrets }
import ./player { rivals_move, screen_after }

// These reach each screen that a turn can show. None goes on after the key that ends the turn.
const keys_of_a_turn = [
  "", "o", "oo", "s\t", "s\t\t$", "s\t1", "mg", "md", "mk", "hgd\t", "hdk\t", "hkg\t",
]

test "the screen is the same whichever tags are bad and cards are to come" (seed: u32) {
  var rng = random.new(seed)
  for_each_moment(seed, game => {
    is_your_turn = game.turn() == :yours
    if is_your_turn or rng.below(100) == 0 {
      keys = if is_your_turn { keys_of_a_turn[rng.below(keys_of_a_turn.size)] } else { "" }
      twin = with_other_secrets(game, u32(rng.below(1 << 32)))
      expect screen_after(game, keys) == screen_after(twin, keys)
    }
  })
}

test "a computer family acts the same whichever tags are bad and cards are to come" (seed: u32) {
  var rng = random.new(seed)
  for_each_turn(seed, (game, family) => {
    if family == :yours { return }
    expect rivals_move(game) is some(:acted(_, _))
    expect rivals_move(game) == rivals_move(with_other_secrets(game, u32(rng.below(1 << 32))))
  })
}
