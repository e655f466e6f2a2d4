import ./helpers { buy }

fn new_kitchen() -> Kitchen {
  Kitchen.new([:custard, :pancakes, :apple_tart, :slaw, :pizza])
}

test "a recipe waits for its last ingredient" {
  var kitchen = new_kitchen()
  buy(edit kitchen, [:apple, :flour])
  expect kitchen.cook_from_hand() is none and kitchen.score() == 0
  buy(edit kitchen, [:apple, :onion])
  expect kitchen.cook_from_hand() == :apple_tart
  expect kitchen.pantry == [:onion] and kitchen.score() == 5
}

test "when two cards want the same items, only the more valuable gets them" {
  var kitchen = new_kitchen()
  buy(edit kitchen, [:eggs, :milk, :flour])
  expect kitchen.cook_from_hand() == :pancakes
  expect kitchen.cook_from_hand() is none
}

test "the next card takes the place of a completed one, which goes to the bottom" {
  var kitchen = new_kitchen()
  buy(edit kitchen, [:eggs, :milk, :apple, :carrot])
  expect kitchen.cook_from_hand() == :custard
  expect kitchen.deck == [:slaw, :pancakes, :apple_tart, :pizza, :custard]
  expect kitchen.cook_from_hand() == :slaw
}

test "a coupon scores when it's redeemed" {
  var kitchen = new_kitchen()
  buy(edit kitchen, [:onion], has_coupon: true)
  expect kitchen.score() == 2
}

test "every good is wanted about as often as the others" {
  for good in Good.all {
    expect 7 <= Recipe.all.sum(recipe => recipe.needs.count(each => each == good)) <= 9
  }
}
