import ./helpers { words_of }

test "the outcome names the winner, or everyone who tied" {
  expect outcome([:yours]).starts_with("You win!")
  expect outcome([:okafors]).starts_with("The Okafors win.")
  expect outcome([:yours, :parks]) == "It's a tie: You and Parks share the win."
}

fn words_for(expected_saving: Int, paid_if_stayed: Int?, paid_after_moving: Int?) -> Text {
  review = Review {
    person: :relative(:yours, :child),
    time: 120,
    from: 3,
    to: 0,
    expected_saving,
    paid_if_stayed,
    paid_after_moving,
  }

  words_of(change(review))
}

test "a row gives the estimate, both real times and the verdict" {
  expect words_for(-5, 200, 135) == "3 Kit 4 → 1 0:05 slower 0:15 1:20 ✓ saved 1:05"
  expect words_for(5, 135, 200) == "3 Kit 4 → 1 0:05 faster 1:20 0:15 ✗ lost 1:05"
  expect words_for(5, none, 135).ends_with("0:15 closed ✓ beat closing")
  expect words_for(5, 135, none).ends_with("closed 0:15 ✗ missed closing")
  expect words_for(5, 135, 135).ends_with("= no difference")
  expect words_for(5, none, none).ends_with("= too late anyway")
}
