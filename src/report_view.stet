// The closing report: who won, and which line changes actually paid off.
import extra/term_ui as ui
import extra/tui { Run }
import ./game { Game }
import ./hindsight { Review, Verdict }
import ./ink { bad_news, bold, faint, good_news, line, minutes, run }
import ./people { Family }

pub fn show(game: Game) {
  reviews = game.reviews()
  line([run("CLOSING REPORT", bold), run("   evening {game.number()}", faint)])
  ui.label("")
  ui.label(outcome(game.winners()), style: bold)
  ui.label("")
  ui.label(
    "          Score  Recipes   ★  Coupons  Unused  Left in line  Changes that paid",
    style: faint,
  )
  for family in Family.all.sorted_by(each => -game.kitchen(each).score()) {
    line(standing(game, family, reviews))
  }

  ui.label("")
  if reviews.is_empty() {
    ui.label("Nobody changed lines all evening.")
    return ui.spacer()
  }

  // Your own changes come first, and the rest scroll if there are too many.
  ui.label("Turn  Who    Lines   Looked like   Paid after  If stayed  Verdict", style: faint)
  ui.scroll("changes", () => {
    for review in reviews.sorted_by(each => each.person.family() != :yours) { line(change(review)) }
  })

  if reviews.any(review => review.won_race) {
    line([
      ink.star(),
      run(" Took the lead in a race for the ★ card, and the family went on to win it.", faint),
    ])
  }
}

// How to read the rows of line changes.
pub fn footnote(game: Game) -> Str {
  if game.reviews().any(review => review.is_supposed) {
    "* Moved again or traded before paying. The row supposes that they stood still."
  } else {
    "Both times are for the same basket, with the price checks that really came."
  }
}

fn outcome(winners: [Family]) -> Text {
  match winners {
    [:yours] => "You win! For once, yours was the line that moved faster."
    [family] => "The {family.label} win. The other line moved faster."
    else => "It's a tie: {winners.map(family => family.label).join(" and ")} share the win."
  }
}

fn standing(game: Game, family: Family, reviews: [Review]) -> List<Run> {
  kitchen = game.kitchen(family)
  own = reviews.filter(review => review.person.family() == family)
  [
    run(family.label.pad_end(8), ink.family_style(family)),
    run("{kitchen.score()}".pad_start(7), bold),
    run("{kitchen.cooked.size}".pad_start(9)),
    run("{game.race_winners().count(winner => winner == family)}".pad_start(4)),
    run("{kitchen.coupons_redeemed}".pad_start(9)),
    run("{kitchen.pantry.size}".pad_start(8)),
    run("{game.outlook(family).goods_in_line().size}".pad_start(14)),
    run("{own.count(review => review.verdict().paid_off())} of {own.size}".pad_start(19)),
  ]
}

fn change(review: Review) -> List<Run> {
  saving = review.expected_saving
  looked_like = "{minutes(saving.abs())} {if saving < 0 { "slower" } else { "faster" }}"
  [
    run("{review.time / 60 + 1}".pad_start(4)),
    run("  {review.person.label().pad_end(7)}", ink.person_style(review.person)),
    run("{review.from + 1} → {review.to + 1}  "),
    run(looked_like.pad_start(12)),
    run(time_taken(review, review.paid_after_moving).pad_start(13)),
    run(if review.is_supposed { "*" } else { " " }),
    run(time_taken(review, review.paid_if_stayed).pad_start(10)),
    run("  "),
    verdict(review.verdict()),
    run(" "),
    if review.won_race { ink.star() } else { run("") },
  ]
}

fn time_taken(review: Review, paid_at: Int?) -> Text {
  if paid_at is some(time) { minutes(time - review.time) } else { "closed" }
}

fn verdict(result: Verdict) -> Run {
  match result {
    :saved(seconds) => run("✓ saved {minutes(seconds)}", good_news)
    :beat_closing => run("✓ beat closing", good_news)
    :lost(seconds) => run("✗ lost {minutes(seconds)}", bad_news)
    :missed_closing => run("✗ missed closing", bad_news)
    :no_difference => run("= no difference", faint)
    :too_late => run("= too late anyway", faint)
  }
}
