import ./actions { Action, Trip }
import ./evenings {
  first_seeds, for_each_moment, for_each_step, wait_for_closing, wait_for_turn, whole_evening,
}
import ./game { Event }
import ./helpers { gran, line_1, line_2, line_3, line_4, makers_of, monk, shoppers_in, words_of }
import ./people { Person }
import ./player { Player, Report, game_after, player_at_report, screen_after, screen_of }
import ./race { Race }
import ./recipes { Recipe }
import ./scenes { gran_ahead_of_obi, scene }

test "the outcome names the winner, or everyone who tied" {
  expect outcome([:yours]).starts_with("You win!")
  expect outcome([:okafors]).starts_with("The Okafors win.")
  expect outcome([:yours, :parks]) == "It's a tie: You and Parks share the win."
}

fn words_for(expected_saving: Int, paid_if_stayed: Int?, paid_after_moving: Int?) -> Text {
  review = Review {
    person: :relative(:yours, :child),
    time: 120,
    from: line_4,
    to: line_1,
    expected_saving,
    paid_if_stayed,
    paid_after_moving,
  }

  words_of(change(review))
}

test "a row gives the estimate, both real times and the verdict" {
  expect words_for(-5, 200, 135) == "3 Kit 4 → 1 0:05 slower 0:15 1:20 ✓ saved 1:05"
  expect words_for(5, 135, 200) == "3 Kit 4 → 1 0:05 faster 1:20 0:15 ✗ lost 1:05"
  expect words_for(5, none, 135).ends_with("0:15 closed ✓ beat closing")
  expect words_for(5, 135, none).ends_with("closed 0:15 ✗ missed closing")
  expect words_for(5, 135, 135).ends_with("= no difference")
  expect words_for(5, none, none).ends_with("= too late anyway")
}

// The report, on a screen that's tall enough for every line change.
fn report_of(game: Game) -> Report {
  var session = ui.Session.new((80, 80))
  frame = session.render((edit provider) => with ui.View = edit provider { show(game) })
  Report.new(frame.runs().map(row => words_of(row)))
}

fn recipes_in_news(game: Game, family: Family) -> List<Recipe> {
  game.events.filter_map(event => match event {
    :cooked(cook, recipe) if cook == family => recipe
    else => none
  })
}

fn points_of(game: Game, family: Family) -> Int {
  recipes_in_news(game, family).sum(recipe => Int(recipe.points))
    + 2 * game.kitchen(family).coupons_redeemed
}

// Works out a family's row from the news, the lines and the times in the reviews.
fn expected_row(game: Game, family: Family) -> Text {
  recipes = recipes_in_news(game, family)
  coupons = game.kitchen(family).coupons_redeemed
  unused = game.kitchen(family).bought.size - recipes.sum(recipe => recipe.needs.size)
  shoppers = shoppers_in(game.store)
  left = shoppers.filter(each => each.person.family() == family).sum(each => each.basket.items.size)
  changes = game.events.count(event => event is :acted(actor, :switch(_, _)) and actor == family)

  after_closing = 18 * 60 + 1
  paid_off = game.reviews().count(review => {
    review.person.family() == family
      and (review.paid_after_moving else after_closing) < (review.paid_if_stayed else after_closing)
  })

  specials = game.kitchen(family).cooked.count(recipe => recipe.points == 12)
  counts = "{recipes.size} {specials} {coupons} {unused} {left} {paid_off} of {changes}"
  "{family.label} {points_of(game, family)} {counts}"
}

test "the standings tell each family's evening, with the highest score first" (seed: u32) {
  game = whole_evening(seed)
  ranking = Family.all.sorted_by(family => -points_of(game, family))
  winners = ranking.filter(family => points_of(game, family) == points_of(game, ranking[0]))
  report = report_of(game)
  expect report.outcome == outcome(winners)
  expect report.standings_heading == "Score Recipes ★ Coupons Unused Left in line Changes that paid"
  expect report.standings == ranking.map(family => expected_row(game, family))
}

test "every line change has a row, and yours come first" (seed: u32) {
  game = whole_evening(seed)
  yours = game.reviews().filter(review => review.person.family() == :yours)
  theirs = game.reviews().filter(review => review.person.family() != :yours)
  expect report_of(game).changes == (yours + theirs).map(review => words_of(change(review)))
}

fn involves(event: Event, person: Person) -> Bool {
  match event {
    :acted(family, :switch(who, _)) => person == :relative(family, who)
    :acted(family, :hand(giver, taker, _)) =>
      person == :relative(family, giver) or person == :relative(family, taker)
    else => event == :paid(person)
  }
}

test "a row says when the mover really paid, or has a * if they moved or traded first" (seed: u32) {
  var times = List<Int>()  // The time of each event.
  for_each_moment(seed, now => times.grow_to(now.events.size, now.time))

  game = whole_evening(seed)
  switches =
    List.filled_by(times.size, at => at).filter(at => game.events[at] is :acted(_, :switch(_, _)))
  for index, review in game.reviews() {
    start = switches[index] + 1
    next = game.events[start..].find_where(event => involves(event, review.person))
    shown = words_of(change(review)).words().list()[7]
    match next {
      none => expect shown == "closed"
      some(at) if game.events[start + at] is :paid(_) =>
        expect shown == minutes(times[start + at] - times[start - 1])
      some(_) => expect shown.ends_with("*")
    }
  }
}

// You take these turns first, and otherwise everybody waits.
fn evening_of(seed: u32, actions: [Action]) -> Game {
  var game = Game.new(seed)
  for action in actions {
    wait_for_turn(edit game, :yours)
    game.play(action)
  }

  wait_for_closing(edit game)
  game
}

// In evening 4, Gran is still waiting next to Dad on the turn after these.
const gran_switches: List<Action> = [
  :send(:elder, Trip { goods: [:apple], lane: line_2 }),
  :send(:parent, Trip { goods: [:bread], lane: line_3 }),
  :switch(:elder, line_3),
]

test "the footnote explains the asterisk, when the only change has one" {
  game = evening_of(4, gran_switches + [:hand(:elder, :parent, [:apple])])
  expect game.reviews().size == 1 and report_of(game).changes[0].contains("*")
  expect footnote(game).starts_with("* Moved again or traded before paying.")
}

test "the footnote explains the times, when the only change has no asterisk" {
  game = evening_of(4, gran_switches)
  expect game.reviews().size == 1 and not report_of(game).changes[0].contains("*")
  expect footnote(game).starts_with("Both times")
}

test "the footnote explains the asterisk just when some row has one" (seed: u32) {
  game = whole_evening(seed)
  expect footnote(game).starts_with("*") == report_of(game).changes.any(row => row.contains("*"))
}

test "an evening in which everybody waits is a tie, with no changes to judge" {
  report = report_of(evening_of(1, []))
  expect report.outcome == "It's a tie: You and Okafors and Parks share the win."
  expect report.standings[0] == "You 0 0 0 0 0 0 0 of 0"
  expect report.changes_heading == "Nobody changed lines all evening."
}

// Watches a wild evening, and checks the report against what the race showed. Returns, for each
// switch that took the lead, whether its family won that race.
fn expect_true_race_marks(seed: u32) -> List<Bool> {
  var marks = List<Bool>(), overtakings = List<(Size, Family)>(), outcomes = List<Bool>()
  for_each_step(seed, (before, after) => {
    for event in after.events[before.events.size..] {
      if event is :acted(family, :switch(_, _)) {
        was_leading = Race(before.outlook(:yours)).leader == family
        if not was_leading and Race(after.outlook(:yours)).leader == family {
          overtakings.push((marks.size, family))
        }

        marks.push(false)
      } else if event is :cooked(winner, recipe) and recipe.is_special {
        for (at, family) in overtakings {
          marks[at] = family == winner
          outcomes.push(marks[at])
        }

        overtakings.clear()
      }
    }
  })

  game = whole_evening(seed)
  expect game.reviews().map(review => words_of(change(review)).ends_with("★")) == marks
  expect (report_of(game).legend is not none) == marks.has(true)
  outcomes
}

test "a row has a ★ just if the change took the lead in a race that the family won" (seed: u32) {
  _ = expect_true_race_marks(seed)
}

test "over sixty evenings, some changes that take the lead win, and some don't" {
  outcomes = first_seeds(60).flat_map(seed => expect_true_race_marks(seed))
  expect outcomes.has(true) and outcomes.has(false)
}

test "the longest row keeps its ★, even beside a scroll bar" {
  review = Review {
    person: :relative(:parks, :elder),
    time: 1020,
    from: line_4,
    to: line_1,
    expected_saving: -600,
    paid_if_stayed: none,
    paid_after_moving: none,
    is_supposed: true,
    won_race: true,
  }

  var session = ui.Session.new((ink.columns - 2, 2))
  frame = session.render((edit provider) => with ui.View = edit provider {
    ui.scroll("changes", () => {
      for _ in 0..5 { line(change(review)) }
    })
  })

  expect frame.text().contains("= too late anyway ★")
}

// Obi switches to the second line, and then everyone waits. Returns the closing report.
fn report_after_obi_switches(obis_basket: Str, maker: Family) -> Report {
  var game = scene(gran_ahead_of_obi(obis_basket), turn: :okafors)
  game.play(:switch(:elder, line_2))
  wait_for_closing(edit game)
  expect makers_of(game, :lasagna) == [maker]
  screen_after(game, "\r").report()
}

test "a switch that took the lead and won the race has a ★, which the report explains" {
  report = report_after_obi_switches("PtMo", maker: :okafors)
  expect report.standings[0] == "Okafors 12 1 1 0 0 0 1 of 1"
  expect report.changes[0] == "9 Obi 1 → 2 0:46 faster 1:12 1:58 ✓ saved 0:46 ★"
  expect report.legend
    == "★ Took the lead in a race for the ★ card, and the family went on to win it."
}

test "a switch that took the lead has no ★ if a price check lets another family win" {
  report = report_after_obi_switches("P!tMo", maker: :yours)
  expect report.standings[0] == "You 12 1 1 0 0 0 0 of 0"
  expect report.changes[0].starts_with("9 Obi 1 → 2")
  expect report.legend is none and not report.changes.any(row => row.contains("★"))
}

test "a split gives the giver's switch an asterisk, and has no row of its own" {
  var game = game_after(scene([(gran, line_1, "PtMo"), (monk, line_3, "aacc")]), "mg3")
  wait_for_turn(edit game, :yours)
  game = game_after(game, "hgdo\r")
  expect screen_of(game).line(line_3) == ["monk aacc", "▸Gran PtM", "▸Dad o"]

  wait_for_closing(edit game)
  rows = screen_after(game, "\r").report().changes
  expect rows[0].starts_with("9 Gran 1 → 3") and rows[0].contains("*") and rows.size == 1
}

test "the closing report names the winner, and lists your line changes first" {
  var player = player_at_report()
  screen = player.look()
  expect screen.contains("The Okafors win.")
  expect screen.report().standings[0] == "Okafors 108 14 4 3 0 0 2 of 3"
  expect screen.report().changes[0].starts_with("2 Gran")
  expect screen.rows.has("    2  Gran   2 → 1   0:28 faster         8:47       3:27  ✗ lost 5:20")
  expect screen.contains("✓ saved 4:16")
}

test "the report doesn't pass off a payment that never happened as a fact" {
  // Gran leaves the first line again a minute later, so she never pays there.
  var player = Player.new()
  screen = player.press("sa2mg1mg3{"w".repeat(15)}\r")
  rows = screen.report().changes.map(row => row.words().list())
  expect rows[0][..5] == ["2", "Gran", "2", "→", "1"] and rows[0][7].ends_with("*")
  expect rows[1][..5] == ["3", "Gran", "1", "→", "3"] and not rows[1][7].ends_with("*")
  expect screen.contains("* Moved again or traded")
}

test "a long report scrolls" {
  var player = Player.new()
  _ = player.press("sa2sb3")
  while not player.app.game.is_closed() {
    // These try each move in turn, and send off anyone who has paid.
    for keys in ["mg1", "mg2", "md1", "md2", "mk1", "mk2", "s\t2", "w"] {
      turns = player.app.game.turns_taken
      _ = player.press("{keys}\x1b ")
      if player.app.game.turns_taken > turns { break }
    }
  }

  top = player.press("\r")
  expect player.app.game.reviews().size > 12
  expect player.press("\x1b[B") != top and player.press("\x1b[A") == top
}
