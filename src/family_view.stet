// The bottom half of the screen: the race, the news, and one family's cards, list and relatives.
import extra/tui { Frame, Run, Style }
import ./actions { Action }
import ./game { Event }
import ./goods { Good }
import ./ink { bad_news, bold, faint, good_news, minutes, run }
import ./marks { Card, Supply, marked_cards }
import ./outlook { Outlook }
import ./people { Family, Person, Relative }
import ./race_view
import ./shopping { shopping_list }
import ./store { Store }

const race_row = 12
const cards_row = race_row + 1
const goods_row = cards_row + 5
const relatives_row = goods_row + 3
const relative_width = 21
const news_column = 51
const news_rows = relatives_row - race_row - 1

// `picked` is the basket that the player is filling, which is shown as if it had been sent. The
// race and the relatives' estimates are those of `planned`, which looks ahead to a handover.
pub fn draw(edit frame: Frame, outlook: Outlook, events: [Event], picked: [Good], planned: Store) {
  preview = outlook.with_store(planned)
  frame.put_row(0, race_row, race_view.row(preview))

  is_yours = outlook.family == :yours
  title = if is_yours {
    run("Recipe cards")
  } else {
    run("{outlook.family.label}' cards", ink.family_style(outlook.family))
  }

  heading(edit frame, 1, cards_row, title, "✓ paid  ~ in line  ★ a race")
  for at, card in marked_cards(outlook, picked) {
    frame.put_row(0, cards_row + 1 + at, card_row(card))
  }

  list = shopping_list(outlook, picked)
  frame.put_row(
    1,
    goods_row,
    tally("Shelves", good => outlook.store.stock(good) - picked.count(each => each == good)),
  )
  frame.put_row(
    1,
    goods_row + 1,
    tally(if is_yours { "Your list" } else { "List" }, good => list.count(each => each == good)),
  )
  frame.put_row(
    1,
    goods_row + 2,
    tally("Pantry", good => outlook.kitchen().pantry.count(each => each == good)),
  )

  for at, who in Relative.all {
    frame.put_row(1 + at * relative_width, relatives_row, whereabouts(preview, who))
  }

  coupons = "coupons left: {outlook.store.coupons_left(outlook.family)}"
  frame.put(1 + Relative.all.size * relative_width, relatives_row, coupons, faint)
  draw_news(edit frame, events)
}

fn heading(edit frame: Frame, column: Int, row: Int, title: Run, note: Str) {
  frame.put_row(column, row, [
    run(title.text, Style { ..title.style, bold: true, underline: true }),
    run("  {note}", faint),
  ])
}

fn card_row(card: Card) -> List<Run> {
  recipe = card.recipe
  var runs: List<Run> = [
    if recipe.is_special { ink.star() } else { run(" ") },
    run(recipe.label.pad_end(11)),
    run("{recipe.points} ".pad_start(4), bold),
  ]
  for (good, supply) in card.ingredients {
    runs.push(run(" {supply_mark(supply)}{good.label}".pad_end(8), supply_style(supply)))
  }

  runs
}

table supply_mark(supply: Supply) -> Str {
  :paid    => "✓"
  :in_time => "~"
  :missing => " "
}

table supply_style(supply: Supply) -> Style {
  :paid    => good_news
  :in_time => Style { color: :cyan }
  :missing => Style {}
}

// Draws an amount of each good in its own column, as in "aaa", or as "a4" if that wouldn't fit.
fn tally(title: Str, amount: fn(Good) -> Size) -> List<Run> {
  var runs: List<Run> = [run(title.pad_end(10))]
  for good in Good.all {
    runs.push(match amount(good) {
      0 => run("·   ", faint)
      count if count <= 3 => run(ink.letter(good).repeat(count).pad_end(4), ink.good_style(good))
      count => run("{ink.letter(good)}{count}".pad_end(4), ink.good_style(good))
    })
  }

  runs
}

fn whereabouts(outlook: Outlook, who: Relative) -> List<Run> {
  person = Person.relative(outlook.family, who)
  name = run("{person.label()} ", ink.person_style(person))
  spot = outlook.store.find(person) else return [name, run("is free", good_news)]
  wait = outlook.store.wait_at(spot)
  if wait > outlook.seconds_left { return [name, run("won't make it", bad_news)] }
  [name, run("pays in ~{minutes(wait)}")]
}

// What happened before your latest turn is faint.
fn draw_news(edit frame: Frame, events: [Event]) {
  heading(edit frame, news_column + 1, race_row, run("News"), "")
  latest_turn = events.find_last_where(event => event is :acted(:yours, _)) else 0
  var news = List<Run>()
  for at, event in events {
    line = headline(event) else continue
    news.push(if at < latest_turn { run(line.text, faint) } else { line })
  }

  for at, line in news.last_items(news_rows) {
    frame.put_row(news_column + 1, race_row + 1 + at, [line])
  }
}

fn headline(event: Event) -> Run? {
  match event {
    :acted(family, action) => run(try describe(family, action), ink.family_style(family))
    :price_check(lane, good) => run("Price check on {lane + 1}: {good.label}!", bad_news)
    :paid(person) if person.family() == :yours => run("{person.label()} paid", good_news)
    :paid(_) => none
    :cooked(family, recipe) => {
      style = if family == :yours { good_news } else { ink.family_style(family) }
      run("{family.label} made {recipe.label} +{recipe.points}", style)
    }
  }
}

fn describe(family: Family, action: Action) -> Text? {
  match action {
    :send(who, trip) => "{name(family, who)} joined line {trip.lane + 1}"
    :switch(who, lane) => "{name(family, who)} switched to line {lane + 1}"
    :hand(giver, taker, goods) => {
      "{name(family, giver)} handed {name(family, taker)} {goods.size.with_noun("item", "items")}"
    }
    :wait => none
  }
}

fn name(family: Family, who: Relative) -> Text { Person.relative(family, who).label() }
