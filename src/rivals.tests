import ./actions { Action, Trip }
import ./evenings { computer_step, evening_until, first_seeds, for_each_turn, wait_step }
import ./game { Game }
import ./goods { Good }
import ./helpers {
  clown, empty_store, goods_of, gran, line_1, line_2, line_3, line_4, monk, nurse, obi, oma,
  outlook_on, paul, pearl, seconds_until_paid,
}
import ./player { rivals_move, screen_of }
import ./race { Race, prospect_of }
import ./recipes { Recipe }
import ./scenes { Arrival, gran_ahead_of_obi, scene, unrelated_hands }
import ./store { Spot, Store }

// Three of the family's relatives stand in the first line, behind a monk.
fn crowded_store(family: Family) -> Store {
  var store = empty_store()
  store.send(monk, [:milk, :eggs, :flour, :bread], false, line_1)
  for who in Relative.all { store.send(:relative(family, who), [:pasta], false, line_1) }
  store
}

fn choice(family: Family, store: Store, seconds_left: Size = 900) -> Action {
  choose(outlook_on(store, seconds_left, family))
}

test "a free relative is sent for the special, to the quickest lane that will take it" {
  expect choice(:okafors, Store.new([:walt, :zed, :marge, :kevin]))
    == :send(:elder, Trip { goods: [:eggs, :flour, :milk, :onion], lane: line_2 })
}

test "nobody is sent who couldn't pay before closing" {
  expect choice(:parks, empty_store(), seconds_left: 12) == :wait
}

test "with nobody free, the relative who gains most switches to the quickest line" {
  expect choice(:okafors, crowded_store(:okafors)) == :switch(:child, line_2)
}

test "a small saving gives way to a new trip, unless it beats closing time" {
  var store = empty_store()
  store.send(monk, [:milk], false, line_1)
  store.send(:relative(:parks, :parent), [:pasta], false, line_1)
  wait = store.wait_at(Spot { lane: line_1, place: 1 })
  expect choice(:parks, store, seconds_left: wait) is :send(:elder, _)
  expect choice(:parks, store, seconds_left: wait - 1) == :switch(:parent, line_2)
}

test "a basket is handed to a neighbor who will get it through sooner" {
  var store = Store.new([:walt, :kevin, :dolly, :marge])
  store.send(:relative(:parks, :elder), [:milk], false, line_2)
  store.send(:stranger(:clown), [:apple, :onion, :lemon], true, line_2)
  store.send(monk, [:apple, :onion, :lemon, :carrot], true, line_3)
  store.send(:stranger(:judge), [:apple, :onion, :lemon], true, line_4)
  store.send(:stranger(:coach), Good.all[..8], true, line_1)
  store.send(:relative(:parks, :child), [:pasta, :eggs], false, line_1)
  expect choice(:parks, store) == :hand(:child, :elder, [:pasta, :eggs])
}

test "a rearrangement's waits are what the registers would take" (seed: u32, turn: u8) {
  game = evening_until(seed, turn % 54)
  family = game.turn() else panic("it stopped at a turn")
  for rearrangement in rearrangements(game.outlook(family)) {
    (who, carrier) = match rearrangement.action {
      :switch(mover, _) => (mover, mover)
      :hand(giver, taker, _) => (giver, taker)
      else => panic("a rearrangement is a switch or a handover")
    }

    var after = copy game
    after.play(rearrangement.action)
    expect rearrangement.wait_before == seconds_until_paid(game.store, :relative(family, who))
    expect rearrangement.wait_after == seconds_until_paid(after.store, :relative(family, carrier))
  }
}

test "a basket that's handed back along the line is counted once" {
  var store = empty_store()
  store.send(:relative(:parks, :elder), [:milk], false, line_1)
  store.send(:relative(:parks, :child), [:eggs], false, line_1)
  found = rearrangements(outlook_on(store, 900, :parks))
  expect found.first_where(each => each.action is :hand(:elder, :child, _))?.wait_after
    == 8 + 8 + 10
}

// The race and closing time, in scenes that are set up by hand.

test "a computer family picks its items as Tab does" {
  game = scene([(gran, line_1, "PtMo")], turn: :okafors, hands: unrelated_hands)
  expect choose(game.outlook(:okafors)) is :send(_, trip) and trip.goods == goods_of("acll")
}

fn okafors_choice(game: Game) -> Action { choose(game.outlook(:okafors)) }

test "a computer family switches to take the lead, though a relative is free" {
  var game = scene(gran_ahead_of_obi(), turn: :okafors)
  expect rivals_move(game) == :acted(:okafors, :switch(:elder, line_2))
  game.play(okafors_choice(game))
  expect screen_of(game).race().starts_with("★ Okafors ~1:12  You ~1:16")
}

test "a computer family takes the lead by the soonest trip, with just what it needs" {
  game = scene([(monk, line_1, "aaa"), (gran, line_1, "PtMo")], turn: :okafors, pantries: [
    (:okafors, "to"),
  ])
  expect okafors_choice(game) == :send(:elder, Trip { goods: [:pasta, :milk], lane: line_3 })
}

test "a computer family takes the lead by handing over a basket, if that gives the soonest time" {
  shoppers: List<Arrival> = [
    (monk, line_1, "a"),
    (gran, line_1, "PtMo"),
    (obi, line_2, "Pto"),
    (nurse, line_3, "aac"),
    (oma, line_3, "M"),
  ]

  // With the fourth line empty, a switch gives 0:38, which beats the handover's 0:44.
  expect okafors_choice(scene(shoppers, turn: :okafors)) == :switch(:parent, line_4)
  game = scene(shoppers + [(clown, line_4, "aaa")], turn: :okafors)
  expect okafors_choice(game) == :hand(:parent, :elder, [:milk])
}

test "rescuing a basket from closing comes before taking the lead" {
  shoppers = [
    (monk, line_1, "a"),
    (gran, line_1, "PtMo"),
    (pearl, line_4, "aaa"),
    (obi, line_4, "B"),
  ]
  expect okafors_choice(scene(shoppers, turn: :okafors, minutes_left: 2)) is :send(:parent, trip)
    and trip == Trip { goods: Recipe.lasagna.needs, lane: line_2 }
  expect okafors_choice(scene(shoppers, turn: :okafors, minutes_left: 1)) == :switch(:elder, line_2)
}

test "of two rescues, a computer family chooses the one that takes the lead" {
  // Obi would pay in 1:00 in the second line, and in 0:52 in the third. Gran takes 0:56.
  game = scene(
    [(monk, line_1, "a"), (gran, line_1, "PtMo"), (obi, line_1, "PtMo"), (pearl, line_2, "B")],
    turn: :okafors,
    minutes_left: 1,
  )
  expect okafors_choice(game) == :switch(:elder, line_3)
}

test "a computer family chooses the rescue that leads while nobody leads, too" {
  var game = scene(
    [(monk, line_3, "B"), (paul, line_3, "PtMo"), (pearl, line_3, "E")],
    turn: :parks,
    minutes_left: 1,
  )
  expect screen_of(game).leader() == ""
  expect rivals_move(game) == :acted(:parks, :switch(:parent, line_1))
  game.play(choose(game.outlook(:parks)))
  expect screen_of(game).race().starts_with("★ Parks ~0:42")
}

// Savings and coupons.

test "a switch comes before a trip only if it saves more than a minute" {
  saves_60 = scene([(monk, line_4, "acl"), (obi, line_4, "B")], turn: :okafors)
  expect okafors_choice(saves_60) is :send(:parent, _)
  saves_61 = scene([(monk, line_4, "ac$"), (obi, line_4, "B")], turn: :okafors)
  expect okafors_choice(saves_61) == :switch(:elder, line_3)
}

test "no saving is worth a switch if the basket still won't make it" {
  // Obi would pay after 3:14, or at best after 1:19 in line 2.
  game = scene([(monk, line_1, "BEFMa$"), (obi, line_1, "PtMo$")], turn: :okafors, minutes_left: 1)
  expect rearrangements(game.outlook(:okafors)).any(each => each.saving() > 60)
  expect okafors_choice(game) is :send(:parent, _)
}

// Line 1 would save the family's elder 20 seconds, less those that Walt has spent on the monk.
fn choice_with_nobody_free(family: Family, seconds_spent: Size) -> Action {
  shoppers: List<Arrival> = [
    (:relative(family, :parent), line_1, "a"),
    (:relative(family, :child), line_2, "B"),
    (monk, line_4, "a"),
    (:relative(family, :elder), line_4, "a"),
  ]
  game = scene(shoppers, turn: family, seconds_begun: [(line_4, seconds_spent)])
  choose(game.outlook(family))
}

test "the Okafors switch to save 20 seconds, and the Parks to save even less" {
  expect choice_with_nobody_free(:okafors, 0) == :switch(:elder, line_1)
  expect choice_with_nobody_free(:okafors, 1) == :wait
  expect choice_with_nobody_free(:parks, each(0, 1)) == :switch(:elder, line_1)
}

test "a coupon goes to a slow cashier only in the last six minutes" {
  goods = goods_of("PtMo")
  expect okafors_choice(scene([], turn: :okafors, minutes_left: 7))
    == :send(:elder, Trip { goods, lane: line_1 })
  expect okafors_choice(scene([], turn: :okafors, minutes_left: 6))
    == :send(:elder, Trip { goods, has_coupon: true, lane: line_2 })
}

// Leads and rescues, over wild evenings.

// The time with which the family leads, if it does.
fn lead_in(outlook: Outlook) -> Int? {
  race = Race(outlook)
  :due(wait, _) = race.entrants[0].prospect else return none
  if race.leader == outlook.family { wait } else { none }
}

// The time with which the family leads once this has really been played.
fn lead_by_playing(take game: Game, family: Family, action: Action) -> Int? {
  game.play(action) catch _ { return none }
  lead_in(game.outlook(family))
}

// Every trip for the special, switch and handover of a whole basket, whether it's allowed or not.
fn racing_moves(game: Game, family: Family) -> List<Action> {
  var moves = List<Action>()
  for who in Relative.all {
    for lane in 0..4 {
      moves.push(:switch(who, lane))
      if prospect_of(game.outlook(family)) is :needs(goods) {
        moves.push(:send(who, Trip { goods, lane }))
      }
    }

    spot = game.store.find(:relative(family, who)) else continue
    for taker in Relative.all {
      moves.push(:hand(who, taker, game.store.shopper_at(spot).basket.goods()))
    }
  }

  moves
}

fn is_rescue(outlook: Outlook, action: Action) -> Bool {
  (who, carrier) = match action {
    :switch(mover, _) => (mover, mover)
    :hand(giver, taker, _) => (giver, taker)
    else => return false
  }

  family = outlook.family
  after = action.outcome(outlook.store, family) else return false
  seconds_until_paid(after, :relative(family, carrier))
    <= outlook.seconds_left
    < seconds_until_paid(outlook.store, :relative(family, who))
}

// Checks the choice at each turn on which another family leads, and returns those that overtook it.
fn expect_leads_are_taken(seed: u32) -> List<Action> {
  var taken = List<Action>()
  for_each_turn(seed, (game, family) => {
    outlook = game.outlook(family)
    leader = Race(outlook).leader else return
    if leader == family { return }
    chosen = choose(outlook)
    var moves = racing_moves(game, family)
    if moves.any(move => is_rescue(outlook, move)) {
      moves.retain(move => is_rescue(outlook, move))
      expect moves.has(chosen)
    }

    if moves.filter_map(move => lead_by_playing(game, family, move)).min() is some(soonest) {
      expect moves.has(chosen) and lead_by_playing(game, family, chosen) == soonest
      taken.push(chosen)
    }
  })

  taken
}

test "the lead is taken whenever a move can do it, as soon as any could" (seed: u32) {
  _ = expect_leads_are_taken(seed)
}

test "over sixty evenings, the lead is taken by each kind of move" {
  taken = first_seeds(60).flat_map(seed => expect_leads_are_taken(seed))
  expect taken.any(move => move is :send(_, _)) and taken.any(move => move is :switch(_, _))
  expect taken.any(move => move is :hand(_, _, _))
}

// Checks the choice among rescues at each turn, as if closing were a few minutes away. Returns who
// led beforehand, wherever the first rescue wasn't the one to choose.
fn expect_best_rescues(seed: u32) -> List<Text> {
  var leaders = List<Text>()
  for_each_turn(seed, (game, family) => {
    moves = racing_moves(game, family)
    for minutes in 1..=4 {
      outlook = Outlook { ..game.outlook(family), seconds_left: 60 * minutes }
      if not expect_best_rescue(outlook, moves) { continue }
      leaders.push(match Race(outlook).leader {
        none => "nobody"
        some(leader) => if leader == family { "itself" } else { "another" }
      })
    }
  })

  leaders
}

// Returns whether the choice is other than the first rescue.
fn expect_best_rescue(outlook: Outlook, moves: [Action]) -> Bool {
  rescues = moves.filter(move => is_rescue(outlook, move))
  first = rescues.first() else return false
  leads = rescues.map(move => {
    store = move.outcome(outlook.store, outlook.family) else panic("a rescue is allowed")
    lead_in(Outlook { ..outlook, store })
  })

  soonest = leads.filter_map(lead => lead).min()
  chosen = choose(outlook)
  expect rescues.find(chosen) is some(at) and leads[at] == soonest
  if soonest is none { expect chosen == first }
  chosen != first
}

test "of several rescues, the one that leads soonest is chosen, or else the first" (seed: u32) {
  _ = expect_best_rescues(seed)
}

test "over sixty evenings, that choice matters whoever leads beforehand, and if nobody does" {
  leaders = first_seeds(60).flat_map(seed => expect_best_rescues(seed))
  expect leaders.has("nobody") and leaders.has("itself") and leaders.has("another")
}

// Whole evenings.

// Your score if the computer plays for you. If you stand still, you wait whenever it would do
// anything but send a relative off.
fn your_score(seed: u32, stands_still: Bool = false) -> Int {
  var game = Game.new(seed)
  while not game.is_closed() {
    if stands_still and game.turn() == :yours and choose(game.outlook(:yours)) is not :send(_, _) {
      wait_step(edit game)
    } else {
      computer_step(edit game)
    }
  }

  game.kitchen(:yours).score()
}

test "the store never refuses a computer family" (seed: u32) { expect your_score(seed) succeeds }

test "a computer family never splits a basket" (seed: u32) {
  for_each_turn(seed, (game, family) => {
    if choose(game.outlook(family)) is :hand(_, taker, _) {
      expect game.store.find(:relative(family, taker)) is not none
    }
  })
}

// This guards the balance: if a change makes switching pointless, the game has lost its subject.
test "over many evenings, switching and handing over beat standing still" {
  restless = first_seeds(400).sum(seed => your_score(seed))
  still = first_seeds(400).sum(seed => your_score(seed, stands_still: true))
  expect restless * 100 > still * 105
}
