import random
import ./evenings { first_seeds, for_each_moment, wait_step }
import ./game { Game }
import ./goods { Good }
import ./helpers { even_store, gran, line_1, line_2, line_3, obi, outlook_on, paul, pearl }
import ./kitchens { FaceUp }
import ./lanes { Lane }
import ./store { Store }

// Lasagna is the special. Everyone holds Spaghetti, Bruschetta and Juice.
fn race_in(store: Store, pantry: [Good] = [], seconds_left: Size = 600) -> Race {
  kitchen = FaceUp { hand: [:spaghetti, :bruschetta, :juice], pantry }
  Race(outlook_on(store, seconds_left, special: :lasagna, kitchen: kitchen))
}

fn Race.order(self) -> List<Family> { @entrants.map(entrant => entrant.family) }

const lasagna: List<Good> = [:pasta, :tomato, :milk, :onion]

test "with nobody in line, everyone needs it all and nobody leads" {
  race = race_in(even_store())
  expect race.entrants == Family.all.map(family => Entrant { family, prospect: :needs(lasagna) })
  expect race.leader is none
}

test "times come first, and then the fewest items needed" {
  var store = even_store()
  store.send(pearl, [:milk], false, line_1)
  expect race_in(store).order() == [:parks, :yours, :okafors] and race_in(store).leader is none
  store.send(obi, lasagna, false, line_1)
  expect race_in(store).order() == [:okafors, :parks, :yours]
  store.send(gran, lasagna, false, line_3)
  expect race_in(store).order() == [:yours, :okafors, :parks] and race_in(store).leader == :yours
}

test "of two equal times, the lower lane leads" {
  (grans_lane, obis_lane, leader) =
    each((line_1, line_2, Family.yours), (line_3, line_2, Family.okafors))
  var store = even_store()
  store.send(gran, lasagna, false, grans_lane)
  store.send(obi, lasagna, false, obis_lane)
  expect race_in(store).leader == leader
}

test "a basket that's due after closing gives no time, and its items are still needed" {
  var store = even_store()
  store.send(pearl, lasagna, false, line_1)
  expect race_in(store, seconds_left: 42).leader == :parks
  expect race_in(store, seconds_left: 41).leader is none
  expect race_in(store, seconds_left: 41) == race_in(even_store())
}

test "a family's time is that of the basket that completes the special, and not of its last" {
  var store = even_store()
  store.send(paul, [:milk], false, line_1)
  store.send(pearl, [:pasta, :tomato, :onion], false, line_2)
  store.send(:relative(:parks, :child), [:eggs], false, line_2)
  expect race_in(store).entrants[0] == Entrant { family: :parks, prospect: :due(34, line_2) }
}

test "the special can't call on the items of a card that's fully marked" {
  var store = even_store()
  store.send(pearl, [:pasta, :tomato, :onion], false, line_1)
  store.send(paul, [:milk], false, line_1)
  expect race_in(store).entrants[0]
    == Entrant { family: :parks, prospect: :needs([:pasta, :tomato, :onion]) }
}

test "the special has first call on an item that's marked on an unfinished card" {
  expect race_in(even_store(), pantry: [:tomato]).entrants[0].prospect
    == :needs([:pasta, :milk, :onion])
}

// Lets everyone wait until the special is taken, and returns who took it after how many seconds.
// Returns the seconds left, and nobody, if it isn't. Returns none if a price check or a newly drawn
// card stepped in first.
fn result_of_waiting(game: Game) -> (Family?, Int)? {
  var later = copy game
  while not later.is_closed() {
    seen = later.events.size
    wait_step(edit later)
    for event in later.events[seen..] {
      match event {
        :price_check(lane, _) if has_a_relative(later.store.lanes[lane]) => return none
        :cooked(family, recipe) if recipe.is_special => return (family, later.time - game.time)
        :cooked(family, recipe) if not game.kitchen(family).hand().has(recipe) => return none
        else => {}
      }
    }
  }

  (none, game.seconds_left())
}

fn has_a_relative(lane: Lane) -> Bool { lane.line.any(each => each.person.family() is not none) }

// Checks the race at each turn and at some other moments, and returns the leaders that came true.
fn expect_races_come_true(seed: u32) -> List<Family?> {
  var rng = random.new(seed), leaders = List<Family?>()
  for_each_moment(seed, game => {
    if game.turn() is none and rng.below(60) > 0 { return }
    (taker, seconds) = result_of_waiting(game) else return
    race = Race(game.outlook(:yours))
    expect Family.all.all(family => Race(game.outlook(family)) == race)
    expect race.leader == taker
    if taker is not none {
      expect race.entrants[0].prospect is :due(wait, _) and wait == seconds
    }

    leaders.push(taker)
  })

  leaders
}

test "if everyone waits, just the leader takes the special, in the second shown" (seed: u32) {
  _ = expect_races_come_true(seed)
}

test "over twenty evenings, the race foretells a win for each family, and for nobody" {
  leaders = first_seeds(20).flat_map(seed => expect_races_come_true(seed))
  for leader in [some(Family.yours), some(Family.okafors), some(Family.parks), none] {
    expect leaders.count(each => each == leader) > 20
  }
}
