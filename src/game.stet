// One evening at the store. Each minute, every family takes a turn and then the registers run.
import random
import ./actions { Action }
import ./cashiers { Cashier }
import ./goods { Good, Item }
import ./hindsight { LineChange, Review }
import ./kitchens { Kitchen }
import ./lanes { Lane, Receipt, Shopper }
import ./outlook { Outlook }
import ./people { Family, Person, Stranger, family_count }
import ./race { Race }
import ./recipes { Recipe }
import ./store { LaneIndex, Store, armful, lane_count }

// This is a multiple of `family_count`, so that each family goes first equally often.
pub const rounds = 18
pub const closing_time = rounds * 60

// One item in this many needs a price check.
pub const price_check_odds = 15
const goods_per_delivery = 7
const strangers_at_opening = 5

pub type Event =
  | acted(Family, Action)
  | price_check(LaneIndex, Good)
  | paid(Person)
  | cooked(Family, Recipe)

pub type Game {
  // This decides which items have a bad price tag, so no other module may see it before closing.
  seed: u32,
  pub readonly store: Store,
  pub readonly kitchens: [Kitchen; family_count],
  // The seconds since the game began.
  pub readonly time: Size = 0,
  pub readonly turns_taken: Size = 0,
  pub readonly events: List<Event> = [],
  // The first is the one on offer.
  specials: List<Recipe>,
  line_changes: List<LineChange> = [],
  rng: random.Rng,
}
  claim not @specials.is_empty()
  // The clock stops at closing, and it runs through a minute only after every family's turn.
  claim @time <= closing_time and @turns_taken <= rounds * family_count
  claim @time <= @turns_taken / family_count * 60
  // Each family acts once a minute, so by closing they have all had the same number of turns.
  claim every family: Family { turns_of(@events, family) == turns_due(@turns_taken, family) }
  claim if @time == closing_time {
    every family: Family { turns_of(@events, family) == rounds }
  }

spec fn turns_of(events: [Event], family: Family) -> Int {
  events.count(event => event is :acted(actor, _) and actor == family)
}

// One for each minute whose turns are over, and one more if the family has acted in this minute.
spec fn turns_due(turns_taken: Size, family: Family) -> Int {
  round = turns_taken / family_count
  position = (Int(family) + family_count - round % family_count) % family_count
  if position < turns_taken % family_count { round + 1 } else { round }
}

pub fn Game.new(seed: u32) -> Game {
  var rng = random.new(seed)
  store = Store.new(rng.sample(Cashier.all, lane_count))
  kitchens = [new_kitchen(edit rng), new_kitchen(edit rng), new_kitchen(edit rng)]
  var specials = Recipe.all.filter(recipe => recipe.is_special)
  rng.shuffle(edit specials)
  if specials.is_empty() { panic("some recipes are specials") }

  var game = Game { seed, store, kitchens, specials, rng }
  for _ in 0..strangers_at_opening { game.admit_stranger() }
  game
}

fn new_kitchen(edit rng: random.Rng) -> Kitchen {
  var deck = Recipe.all.filter(recipe => not recipe.is_special)
  rng.shuffle(edit deck)
  Kitchen.new(deck)
}

pub fn Game.kitchen(self, family: Family) -> read Kitchen { @kitchens[Int(family)] }

pub fn Game.special(self) -> Recipe { @specials[0] }

pub fn Game.is_closed(self) -> Bool { @time == closing_time }

pub fn Game.seconds_left(self) -> Size { closing_time - @time }

pub fn Game.outlook(self, family: Family) -> Outlook {
  Outlook {
    family,
    store: @store,
    kitchens: [@kitchens[0].face_up(), @kitchens[1].face_up(), @kitchens[2].face_up()],
    special: @special(),
    seconds_left: @seconds_left(),
  }
}

// What a family knows is the same whichever tags are bad, and whatever will be delivered later.
pub proof fn outlook_keeps_secrets(game: Game, family: Family, seed: u32, rng: random.Rng) {
  claim identical(game.outlook(family), Game { ..game, seed, rng }.outlook(family))
}

// Nor does it depend on which specials are still to be turned up.
pub proof fn outlook_hides_specials(game: Game, family: Family, specials: List<Recipe>) {
  require specials.first() == game.special()
  claim identical(game.outlook(family), Game { ..game, specials }.outlook(family))
}

// Nor on which cards are still in anyone's deck.
pub proof fn outlook_hides_decks(game: Game, family: Family, kitchens: [Kitchen; family_count]) {
  require every at in 0..family_count {
    kitchens[at].hand() == game.kitchens[at].hand()
      and kitchens[at].pantry == game.kitchens[at].pantry
  }

  claim identical(game.outlook(family), Game { ..game, kitchens }.outlook(family))
}

// Returns the family that has to act, or none while the registers run and after closing.
pub fn Game.turn(self) -> Family? {
  round = @turns_taken / family_count
  if @is_closed() or @time < round * 60 { return none }
  Family.all[(round + @turns_taken % family_count) % family_count]
}

// Takes the current family's turn. If the store refuses the action, it's still their turn.
pub fn Game.play(edit self, action: Action) {
  require @turn() is not none
  claim if fails { identical(self, old self) } else { @turns_taken == old @turns_taken + 1 }

  // No action puts anything in a pantry, or completes a recipe.
  claim @kitchens == old @kitchens and @time == old @time

  // No action undoes a cashier's work or ends a price check, and only a trip touches the shelves.
  claim @store.has_same_registers(old @store)
  claim action is :send(_, _) or every good: Good { @store.stock(good) == (old @store).stock(good) }

  // The action is carried out if the rules allow it, by the family whose turn it is.
  claim (old self).turn() is some(mover) and succeeds == action.is_allowed(old @store, mover)
  claim if succeeds and (old self).turn() is some(mover) {
    action.is_carried_out(old @store, @store, mover)
  }

  // Trying an action beforehand gives just what the family sees once it has been played.
  claim (old self).turn() is some(mover) and match action.outcome(old @store, mover) {
    some(store) =>
      succeeds and identical(@outlook(mover), (old self).outlook(mover).with_store(store))
    none => fails
  }

  family = @turn() else panic("it's someone's turn")
  before = @store
  if action.carry_out(edit @store, family) is some(from) {
    took_lead = @leader_in(before) != family and @leader_in(@store) == family
    took_lead_in: Size? = if took_lead { @race_winners().size } else { none }
    @line_changes.push(LineChange.new(before, from, @store, @time, took_lead_in))
  }

  for edit change in @line_changes { change.follow_turn(family, action, before, @store) }
  @events.push(:acted(family, action))
  @turns_taken += 1
}

fn Game.leader_in(self, store: Store) -> Family? { Race(@outlook(:yours).with_store(store)).leader }

// The family that made each special, in the order that they were made.
pub fn Game.race_winners(self) -> List<Family> {
  @events.filter_map(event => match event {
    :cooked(family, recipe) if recipe.is_special => family
    else => none
  })
}

// Runs every register for one second.
pub fn Game.tick(edit self) {
  require @turn() is none and not @is_closed()
  claim @time == old @time + 1 and @turns_taken == old @turns_taken

  // A kitchen gains just what its own relatives paid for in this second.
  claim every family: Family {
    @kitchen(family).bought == (old self).kitchen(family).bought + sales((old @store).lanes, family)
  }

  // Those who paid have gone. Nobody else has moved, though a stranger may have joined at the back.
  claim every lane in 0..lane_count {
    is_same_but_for_stranger(@store.lanes[lane].line, (old @store).lanes[lane].after_payment())
  }

  // No register stalls, runs ahead or loses its work, so the estimates count down with the clock.
  claim every lane in 0..lane_count {
    @store.lanes[lane].has_run_a_second((old @store).lanes[lane])
  }

  for edit change in @line_changes { change.follow_second(@store, @time) }

  seed = @seed
  for lane in 0..lane_count {
    invariant every family: Family {
      @kitchen(family).bought
        == (old self).kitchen(family).bought + sales((old @store).lanes[..lane], family)
    }

    invariant every done in 0..lane {
      @store.lanes[done].line == (old @store).lanes[done].after_payment()
        and @store.lanes[done].has_run_a_second((old @store).lanes[done])
    }

    invariant every later in lane..lane_count { @store.lanes[later] == (old @store).lanes[later] }

    match take @store.work(lane, item => has_bad_tag(seed, item)) {
      :scanned(_, item) => if has_bad_tag(seed, item) {
        @events.push(:price_check(lane, item.good))
      }
      :paid(receipt) => @take_home(receipt)
      :nothing => {}
    }
  }

  @time += 1
  if @turn() is not none {
    @store.restock(@rng.sample(Good.all, goods_per_delivery))
    @admit_stranger()
  }
}

// What these lanes sell to this family in the coming second.
spec fn sales(lanes: [Lane], family: Family) -> [Good] {
  lanes.flat_map(lane => if lane.payer() is some(payer) { goods_for(payer, family) } else { [] })
}

spec fn goods_for(payer: Shopper, family: Family) -> [Good] {
  if payer.person is :relative(own, _) and own == family {
    payer.basket.items.map(item => item.good)
  } else {
    []
  }
}

spec fn is_same_but_for_stranger(line: [Shopper], before: [Shopper]) -> Bool {
  line == before
    or (line.last() is some(last) and last.person is :stranger(_) and line == before + [last])
}

// The families with the highest score.
pub fn Game.winners(self) -> List<Family> {
  Family.all.filter(family => @kitchens.all(other => other.score() <= @kitchen(family).score()))
}

// Judges every line change, in the order that they were made. This would give away bad tags, so it
// has to wait for closing.
pub fn Game.reviews(self) -> List<Review> {
  require @is_closed()

  winners = @race_winners()
  @line_changes.map(change => {
    change.review(@store, closing_time, winners, item => has_bad_tag(@seed, item))
  })
}

// The seed that plays this evening again. This has to wait for closing too.
pub fn Game.number(self) -> u32 {
  require @is_closed()

  @seed
}

// This is the evening's one secret, and it doesn't depend on where or when the item is scanned.
fn has_bad_tag(seed: u32, item: Item) -> Bool {
  // Stream 0 is the one that picks the cashiers, who would give the first item's tag away.
  var rng = random.stream(seed, if item.serial == 0 { -1 } else { item.serial })
  rng.below(price_check_odds) == 0
}

// Adds a purchase to its family's pantry, and completes what it allows, beginning with the special.
fn Game.take_home(edit self, take receipt: Receipt) {
  claim every family: Family {
    @kitchen(family).bought
      == (old self).kitchen(family).bought + goods_for(old receipt.shopper, family)
  }

  person = receipt.shopper.person
  @events.push(:paid(person))
  family = person.family() else return
  @kitchens[Int(family)].unpack(receipt)

  // Another family may already have all that the next special needs.
  while @award_special(payer: family) {}

  while @kitchens[Int(family)].cook_from_hand() is some(recipe) {
    @events.push(:cooked(family, recipe))
  }
}

// Gives the special away if a family can make it, and turns up the next one.
fn Game.award_special(edit self, payer: Family) -> Bool {
  claim every family: Family { @kitchen(family).bought == (old self).kitchen(family).bought }
  claim result == any family: Family { (old self).can_make_special(family) }
  claim every family: Family {
    won: [Recipe] = if (old self).has_first_call(family, payer) {
      [(old self).special()]
    } else {
      []
    }

    @kitchen(family).cooked == (old self).kitchen(family).cooked + won
  }

  for family in [payer, :yours, :okafors, :parks] {
    if @kitchens[Int(family)].cook(@special()) {
      @events.push(:cooked(family, @special()))
      @specials.push(@specials.remove(0))
      return true
    }
  }

  false
}

spec fn Game.can_make_special(self, family: Family) -> Bool {
  @kitchen(family).can_make(@special())
}

// The payer comes first, and then you, the Okafors and the Parks.
spec fn Game.has_first_call(self, family: Family, payer: Family) -> Bool {
  is_outranked = any other: Family {
    (other == payer or Int(other) < Int(family)) and @can_make_special(other)
  }

  @can_make_special(family) and (family == payer or not is_outranked)
}

// A stranger joins whichever line has the fewest people, if there's one that will take them.
fn Game.admit_stranger(edit self) {
  claim every lane in 0..lane_count {
    is_same_but_for_stranger(@store.lanes[lane].line, (old @store).lanes[lane].line)
  }

  // These are drawn even if nobody comes in, so that play doesn't change the later deliveries.
  goods = @rng.sample(Good.all, @rng.between(1, armful + 2))
  has_coupon = @rng.below(4) == 0
  strangers = @rng.sample(Stranger.all, Stranger.all.size)
  lanes = @rng.sample(List.filled_by(lane_count, lane => lane), lane_count)

  stranger = strangers.first_where(each => @store.find(:stranger(each)) is none) else return
  open = lanes.filter(lane => @store.refusal_to_join(lane, goods.size) is none)
  shortest = open.min_by(lane => @store.lanes[lane].line.size) else return
  @store.send(:stranger(stranger), goods, has_coupon, shortest) catch _ {
    panic("the line has room for them")
  }
}
