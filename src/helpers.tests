// What the tests of several modules share.
import extra/tui { Run }
import ./game { Game }
import ./goods { Basket, Good, Item }
import ./kitchens { FaceUp, Kitchen }
import ./lanes { Lane, Shopper }
import ./outlook { Outlook }
import ./people { Family, Person }
import ./recipes { Recipe }
import ./store { LaneIndex, Store }

pub const gran: Person = :relative(:yours, :elder)
pub const dad: Person = :relative(:yours, :parent)
pub const kit: Person = :relative(:yours, :child)
pub const obi: Person = :relative(:okafors, :elder)
pub const oma: Person = :relative(:okafors, :parent)
pub const pearl: Person = :relative(:parks, :elder)
pub const paul: Person = :relative(:parks, :parent)
pub const monk: Person = :stranger(:monk)
pub const nurse: Person = :stranger(:nurse)
pub const clown: Person = :stranger(:clown)

// The lanes, by the numbers that the screen and the keys give them.
pub const line_1: LaneIndex = 0
pub const line_2: LaneIndex = 1
pub const line_3: LaneIndex = 2
pub const line_4: LaneIndex = 3

pub fn empty_store() -> Store { Store.new([:marge, :kevin, :dolly, :walt]) }

// Every item takes 8 seconds, in any lane.
pub fn even_store() -> Store { Store.new([:marge, :marge, :marge, :marge]) }

pub fn basket_of(goods: [Good], has_coupon: Bool = false) -> Basket {
  var items = List<Item>()
  for serial, good in goods { items.push(Item { good, serial }) }
  Basket { items, has_coupon }
}

// Reads goods as the screen draws them, as in "PtMo".
pub fn goods_of(initials: Str) -> List<Good> {
  initials.bytes.map(initial => {
    Good.all.first_where(good => good.label[0] == initial) else panic("it's a good's initial")
  })
}

// Takes a basket through a register, since nothing else can make a receipt.
pub fn buy(edit kitchen: Kitchen, goods: [Good], has_coupon: Bool = false) {
  var lane = Lane.new(:marge)
  lane.join(gran, basket_of(goods, has_coupon))
  loop {
    if take lane.work() is :paid(receipt) { return kitchen.unpack(receipt) }
  }
}

// Runs this person's register, with no more price checks, and counts the seconds until they pay.
pub fn seconds_until_paid(take store: Store, person: Person) -> Size {
  var seconds = 0
  while store.find(person) is some(spot) {
    _ = store.work(spot.lane, _ => false)
    seconds += 1
  }

  seconds
}

// Everyone who is in line, lane by lane.
pub fn shoppers_in(store: Store) -> List<Shopper> { store.lanes.flat_map(lane => lane.line) }

pub fn items_in(store: Store) -> List<Item> {
  shoppers_in(store).flat_map(shopper => shopper.basket.items)
}

pub fn makers_of(game: Game, recipe: Recipe) -> List<Family> {
  Family.all.filter(family => game.kitchen(family).cooked.has(recipe))
}

pub fn single_spaced(text: Str) -> Text { text.words().list().join(" ") }

// Returns the words of a row on the screen, with one space between them.
pub fn words_of(runs: [Run]) -> Text { single_spaced(runs.map(run => run.text).join("")) }

const plain_kitchen = FaceUp { hand: [:custard, :slaw, :pizza], pantry: [] }

// Every family has the same cards and pantry. Unlike a scene, this can have any second on the
// clock.
pub fn outlook_on(
  store: Store,
  seconds_left: Size,
  family: Family = :yours,
  special: Recipe = :quiche,
  kitchen: FaceUp = plain_kitchen,
) -> Outlook {
  Outlook { family, store, kitchens: [kitchen; 3], special, seconds_left }
}
