import ./app { Errand }
import ./evenings { evening_until, first_seeds, for_each_turn }
import ./game { Game }
import ./goods { Good }
import ./helpers {
  empty_store, gran, line_1, line_2, line_3, line_4, monk, obi, outlook_on, seconds_until_paid,
  words_of,
}
import ./people { Person, Relative, Stranger }
import ./player { Player, game_after, screen_after, screen_of }
import ./race { Race }
import ./scenes { gran_ahead_of_obi, scene, unrelated_hands }
import ./shopping { suggestion }
import ./store { Refusal, Store }

fn footer(store: Store, seconds_left: Size, mode: Mode, lane: LaneIndex) -> Text {
  words_of([estimate(outlook_on(store, seconds_left), mode, lane)])
}

// Gran stands behind a monk in the first line, with an apple, milk and a coupon.
fn store_with_gran() -> Store {
  var store = empty_store()
  store.send(monk, [:eggs], false, line_1)
  store.send(gran, [:apple, :milk], true, line_1)
  store
}

test "the wait that's offered for a switch counts the mover's items and coupon" {
  footers = List.filled_by(4, lane => footer(store_with_gran(), 600, :choosing_line(:elder), lane))
  expect footers == ["stay: ~0:54", "pay in ~1:01", "pay in ~1:11", "pay in ~0:50"]
}

test "a switch is too late only if the basket would be paid for after closing" {
  expect footer(store_with_gran(), 61, :choosing_line(:elder), line_2) == "pay in ~1:01"
  expect footer(store_with_gran(), 60, :choosing_line(:elder), line_2) == "too late: ~1:01"
}

test "a full line says so, and offers no wait" {
  var store = empty_store()
  for stranger in Stranger.all { store.send(:stranger(stranger), [:milk], false, line_2) }
  store.send(gran, [:milk], false, line_1)
  expect footer(store, 600, :choosing_line(:elder), line_2) == "full"
  expect footer(store, 600, :filling(Errand { who: :parent, goods: [:eggs] }), line_2) == "full"
}

fn is_leading(store: Store, seconds_left: Size) -> Bool {
  race.Race(outlook_on(store, seconds_left)).leader == :yours
}

fn star(store: Store, seconds_left: Size) -> Str {
  if is_leading(store, seconds_left) { " ★" } else { "" }
}

// Makes the move, and expects that the lane's footer had told what would come of it.
fn expect_true_offer(
  store: Store,
  mode: Mode,
  lane: LaneIndex,
  person: Person,
  move: fn(edit Store) fails Refusal,
) {
  var moved = copy store
  move(edit moved) catch refusal {
    if refusal is :line_full { expect footer(store, 600, mode, lane) == "full" }
    if refusal is :over_limit { expect footer(store, 600, mode, lane) == "too many items" }
    return
  }

  wait = seconds_until_paid(moved, person)
  for left in [wait, wait + 600] {
    expect footer(store, left, mode, lane)
      == if is_leading(store, left) and not is_leading(moved, left) {
        "~{minutes(wait)} loses lead"
      } else {
        "pay in ~{minutes(wait)}{star(moved, left)}"
      }
  }

  expect footer(store, wait - 1, mode, lane) == "too late: ~{minutes(wait)}{star(moved, wait - 1)}"
}

test "each offer for a switch is what the register would then take" (seed: u32, turn: u8) {
  store = evening_until(seed, turn % 54).store
  for who in Relative.all {
    person = Person.relative(:yours, who)
    spot = store.waiting_spot(person) catch _ { continue }
    stay = minutes(seconds_until_paid(store, person))
    expect footer(store, 600, :choosing_line(who), spot.lane) == "stay: ~{stay}{star(store, 600)}"
    for lane in 0..lane_count {
      expect_true_offer(store, :choosing_line(who), lane, person, (edit moved) => {
        _ = moved.switch(person, lane)
      })
    }
  }
}

test "each offer for a trip is what the register would then take" (
  seed: u32,
  turn: u8,
  has_coupon: Bool,
) {
  game = evening_until(seed, turn % 54)
  who = game.outlook(:yours).free_relative() else return
  person = Person.relative(:yours, who)
  for count in 1..=4 {
    goods = suggestion(game.outlook(:yours), count)
    if goods.is_empty() { continue }
    for lane in 0..lane_count {
      mode = Mode.filling(Errand { who, goods, has_coupon })
      expect_true_offer(game.store, mode, lane, person, (edit moved) => {
        moved.send(person, goods, has_coupon, lane)
      })
    }
  }
}

test "a line's wait is the time until its last shopper has paid" (seed: u32, turn: u8) {
  store = evening_until(seed, turn % 54).store
  for index, lane in store.lanes {
    wait = if lane.line.last() is some(last) { seconds_until_paid(store, last.person) } else { 0 }
    expect footer(store, 600, :choosing_action, index) == "wait ~{minutes(wait)}"
  }
}

test "only the items that have been scanned are struck out" {
  var store = store_with_gran()
  for _ in 0..18 + 8 { _ = store.work(line_1, _ => false) }
  store.send(monk, [:eggs], false, line_1)
  expect words_of(shopper(store.lanes[line_1], 0).filter(each => each.style.strike)) == "a"
  expect not shopper(store.lanes[line_1], 1).any(each => each.style.strike)
}

test "an estimate that's too late has its ★ if another basket leads, and the longest fits" {
  var store = Store.new([:marge, :zed, :dolly, :walt])
  store.send(gran, [:eggs, :flour, :milk, :onion], false, line_1)
  for stranger in Stranger.all[..5] { store.send(:stranger(stranger), Good.all[..8], true, line_2) }
  mode = Mode.filling(Errand { who: :parent, goods: [:eggs, :eggs, :apple] })
  expect estimate(outlook_on(store, 42), mode, line_2).text == "too late: ~10:10 ★"
  expect estimate(outlook_on(store, 41), mode, line_2).text == " too late: ~10:10 "
}

test "a switch that loses the lead looks like one that's too late, and the longest fits" {
  var store = Store.new([:marge, :zed, :dolly, :walt])
  store.send(gran, [:eggs, :flour, :milk, :onion], false, line_1)
  store.send(obi, [:eggs, :flour, :milk, :onion], false, line_1)
  for stranger in Stranger.all[..5] { store.send(:stranger(stranger), Good.all[..8], true, line_2) }
  mode = Mode.choosing_line(:elder)
  expect estimate(outlook_on(store, 614), mode, line_2) == run("~10:14 loses lead", bad_news)
  expect estimate(outlook_on(store, 613), mode, line_2) == run(" too late: ~10:14 ", bad_news)
  expect estimate(outlook_on(store, 614), mode, line_3) == run(" ~0:50 loses lead ", bad_news)
  expect estimate(outlook_on(store, 614), mode, line_4) == run(" too many items ", bad_news)
}

test "the screen shows each lane's cashier, line and estimate" {
  var player = Player.new()
  screen = player.look()
  for lane in player.app.game.store.lanes {
    expect screen.contains(lane.cashier.label)
    expect screen.contains("wait ~{ink.minutes(lane.wait_for(lane.line.size))}")
    expect lane.line.all(shopper => screen.contains(shopper.person.label()))
  }
}

test "the clock turns red for the last three minutes" {
  var player = Player.new()
  expect player.press("s\t3sb3 {"w".repeat(12)} ").clock() == run("Closes in 4:00")
  expect player.press("w ").clock() == run("Closes in 3:00", Style { color: :red, bold: true })
}

test "the estimate that's offered is the one that the relative then has" {
  var player = Player.new()
  screen = player.press("sao$")
  _ = player.press("1")
  wait = player.app.game.store.wait_at(player.app.game.store.find(gran) else panic("she was sent"))
  expect screen.lane_bottoms().starts_with("╰ pay in ~{ink.minutes(wait)} ")
}

// The ★ and the warning by an estimate.

test "the ★ or the warning for a switch allows for the rival who would move up" {
  game = scene(gran_ahead_of_obi(), hands: each(unrelated_hands, []))
  expect screen_of(game).race().starts_with("★ You ~1:16  Okafors ~1:58")
  expect screen_after(game, "mg").footers()
    == ["stay: ~1:16 ★", "pay in ~1:12 ★", "~1:20 loses lead", "too many items"]
  expect screen_after(game, "mg3").race().starts_with("★ Okafors ~1:16  You ~1:20")
}

test "the ★ marks for a trip allow for its coupon, and for a card that would take its items" {
  var game = scene([(monk, line_1, "a"), (obi, line_1, "PtMo")])
  expect screen_after(game, "sptmo").footers()[line_2..=line_3]
    == ["pay in ~0:44 ★", "pay in ~0:52 ★"]
  expect screen_after(game, "sptmo$").footers()[line_2..=line_3] == ["pay in ~1:19", "pay in ~1:22"]

  // If Dad's Eggs come before Gran's basket, Custard takes the Milk that the Lasagna needs.
  game = scene([(gran, line_1, "Pto")], hands: [(:yours, [:custard, :slaw, :juice])], pantries: [
    (:yours, "M"),
  ])
  expect screen_after(game, "se").footers()[line_1..=line_2]
    == ["pay in ~0:52 ★", "~0:16 loses lead"]
}

// Expects each estimate to say truly what its key does to your lead, and returns the estimates.
fn expect_true_footers(game: Game, keys: Str) -> List<Text> {
  footers = screen_after(game, keys).footers()
  was_leading = Race(game.outlook(:yours)).leader == :yours
  for lane, footer in footers {
    if footer.starts_with("wait") { return [] }

    // To stay is to leave things as they are, and a move that's refused has no estimate.
    is_leading = Race(game_after(game, "{keys}{lane + 1}").outlook(:yours)).leader == :yours
    expect footer.ends_with("★") == (footer.contains("~") and is_leading)
    if footer.starts_with("pay in") { expect is_leading or not was_leading }
    if footer.ends_with("loses lead") { expect was_leading and not is_leading }
  }

  footers
}

fn expect_true_footers_all_evening(seed: u32) -> List<Text> {
  var footers = List<Text>()
  for_each_turn(seed, (game, family) => {
    if family != :yours { return }
    for keys in ["s\t", "s\t\t$", "sa", "mg", "md", "mk"] {
      footers.append(expect_true_footers(game, keys))
    }
  })

  footers
}

test "an estimate has a ★ just if you'd lead, and \"pay in\" never costs the lead" (seed: u32) {
  _ = expect_true_footers_all_evening(seed)
}

test "five evenings show many such ★ marks, and some warnings" {
  seeds = first_seeds(5)
  footers = seeds.flat_map(seed => expect_true_footers_all_evening(seed))
  expect footers.count(footer => footer.ends_with("★")) > 50
  expect footers.any(footer => footer.ends_with("loses lead"))
}

test "a trip that would cost me the lead says so, and is still allowed" {
  var player = Player.new(299)
  expect player.press("s\t2s\t3s\t3s\t").lane_bottoms()
    == "╰ pay in ~3:14 ★ ──╯╰ pay in ~2:36 ★ ──╯╰ ~1:20 loses lead ╯╰ pay in ~4:02 ★ ──╯"
  expect player.look().race().starts_with("★ You ~2:08")
  _ = player.press("3")
  expect player.look().race().contains("You need 2")
}
