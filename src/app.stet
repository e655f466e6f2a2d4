// The state of the interface, and what each key does to it.
import extra/tui { Key }
import ./actions { Action, Trip }
import ./game { Game }
import ./goods { Good }
import ./handovers { Handover }
import ./people { Family, Person, Relative }
import ./rivals
import ./shopping { suggestion }
import ./store { LaneIndex, Refusal, Store, armful }

pub data Errand { who: Relative, goods: List<Good> = [], has_coupon: Bool = false }

pub fn Errand.trip_to(self, lane: LaneIndex) -> Trip {
  Trip { goods: @goods, has_coupon: @has_coupon, lane }
}

// How far the player has got with choosing an action. Nothing is spent until the last key.
pub type Mode =
  | choosing_action
  | filling(Errand)
  | choosing_mover
  | choosing_line(Relative)
  | choosing_giver
  | choosing_taker(Relative)
  | handing(Handover)
  | reading_report

// Something that has come up over the mode, and that the next key dismisses.
pub type Interruption = rules | quit_question

pub type App {
  pub readonly game: Game,
  pub readonly mode: Mode = :choosing_action,
  pub readonly interruption: Interruption? = none,
  // The family whose cards are on the screen.
  pub readonly looking_at: Family = :yours,
  // Why the last key did nothing.
  pub readonly refusal: Refusal? = none,
  pub readonly has_quit: Bool = false,
}

pub fn App.new(take game: Game) -> App { App { game } }

pub fn App.show_rules(edit self) { @interruption = :rules }

// The store as it will be if the items that have been picked are handed over.
pub fn App.planned_store(self) -> Store {
  if @mode is :handing(handover) and not handover.picked.is_empty() {
    handover.action().outcome(@game.store, :yours) else panic("each item was allowed")
  } else {
    @game.store
  }
}

// Whether a computer family or the registers have to move before the player can.
pub fn App.is_busy(self) -> Bool { not @game.is_closed() and @game.turn() != :yours }

// Plays one computer family's turn, or one second at the registers.
pub fn App.advance(edit self) {
  if not @is_busy() { return }
  family = @game.turn() else return @game.tick()
  @game.play(rivals.choose(@game.outlook(family))) catch refusal {
    panic("a computer family's action was refused: {refusal}")
  }
}

// Any key skips to the player's turn first, so typing ahead plays just as typing slowly does.
// The view gives letters in lower case.
pub fn App.press(edit self, key: Key) {
  // From the first turn until the report, q asks, and nothing quits but a yes to that question.
  spec has_stake = old @game.turns_taken > 0 and old @mode is not :reading_report
  spec was_asked = old @interruption == :quit_question
  claim if has_stake and not was_asked and key == :char('q') { @interruption == :quit_question }
  claim if has_stake and not old @has_quit { @has_quit == (was_asked and key == :char('y')) }

  // Looking costs no turn, and any other key brings your own cards back.
  claim if key == :char('o') and old @mode is :choosing_action and not (old self).is_busy() {
    identical(@game, old @game) and @mode is :choosing_action
  }

  claim if key != :char('o') { @looking_at == :yours }

  while @is_busy() { @advance() }
  @refusal = none
  looked_at = replace(edit @looking_at, :yours)
  match (@interruption.take(), key) {
    (some(:quit_question), _) => @has_quit = key == :char('y')
    (_, :char('q')) if @game.turns_taken == 0 or @mode is :reading_report => @has_quit = true
    (_, :char('q')) => @interruption = :quit_question  // It's next to w, so it's easy to hit.
    (some(:rules), _) => {}
    (none, :char('?')) => @show_rules()
    (none, :char('o')) if @mode is :choosing_action => @looking_at = next_to_look_at(looked_at)
    (none, _) => @respond(key) catch refusal { @refusal = refusal }
  }
}

table next_to_look_at(family: Family) -> Family {
  :yours   => :okafors
  :okafors => :parks
  :parks   => :yours
}

fn App.respond(edit self, key: Key) {
  match @mode {
    _ if key is :escape => @mode = :choosing_action
    :choosing_action => @choose_action(key)
    :filling(errand) => @fill(errand, key)
    :choosing_mover => if relative_for(key) is some(who) {
      _ = @game.store.waiting_spot(:relative(:yours, who))
      @mode = :choosing_line(who)
    }
    :choosing_line(who) => if lane_for(key) is some(lane) { @play(:switch(who, lane)) }
    :choosing_giver => if relative_for(key) is some(giver) {
      _ = @game.store.waiting_spot(:relative(:yours, giver))
      @mode = :choosing_taker(giver)
    }
    :choosing_taker(giver) => if relative_for(key) is some(taker) {
      @mode = :handing(Handover.new(@game.store, giver, taker))
    }
    :handing(handover) => @choose_items(handover, key)
    :reading_report => match key {
      :char('r') => self = App.new(Game.new(@game.number()))
      // After the last evening comes the first.
      :char('n') => self = App.new(Game.new(@game.number() +% 1))
      else => {}
    }
  }
}

fn App.choose_action(edit self, key: Key) {
  match key {
    :enter if @game.is_closed() => @mode = :reading_report
    _ if @game.is_closed() => {}
    :char('s') => {
      who = @game.outlook(:yours).free_relative() else fail Refusal.nobody_free
      @mode = :filling(Errand { who })
    }
    :char('m') => @mode = :choosing_mover
    :char('h') => @mode = :choosing_giver
    :char('w') => @play(:wait)
    else => {}
  }
}

fn App.fill(edit self, take errand: Errand, key: Key) {
  if lane_for(key) is some(lane) { return @play(:send(errand.who, errand.trip_to(lane))) }

  if good_for(key) is some(good) {
    errand.goods.push(good)
    if @game.store.refusal_to_pick(errand.goods) is some(refusal) { fail refusal }
  } else if key is :backspace {
    _ = errand.goods.pop()
  } else if key is :tab {
    errand.goods = @next_suggestion(errand.goods)
  } else if key is :char('$') {
    if @game.store.coupons_left(:yours) == 0 { fail Refusal.no_coupons }
    errand.has_coupon = not errand.has_coupon
  }

  @mode = :filling(errand)
}

// The first Tab suggests a full armful, and each one after it a smaller basket.
fn App.next_suggestion(self, current: [Good]) -> List<Good> {
  outlook = @game.outlook(:yours)
  was_suggested =
    current == suggestion(outlook, armful) or current == suggestion(outlook, current.size)
  goods =
    suggestion(outlook, if was_suggested and current.size > 1 { current.size - 1 } else { armful })
  if goods.is_empty() { fail Refusal.nothing_listed }
  goods
}

fn App.choose_items(edit self, take handover: Handover, key: Key) {
  if key is :enter { return @play(handover.action()) }

  if good_for(key) is some(good) {
    handover.pick(good)
  } else if key is :backspace {
    _ = handover.picked.pop()
  } else if key is :tab {
    handover.picked = handover.most
  }

  @mode = :handing(handover)
}

fn App.play(edit self, action: Action) {
  @game.play(action)
  @mode = :choosing_action
}

fn lane_for(key: Key) -> LaneIndex? {
  :char(char) = key else return none
  LaneIndex.of(Int(try char.to_digit(10)) - 1)
}

fn good_for(key: Key) -> Good? { Good.all.first_where(good => is_initial(key, good.label)) }

fn relative_for(key: Key) -> Relative? {
  Relative.all.first_where(who => is_initial(key, Person.relative(:yours, who).label()))
}

fn is_initial(key: Key, name: Str) -> Bool { key == :char(Char(name[0].lower_ascii())) }
