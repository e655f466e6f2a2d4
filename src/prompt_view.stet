// The last two rows of the screen: what the game is asking, and the keys that answer.
import extra/tui { Run, Style }
import ./app { App }
import ./goods { Good }
import ./handovers { Handover }
import ./ink { bad_news, bold, faint, key_hints, run }
import ./people { Person, Relative }
import ./race_view
import ./report_view
import ./store { armful }

pub fn show(app: App) {
  (question, keys) = prompt(app)
  ink.line(if app.refusal is some(refusal) { [run(refusal.message, bad_news)] } else { question })
  ink.line(keys)
}

fn prompt(app: App) -> (List<Run>, List<Run>) {
  if app.is_busy() {
    status = if app.game.turn() is some(family) {
      "The {family.label} are deciding…"
    } else {
      "Beep… beep… beep…"
    }

    return ([run(status, faint)], key_hints([("Space", "skip ahead")]))
  }

  match app.mode {
    _ if app.interruption == :rules => (
      race_view.row(app.game.outlook(:yours).with_store(app.planned_store())),
      key_hints([("Space", "play"), ("q", "quit")]),
    )
    _ if app.interruption == :quit_question and app.game.is_closed() =>
      (ask("Go home without the closing report?"), key_hints([("y", "quit"), ("n", "stay")]))
    _ if app.interruption == :quit_question =>
      (ask("Abandon your baskets and go home?"), key_hints([("y", "quit"), ("n", "keep playing")]))
    :choosing_action if app.game.is_closed() => (
      ask("The store has closed."),
      key_hints([("Enter", "closing report"), ("o", "others"), ("q", "quit")]),
    )
    :choosing_action => (
      ask("Your turn."),
      key_hints([
        ("s", "send"),
        ("m", "move"),
        ("h", "hand over"),
        ("w", "wait"),
        ("o", "others"),
        ("?", "rules"),
        ("q", "quit"),
      ]),
    )
    :filling(errand) => (
      ask("{name(errand.who)} takes")
        + basket(errand.goods, armful, errand.has_coupon)
        + good_keys(Good.all),
      key_hints([
        ("Tab", "suggest"),
        ("Backspace", "put back"),
        ("$", "coupon"),
        ("1-4", "join a line"),
        cancel,
      ]),
    )
    :choosing_mover => (ask("Who switches lines?"), relative_keys(Relative.all))
    :choosing_line(who) =>
      (ask("{name(who)} goes to the back of which line?"), key_hints([("1-4", "line"), cancel]))
    :choosing_giver => (ask("Who hands items over?"), relative_keys(Relative.all))
    :choosing_taker(giver) => (
      ask("Which neighbor or free relative takes them from {name(giver)}?"),
      relative_keys(Relative.all.filter(who => who != giver)),
    )
    :handing(handover) => (
      handover_question(handover),
      key_hints([
        ("Tab", handover.kind.tab_hint),
        ("Backspace", "take back"),
        ("Enter", "hand over"),
        cancel,
      ]),
    )
    :reading_report => (
      [run(report_view.footnote(app.game), faint)],
      key_hints([("↑↓", "scroll"), ("n", "next evening"), ("r", "replay this one"), ("q", "quit")]),
    )
  }
}

fn handover_question(handover: Handover) -> List<Run> {
  held = handover.givers_basket.goods()
  ask("{name(handover.giver)} to {name(handover.taker)}:")
    + basket(handover.picked, handover.item_limit(), has_coupon: false)
    + good_keys(Good.all.filter(good => held.has(good)))
}

const cancel: (Str, Str) = ("Esc", "cancel")

fn ask(question: Str) -> List<Run> { [run(question, ink.family_style(:yours))] }

fn name(who: Relative) -> Text { Person.relative(:yours, who).label() }

fn basket(goods: [Good], room: Int, has_coupon: Bool) -> List<Run> {
  letters = goods.map(good => run(ink.letter(good), ink.good_style(good)))
  [run(" ")]
    + letters
    + [run("_".repeat(room - goods.size), faint), run(if has_coupon { "$ " } else { "  " }, bold)]
}

// The name of each good, with the letter that picks it underlined.
fn good_keys(goods: [Good]) -> List<Run> {
  goods.flat_map(good => [
    run(" "),
    run(ink.letter(good), Style { ..ink.good_style(good), bold: true, underline: true }),
    run(good.label[1..], ink.good_style(good)),
  ])
}

fn relative_keys(choices: [Relative]) -> List<Run> {
  keys = choices.flat_map(who => key_hints([(name(who).first_bytes(1).lower_ascii(), name(who))]))
  keys + key_hints([cancel])
}
