// The top half of the screen: the clock, the scores and the four lanes. It's drawn from an
// Outlook and not from the Game, so that no estimate can use more than the player knows.
import extra/tui { Frame, Run, Style }
import ./actions { Action }
import ./app { Mode }
import ./ink { bad_news, bold, faint, minutes, run }
import ./lanes { Lane, express_limit, line_capacity }
import ./outlook { Outlook }
import ./people { Family }
import ./race
import ./store { LaneIndex, lane_count }

const lane_width = ink.columns / lane_count
const inner_width = lane_width - 2
const top_row = 1
const line_row = top_row + 4
const bottom_row = line_row + line_capacity
const final_minutes = 3 * 60

pub fn draw_lanes(edit frame: Frame, outlook: Outlook, mode: Mode) {
  for lane in 0..lane_count {
    draw_lane(edit frame, outlook.store.lanes[lane], lane)
    footer = estimate(outlook, mode, lane)
    frame.put(lane * lane_width + 1, bottom_row, footer.text, footer.style)
  }
}

pub fn draw_header(edit frame: Frame, seconds_left: Size, score: fn(Family) -> Int) {
  frame.put(1, 0, "THE OTHER LINE MOVES FASTER", bold)
  clock = if seconds_left == 0 { "Closed" } else { "Closes in {minutes(seconds_left)}" }
  frame.put(31, 0, clock, if seconds_left <= final_minutes { bad_news } else { Style {} })

  scores =
    Family.all.map(family => run("  {family.label} {score(family)}", ink.family_style(family)))
  frame.put_row(ink.columns - 1 - tui.row_width(scores), 0, scores)
}

fn draw_lane(edit frame: Frame, lane: Lane, index: LaneIndex) {
  left = index * lane_width
  frame.put(left, top_row, "╭{"─".repeat(inner_width)}╮", faint)
  for row in top_row + 1..bottom_row { frame.put(left, row, "│{" ".repeat(inner_width)}│", faint) }
  frame.put(left, bottom_row, "╰{"─".repeat(inner_width)}╯", faint)

  cashier = lane.cashier
  frame.put(left + 1, top_row, " {index + 1} {cashier.label} ", bold)
  if lane.is_express {
    frame.put(left + 11, top_row, " MAX {express_limit} ", Style { reverse: true })
  }

  frame.put_row(
    left + 2,
    top_row + 1,
    speed("item", cashier.packaged, 3) + speed("  veg", cashier.produce, 3),
  )
  frame.put_row(
    left + 2,
    top_row + 2,
    speed("$", cashier.coupon, 3) + speed("  check", cashier.check, 4),
  )
  frame.put_row(left + 1, top_row + 3, register(lane))
  for place in 0..lane.line.size {
    frame.put_row(left + 1, line_row + place, shopper(lane, place))
  }
}

// While the player chooses a line, this says when their basket would be paid for there. Otherwise
// it's the time until the line is empty.
fn estimate(outlook: Outlook, mode: Mode, index: LaneIndex) -> Run {
  lane = outlook.store.lanes[index]
  match mode {
    :filling(errand) if not errand.goods.is_empty() => {
      trip = errand.trip_to(index)
      offer(outlook, :send(errand.who, trip), index, errand.goods.size, trip.wait(outlook.store))
    }
    :choosing_line(who) if outlook.store.find(:relative(:yours, who)) is some(spot) => {
      if spot.lane == index {
        footer = run(" stay: ~{minutes(outlook.store.wait_at(spot))} ", bold)
        return star_if_leading(footer, outlook, :wait)
      }

      basket = outlook.store.shopper_at(spot).basket
      offer(outlook, :switch(who, index), index, basket.items.size, lane.wait_with(basket))
    }
    else => run(" wait ~{minutes(lane.wait_for(lane.line.size))} ")
  }
}

fn offer(outlook: Outlook, move: Action, lane: LaneIndex, item_count: Size, wait: Int) -> Run {
  footer = match outlook.store.refusal_to_join(lane, item_count) {
    some(:line_full) => run(" full ", bad_news)
    some(_) => run(" too many items ", bad_news)
    none if wait > outlook.seconds_left => run(" too late: ~{minutes(wait)} ", bad_news)
    none if race.loses_lead(outlook, move) => run(fit(" ~{minutes(wait)} loses lead "), bad_news)
    none => run(" pay in ~{minutes(wait)} ", ink.family_style(:yours))
  }

  star_if_leading(footer, outlook, move)
}

fn star_if_leading(footer: Run, outlook: Outlook, action: Action) -> Run {
  if race.lead_after(outlook, action) is none { return footer }
  run(fit("{footer.text}★ "), footer.style)
}

// The longest estimates give up their margins to make room.
fn fit(footer: Str) -> Str {
  if footer.char_count() > inner_width { footer.trim() } else { footer }
}

fn speed(label: Str, seconds: Int, width: Size) -> List<Run> {
  [run(label, faint), run("{seconds}".pad_start(width)), run("s", faint)]
}

// The belt shows how far the cashier has got with the front basket.
fn register(lane: Lane) -> List<Run> {
  if lane.check_left > 0 {
    return [run(" PRICE CHECK {minutes(lane.check_left)} ", Style { ..bad_news, reverse: true })]
  }

  front = lane.line.first() else return [run("┄".repeat(inner_width), faint)]
  done = (lane.progress * inner_width).ceil_div(lane.cashier.seconds_for(front.basket))
  [
    run("━".repeat(done), ink.person_style(front.person)),
    run("┄".repeat(inner_width - done), faint),
  ]
}

fn shopper(lane: Lane, place: Size) -> List<Run> {
  person = lane.line[place].person
  basket = lane.line[place].basket
  marker = if person.family() == :yours { "▸" } else { " " }
  scanned = if place == 0 { lane.scanned_count() } else { 0 }

  var runs: List<Run> = [run("{marker}{person.label().pad_end(6)}", ink.person_style(person))]
  for at, item in basket.items {
    runs.push(run(ink.letter(item.good), Style {
      ..ink.good_style(item.good),
      dim: at < scanned,
      strike: at < scanned,
    }))
  }

  if basket.has_coupon { runs.push(run(" $", bold)) }
  runs
}
