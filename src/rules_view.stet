// The page of rules, which opens the game and comes back at `?`.
import extra/term_ui as ui
import ./game { price_check_odds, rounds }
import ./goods { basket_capacity }
import ./cashiers { seconds_to_pay }
import ./ink { bold, line, run }
import ./kitchens { coupon_points }
import ./store { armful }

pub fn show() {
  ui.label("THE OTHER LINE MOVES FASTER", style: bold)
  ui.label("The store closes in {rounds} minutes. Complete recipe cards to outscore the Okafors")
  ui.label("and the Parks. An item counts only once it's paid for, and toward one recipe.")
  ui.label("Each minute, do one thing with Gran, Dad or Kit. Then the registers run.")
  action("s Send", "Take up to {armful} items from the shelves, and join the back of a line.")
  action("m Move", "Switch to the back of another line, unless scanning has begun.")
  action("h Hand", "Pass items to a relative who's ahead, behind, alongside or diagonal.")
  action("", "A basket holds {basket_capacity}. Give everything away, and you're free at once.")
  action("", "Or pass some to a free relative, who joins the back of that line.")
  action("w Wait", "Stare at the other line.")
  action("o Look", "See the other families' cards and pantries. This costs no turn.")
  ui.label("A basket is drawn as initials, so aaM is two apples and Milk. Each cashier")
  ui.label("takes {seconds_to_pay} seconds for the payment, and posts their other speeds:")
  speed("item", "Each packaged item. These are in capitals.")
  speed("veg", "Each piece of produce. These are in lower case.")
  speed("$", "A coupon. It scores {coupon_points} points, and delays everyone behind you.")
  speed("check", "A price check. One item in {price_check_odds} needs one, and nobody knows which.")
  ui.label("Estimates (~) count only what you can see, so they never foresee a check.")
  ui.label("Card marks can't foresee a price check, a new card or a rival taking the ★.")
  ui.label("The first family to pay for all of the ★ card gets it. The race shows each")
  ui.label("one's time or items needed, and a ★ by an estimate means you'd lead the race.")
  ui.label("It can't foresee a price check, a newly drawn card or anyone's next move.")
}

fn action(key: Str, text: Str) {
  line([run("  {key.pad_end(8)}", ink.family_style(:yours)), run(text)])
}

fn speed(label: Str, text: Str) { line([run("  {label.pad_end(8)}", bold), run(text)]) }
