# Notes

## Rules that must always hold
1. Nobody is served before someone who is ahead of them in the line.
2. Anyone who joins a line, or switches to it, stands at the back.
3. A waiting estimate uses only the baskets that I can see and the speeds that are posted. The computer families know no more than I do.
4. An item counts only after it has been paid for, and toward one recipe at most.
5. Moving and handing over never lose or copy an item, and a move that's refused costs me nothing.
6. The closing report tells the truth about what would have happened if I had stayed.
7. Every family gets the same number of turns, and nothing is sold after closing.
8. If everyone waits, and no price check, new card or rival steps in, the fully marked cards are just those that get made by closing. No item is marked on two cards.
9. The marks give away nothing that I can't see: no bad tag, and no card that's still in a deck.
10. If everyone waits, and no price check or newly drawn card steps in, the leader takes the ★ in just the second shown. If nobody leads, nobody takes it.
11. What I'm shown before I commit is what the race shows just afterward.
12. Neither the race nor looking gives away a bad tag or a card that's still in a deck, to me or to a computer family.
13. After a split, the two baskets together hold just the items that the one did.
14. A split that's refused or canceled changes nothing, and it's still my turn.
15. What a mover later takes from a relative changes neither time in their row, if everyone makes the same moves and there's no other trade.
16. An estimate that shows "pay in" never costs me a lead that I hold.

## Other rules
The owner has settled these:
- Neighbors are two relatives of one family who stand next to each other: ahead, behind, across the aisle or diagonally. Families don't trade.
- "An item counts toward one recipe only after it has been paid for" means both that it doesn't count before it's paid for, and that it never counts toward two.
- A line change has paid off when the basket gets through the new register sooner than it would have got through the old one, given what really happened in both lines afterward.
- If the mover then moves again or trades, the row is starred, and judges the choice of line as if they had stood still. So a starred row can read "missed closing" although its items were paid for, or give a ✓ to a basket that never was.
- The report supposes that a giver who stands ahead of either place kept whatever the mover later takes from them, in a split too. Those items and their price checks count in that line if the giver stays to pay, and leave with a giver who leaves it unpaid.
- But if such a giver steps out because the mover took their last item, the report supposes that they stayed and paid. Their payment and any coupon count in that line too.
- The marks foretell which card is completed.
- For every family, a basket that won't make it counts for nothing in the marks, the list, Tab and the race, which then says what the family needs. It counts again as soon as its estimate is no later than closing.
- A shopper can't see which items will need a price check. A check counts in the estimates from the moment that it's called.
- Face-up cards and pantries are public, to all three families alike.
- A family's time in the race is the estimate of the basket after which its own marks complete the ★. A basket that's still being filled doesn't count. A family with no time needs the items that the ★ would lack, given first call on whatever its fully marked cards leave.
- The race lists times first, soonest first, with the lower lane first in a tie. Then come the fewest items needed, and then You, Okafors, Parks. The first family leads, unless it has no time.
- While I lead, a trip or a switch that would leave me not leading reads like "~1:20 loses lead", in the color of "too late", in place of "pay in ~1:20". It's still allowed. "full", "too many items" and "too late" come before it.
- A trip for the ★ has just the items that the family needs, and no coupon. A family that has a time needs none.
- If another family leads, and no allowed trip for the ★ would take the lead, Tab and the computer families serve the ★ after all their other cards.
- A computer family takes the lead from another family whenever a trip for the ★, a switch or handing over a whole basket would do it, and chooses one that gives the soonest time. Only rescuing a basket from closing comes before this.
- Of several rescues, a computer family chooses one that leaves it leading, with the soonest time, whoever leads beforehand or if nobody does. Apart from rescues, it needn't guard a lead that it holds.
- In the report, a line change gets a ★ when its family wasn't leading just before it, was leading just after it, and went on to win that race. The report explains that mark just when some row has it.
- A split is a handover to a free relative, who joins the giver's line with just those items, in the order that they were picked. The giver keeps at least one item, and any coupon. Nothing comes off the shelves, and the computer families never split.
- Nobody cuts in: a split's taker joins the back of the giver's line.
- In the report, a split is a trade for the giver. It isn't a line change, and has no row.

The rest:
- The family that goes first changes each minute.
- A line holds 6 people. The fourth lane is the express lane, and its limit applies to switching and handing over too.
- Once the cashier has started on a basket, its owner can't switch or give items away. They can still take items, until their last one is scanned.
- A giver who is left with nothing leaves the line, and the family gets their coupon back. Each family has 3 coupons.
- Of like items in a basket, the first is handed over first. But a split of just what Tab picks leaves the giver's very first item, with its tag.
- The shelves are shared, and hold up to 3 of each good. Each minute, 7 of the 10 goods get one more.
- Five strangers are in line at the start, and one more may come in each minute, with never more than 6 in the store. They join the line that has the fewest people among those that will take their basket, never switch, and take nothing from the shelves.
- A bad price tag belongs to its item, so it causes a check at whichever register scans it.
- Cards are completed automatically at payment: the special first, and then the most valuable in the hand, or the one that's listed first in a tie.
- The marks take a family's baskets in the order of their estimates, with the lower lane first in a tie. One that's being filled comes last, and counts even if no line could sell it in time. After each basket, the face-up cards are completed as at payment, and each takes paid items first.
- What's left is shared among the other cards. The one that it brings nearest to complete has first call, or the one that's listed first in a tie. The shopping list, Tab and the computer families all go by the marks.
- If two families pay in the same second, the lower lane number is first. A new special goes at once to a family that has its ingredients: the payer, or else you, the Okafors and the Parks, in that order.
- A completed card goes to the bottom of its deck. Unused items and unpaid baskets score nothing, and a tie is a shared win.
- The report judges each line change by itself, with the basket as it was at that moment, even if the relative later moved again or handed items over. No item counts twice in one line. The row is starred if the mover moved again or traded before paying. Otherwise "Paid after" is when they really paid.
- The race is also shown under the rules, until the store closes.
- A key with Ctrl held doesn't end a look at another family, just as it doesn't skip the animation. Ctrl-H is Backspace, and does.
- An estimate gets its ★ whenever I'd be leading after that move, even if another basket holds the lead and this one would be too late.
- While I pick items to hand over, only the race and my relatives' estimates look ahead. The lines, the marks and the coupons stay as they are until Enter.
- Of the moves that take the lead equally soon, a computer family prefers a trip, in the lowest lane. While nobody leads, it makes no special effort to, apart from its choice of rescue.
- A race lasts until its ★ is made, so a card that comes round again is a new race.
- q quits at once until my first turn has been played, and in the report, even with the rules open over it. Everywhere else it asks, including after Esc has left the report. After closing, the question is "Go home without the closing report?" Any key but y is a no.
- While the terminal is too small to show the game, the only thing that the keys can do is quit.
- The same seed and the same keys give the same evening. Nothing is saved.
