# Notes

## Rules that must always hold
1. A line is served strictly from the front, and anyone who joins it stands at the back, whether by a trip, a move or a split.
2. Nothing gives away a bad tag or a card that's still in a deck, to the player or to a computer family. Estimates use only visible baskets and posted speeds, the marks, the race and looking use only what every family can see, and the computer families know no more than the player.
3. An item counts only after it has been paid for, and toward one recipe at most.
4. Moving, handing over and splitting never lose or copy an item. An action that's refused or canceled changes nothing, and doesn't use up the turn.
5. Every family gets the same number of turns, and nothing is sold after closing.
6. If everyone waits, and no price check, new card or rival steps in, the fully marked cards are just those that get made by closing. No item is marked on two cards.
7. If everyone waits, and no price check or newly drawn card steps in, the leader takes the ★ card in just the second shown. If nobody leads, nobody takes it.
8. What the player is shown before an action is what the race shows just afterward. So an estimate that says "pay in" never costs them a lead that they hold.
9. The closing report tells the truth about what would have happened if the mover had stayed. So what a mover later takes from a relative changes neither time in their row, if everyone makes the same moves and there's no other trade.

## Other rules
These are the ones that neither SPEC.md nor README.md gives.

### The evening
- The same seed and the same keys give the same evening. Nothing is saved.
- The family that goes first changes each minute.
- The shelves are shared, and hold up to 3 of each good. Each minute, 7 of the 10 goods get one more. Only a relative's trip takes from them.
- Five strangers are in line at the start, and one more may come in each minute, with never more than 6 in the store. They join the line that has the fewest people among those that will take their basket, and never move.
- Of two baskets that are paid for or due in the same second, the one in the lower line is first. That goes for payment, the marks and the race.

### Items
- A bad tag belongs to its item, so it causes a check at whichever register scans it.
- Of like items in a basket, the first is handed over first. But a split of just what Tab picks, even if it's typed out, leaves the giver's very first item, with its tag.

### Cards and marks
- At payment, the ★ card is completed first, and then the most valuable in the hand, or the one that's listed first in a tie. A completed card goes to the bottom of its deck.
- A new ★ card goes at once to a family that has its items: the payer, or else the player, the Okafors and the Parks, in that order.
- In the marks, a basket that's being filled comes last, and counts even if no line could sell it in time. After each basket, the face-up cards are completed as at payment, and each takes paid items first.
- What's left is shared among the other cards. The one that it brings nearest to complete has first call, or the one that's listed first in a tie.

### The race
- A race lasts until its ★ card is made, so a card that comes round again is a new race.
- A family's time is the estimate of the basket after which its marks complete the ★ card. A basket that's still being filled doesn't count.
- A family with no time needs the items that the ★ card would lack, given first call on whatever its fully marked cards leave. A trip for the ★ card has just those items and no coupon, and counts only if the store allows it. A family that has a time needs none.
- The race lists times first, soonest first. Then come the fewest items needed, and then You, Okafors, Parks. Nobody leads without a time.
- The race is also shown under the rules, until the store closes.
- An estimate gets its ★ even if another basket holds the lead and this one would be too late.
- "loses lead" has the color of "too late". "full" and "too many items" come before both.
- While the player picks items to hand over, the lines, the marks and the coupons stay as they are until Enter.

### The computer families
A computer family does the first of these that it can. To rearrange is to move a relative or hand over a whole basket.
1. It rearranges to rescue a basket from closing. Of several rescues, it chooses the one that leaves it leading soonest, if any does, whoever leads beforehand or if nobody does.
2. It takes the lead from another family, by a trip for the ★ card or by rearranging, with the soonest time. In a tie it prefers a trip, in the lowest line. Apart from rescues, it needn't guard a lead that it holds, or seek one while nobody leads.
3. It rearranges to save more than a minute on a basket that will then make it.
4. It sends a free relative with a basket that Tab would suggest from its marks, and that will make it. It adds a coupon if the cashier takes at most 30 seconds over one, or in the last six minutes.
5. It rearranges for a smaller saving: the Okafors for at least 20 seconds, and the Parks for any.

### The closing report
- In a row with no asterisk, "Paid after" is when the mover really paid. A row with one can read "missed closing" although its items were paid for, or give a ✓ to a basket that never was.
- A line change took the lead if its family wasn't leading just before it, and was just after it. The report explains the ★ just when some row has one.

### Keys
- A key with Ctrl held neither skips the animation nor ends a look at another family. Ctrl-H is Backspace, and does both.
- `q` quits at once in the report, even with the rules open over it, but asks again once Esc has left the report. After closing, the question is "Go home without the closing report?" Any key but `y` is a no.
- While the terminal is too small to show the game, the only thing that the keys can do is quit.
