# Notes

## Open questions
SPEC.md is a short brief, so these are decisions that the owner may want to change.
- **Who are neighbors?** Two relatives of one family who stand next to each other: ahead, behind, across the aisle or diagonally. Families don't trade.
- **What does "an item counts toward one recipe only after it has been paid for" mean?** Both readings hold: not before it's paid for, and never toward two.
- **When has a line change paid off?** When the basket gets through the new register sooner than it would have got through the old one, given what really happened in both lines afterward.
- **What can't a shopper see?** Which items will need a price check. A check counts in the estimates from the moment that it's called.

## Rules that must always hold
1. Nobody is served before someone who is ahead of them in the line.
2. Anyone who joins a line, or switches to it, stands at the back.
3. A waiting estimate uses only the baskets that I can see and the speeds that are posted. The computer families know no more than I do.
4. An item counts only after it has been paid for, and toward one recipe at most.
5. Moving and handing over never lose or copy an item, and a move that's refused costs me nothing.
6. The closing report tells the truth about what would have happened if I had stayed.
7. Every family gets the same number of turns, and nothing is sold after closing.
