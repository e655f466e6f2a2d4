# Reviews

## 2027-01-07, at 4c6227b
I read all the code and played the built program in a terminal. I tried splits with people behind the giver, baskets that are too late, shrinking the terminal in mid-choice, replaying, the last seed and bad arguments. I paired thousands of evenings that differ by one trade, and compared their reports. 160 sessions of random keys and resizes in the built program, and 300 random evenings through the screen with 523 splits, gave no panic. The longest report, of 17 rows, scrolled properly.

I found one bug. Each input below is a seed for `tmp/main --seed N` and the keys to type after Space has closed the rules. To reach the report, go on with `w` until closing, and press Enter.

### Bug: the report charges a line change for items that it never had
A relative switches lines, and later takes items from someone who stood ahead of their old place. If that giver then leaves the line, "If stayed" still includes those items and their price checks, while "Paid after" doesn't. The verdict can be reversed, and "Changes that paid" counts it.

| Seed | Keys | Dad's row says | It should say |
|-|-|-|-|
| 21 | `sptmo2` `se2` `md3` `hgdtmo` Enter `mg1` | 2:43*, if stayed 5:50, ✓ saved 3:07 | 2:43*, if stayed 2:22, ✗ lost 0:21 |
| 1239 | `sptmo2` `se2` `md4` `w` `hgd` Tab Enter `mg1` | 1:28, if stayed closed, ✓ beat closing | 1:28, if stayed 10:24, ✓ saved 8:56 |

- **In evening 21,** Gran switches away on turn 5, which leaves only the monk ahead of Dad's old place. The monk pays 2:06 after Dad's switch, and Inez takes 16 seconds over Dad's Eggs, which makes 2:22. With `w` in place of the handover, the report says so. With `w` in place of the switch as well, Dad has really paid within three minutes.
- **In evening 1239,** the trade is a split, made after Dad has paid for his Eggs. His row has no star, and the footnote says "Both times are for the same basket". With `w` in place of the split, the report gives 10:24.

Those are the right answers by both readings that the owner has settled in NOTES.md. In what really happened, the items were no longer ahead of Dad's old place. Had he stood still with his Eggs, they'd have left the line with Gran. NOTES.md's line that such an item "counts once in that line" describes what the program does, but here it goes against rule 6.

### For the owner to decide
These are gaps that README.md or NOTES.md names, and that can cost a player something.
1. **Should a split's taker stand right behind the giver?** The ticket says so, but the taker joins the back, which is the open question in NOTES.md. With seed 4 and `saMt$2` `sbec3` `w` `hgkt` Enter, the clown stands between Gran and Kit. Kit pays in ~2:45, where right behind Gran it would be ~2:29. The preview does show the longer time.
2. **Should taking a whole basket change the verdict on an earlier switch?** With seed 22 and `sptmo$1` `se1` `md2` `hgd` Tab Enter, Dad's row says "if stayed 3:26, ✗ lost 0:22". With `w` in place of the handover, it says "4:11, ✓ saved 0:23". The row is said to suppose that he stood still, yet it counts Gran's items and drops her payment and coupon.
3. **Should a basket that won't make it still mark the cards?** With seed 4, sixteen `w`s and `sbt3`, Gran "won't make it", but the Bruschetta is fully marked. So Bread and tomato are off the list, and Tab suggests a basket that no line can sell in time. Both are on the shelves, and the empty express lane would sell them in 26 seconds.

## 2027-01-07, at bcfe560
I looked where the review above didn't, and found no new bug. Its bug and its three questions are still open.

- **The screen, against a second program.** I wrote a checker that reads only the built program's screen, and played 120 whole evenings with it, by Tab, switches, handovers and splits. It worked out all three families' fully marked cards, lists and estimates, the race, the offers with their ★, which handovers are allowed, the race's previews, and the report's unused and unpaid items. They all agreed.
- **Colors.** In those evenings, the colors of the shoppers and their produce, the struck-out items and the leader's highlight were right. The leader still stands out with `NO_COLOR`.
- **The terminal.** I tried Ctrl-Z and `fg` with a half-filled basket, a hangup, a paste, mouse and focus reports, stray Ctrl keys, letters outside ASCII, other values of `TERM` and `LANG`, and sizes from 0 by 0 to 1000 by 24. None lost a turn or panicked, and the game uses no CPU while it waits for a key.
- **The computer families and Tab.** I followed the lead through 3,000 evenings in which I only waited, and 1,000 in which I sent Tab's basket to the quickest line. That raised the two questions below.

### For the owner to decide
NOTES.md names both gaps. The keys are typed after Space has closed the rules.
1. **While nobody leads, should a computer family choose the rescue that takes the lead?** The ticket says that it should, "as it does now", but it does so only while another family leads. NOTES.md allows that ("While nobody leads, it makes no special effort to"), though the question that the owner answered didn't mention it. With seed 761 and fourteen `w`s, Paul is rescued to line 1, where he pays in ~3:53, and the Parks still "need 1". Line 2 would have had him pay in ~1:41, and the Parks lead at ~2:20. If I go on waiting, they score 77, where line 2 gives them 92. A rescue that would have led was passed over in 10 of the 3,000 evenings.
2. **Should the game warn that a trip will cost me the lead?** A basket that's being filled is marked as if it were paid for last. With seed 299, type `s` Tab `2`, `s` Tab `3`, `s` Tab `3`, and `s` Tab. The Lasagna is fully marked, the race says "You ~2:08", and the Gazpacho still lacks a tomato. Press `3`, the quickest line, and the race says "You need 2", since the Gazpacho now comes first and takes the Lasagna's tomato. The only sign beforehand was that line 3 had no ★. Tab and the quickest line gave up my lead in 21 of the 1,000 evenings. The computer families don't guard against it either: a trip, a switch or a handover gave up their own lead in 207 of the 3,000.
