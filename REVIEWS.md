# Reviews

## 2027-01-08, after "Let a what-if look ahead"

**No bug found.** All of this was tried on the built server.

- 485 random games with changing plans, and 2,415 what-ifs back and ahead. Each shift's cost, `made`, `made_if_steady` and `amplification` agreed with a separate model, written after reading the code. Looking further changed no workshop's earlier costs. Traces were only checked for their order in time.
- The edges of `from_shift` and `through_shift`, odd JSON and names, time zones and first days, and README.md's first game.
- A stranger on each of a game's routes, a removed player, repeats, and 16 calls at once for one shift.
- Five chains of 40 workshops for 31 shifts, and then a kill and a restart. With 20 of the largest what-ifs at once, the last took 124 s, and logins, shifts and new games each took under 0.1 s.
- 41 overdue games, 30 of them the largest, with a kill partway through the night's job. Each ran one shift. A scratch build had saved them with an early first night.
- A second server on the same data is refused. So is a data file that's cut short after a clean stop. After a kill, the server starts with what's left, and logs that.

### For the owner to decide

These are gaps that README.md or NOTES.md already names, and each could hurt a player.

1. **A look-ahead can recommend a plan that makes the score worse, and its answer doesn't say that sales were assumed.** In the bicycle factory, set paint to white, red, black at 5/4 and run four shifts. Ask from shift 5 through 20. It gives 3,545 as things stand, and 2,975 with assembly's three bikes at 2/2, the best of 56 plans tried. On the real sales those cost 3,471 and 4,688. This is NOTES.md's open question. Using the real sales would give them away, but should the answer show the sales that it used?
2. **A player can pay for misses that another workshop's plan caused.** Over 5 shifts of the mill and shop in README.md's Limits, the shop pays 2,000 for 40 misses and the mill nothing. With 40 cards at the mill there are no misses. The other way around, a 52-minute steel with 1 card pays 6,750 for 135 misses in 20 shifts, when it feeds a 60-minute shop with 40 cards and 16 orders. With 40 cards of steel, 129 remain. The class's total is right either way. Is that enough, if players are judged by their own charge?
3. **A workshop can be starved for a whole game.** With the 3-card tube in Limits, a shop that needs 3 at once missed all 50 of its orders in 5 shifts. The mill is charged for them, as `too_few_cards`.
4. **One member can slow everyone's large what-ifs, or fill the memory.** Nothing limits how many they run at once, and one account's 50 large games took about 950 MB, 46 of them before any shift.
