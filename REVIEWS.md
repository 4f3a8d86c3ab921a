# Reviews

## 2027-01-08, after "Let a what-if look ahead"

**No bug found.** All of this was tried on the built server.

- 485 random games with changing plans, and 2,415 what-ifs back and ahead. Each shift's cost, `made`, `made_if_steady` and `amplification` agreed with a separate model, written after reading the code. Looking further changed no workshop's earlier costs. Traces were only checked for their order in time.
- The edges of `from_shift` and `through_shift`, odd JSON and names, time zones and first days, and README.md's first game.
- A stranger on each of a game's routes, a removed player, repeats, and 16 calls at once for one shift.
- Five chains of 40 workshops for 31 shifts, and then a kill and a restart. With 20 of the largest what-ifs at once, the last took 124 s, and logins, shifts and new games each took under 0.1 s.
- 41 overdue games, 30 of them the largest, with a kill partway through the night's job. Each ran one shift. A scratch build had saved them with an early first night.
- A second server on the same data is refused. So is a data file that's cut short after a clean stop. After a kill, the server starts with what's left, and logs that.

### For the owner to decide

These are gaps that README.md or NOTES.md already names, and each could hurt a player.

1. **A look-ahead can recommend a plan that makes the score worse, and its answer doesn't say that sales were assumed.** In the bicycle factory, set paint to white, red, black at 5/4 and run four shifts. Ask from shift 5 through 20. It gives 3,545 as things stand, and 2,975 with assembly's three bikes at 2/2, the best of 56 plans tried. On the real sales those cost 3,471 and 4,688. This is NOTES.md's open question. Using the real sales would give them away, but should the answer show the sales that it used? *Settled: it does now, as `assumed_sales`.*
2. **A player can pay for misses that another workshop's plan caused.** Over 5 shifts of the mill and shop in README.md's Limits, the shop pays 2,000 for 40 misses and the mill nothing. With 40 cards at the mill there are no misses. The other way around, a 52-minute steel with 1 card pays 6,750 for 135 misses in 20 shifts, when it feeds a 60-minute shop with 40 cards and 16 orders. With 40 cards of steel, 129 remain. The class's total is right either way. Is that enough, if players are judged by their own charge?
3. **A workshop can be starved for a whole game.** With the 3-card tube in Limits, a shop that needs 3 at once missed all 50 of its orders in 5 shifts. The mill is charged for them, as `too_few_cards`.
4. **One member can slow everyone's large what-ifs, or fill the memory.** Nothing limits how many they run at once, and one account's 50 large games took about 950 MB, 46 of them before any shift. *Since then, a member may run two what-ifs at once. The memory that games take stands.*

## 2027-01-08, a second look

**No bug found.** This looked where the review above didn't, again on the built server.

- **Who a miss is blamed on.** 1,047 random games of 6 shifts, with up to 14 workshops, changing plans, and 128 kills between shifts. All 184,818 misses had the workshop, cause and empty bins that a separate model works out from a log of the floor. Stock, idle time, every card's place and each workshop's charge agreed too. I wrote the model after reading the code, and changed it once to agree with it: a supplier's delays include the minute in which its bin is wanted.
- **Seats and accounts.** A replaced or used code, one left over from a refused seat, a player on the trainer's routes, a trainer who takes a seat, repeats after an unseating, a name that's taken again, both limits of 50, and deleting a game during eight other calls. A deleted account's games and seats go about 10 ms after its 204.
- **Older data.** 45 games from each of three earlier builds. Those from before prices, and from before the present rule for traces, kept their debriefs and played on. Those from before `made_if_steady` were deleted, as README.md says, and accounts were kept.
- **Size.** The largest game with 40-letter names and top prices, through all 31 shifts, its 3.7 MB debrief 40 times at once, and 492 random chains of 200 parts. No shift took over 0.6 s. Amplification was right in lines of 40 workshops whose sales multiply past any integer.
- **Full memory.** With a limit of 512 MB, large writes were refused, and a bicycle game could still be read and planned. It restarted after a kill. Deleting the large games' trainer freed the memory, even with a kill straight afterward.
- **The first night,** in every time zone and around each change of its clocks. 1,756 of 1,804 agreed with Python's. The rest were an hour apart, in Canada, Cuba, Morocco and Western Sahara. That's probably because my zone data (2025b) is older than the program's (2026f), which I couldn't confirm.

Not tried: a full disk, and the night's job at a real 02:00.

### For the owner to decide

README.md names both of these. The four above still stand.

1. **In the built-in factory, a player can cut their own charge by making the class do worse.** This is gap 2 above, with no special chain. Set paint to white, red, black at 5/4, and run 20 shifts: the class pays 3,471 with 4 missed, and wheels 607. With both of wheels' parts at 8/8, wheels pays 238 and the class 4,067. All 27 misses are charged to others, 25 of them to paint as `filling_batch`. And if only paint changes, to 40/40 in that order, welding is charged for 166 of the 169 misses, nearly all as `machine_busy`.
2. **Any member can learn the built-in factory's sales to come.** They create a game with only a `name`, and run its 20 shifts by hand. The last debrief's `ripple.orders` shows the rises in shifts 5 and 16 and the fall in 11, and what-ifs there let them tune a plan on the real sales. So in the default game, a look-ahead's guess at sales only misleads those who don't know this.
