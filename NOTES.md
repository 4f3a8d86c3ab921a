# Notes

## Rules that must always hold
1. Nothing is made without a free card and all the parts it needs.
2. Every card is always in exactly one place.
3. Each missed delivery is traced back through the empty bins to the workshop where the wait began.
4. Changing my card count never makes stock appear or vanish.
5. Nobody else changes my workshop's plan, and nobody outside my game sees it.
6. Each shift runs once, and its results never change afterward.
7. A workshop whose output the change in sales didn't alter never shows an amplification above 0, whatever its batches and however plans changed.
8. Working out what would have happened, on steady sales or in a what-if, never changes the real game.
9. Nothing that a player is sent reveals the sales of a shift that hasn't run, except shift 1's.
10. A what-if on the plans that were really used gives exactly the real score.
11. In a score or a what-if, every miss and all stock are charged once, so the workshops' costs add up to the total, as do the shifts'.
12. Looking further ahead never changes what an earlier shift costs.
13. A what-if that rests on guessed sales says so, and the sales that it shows are those that it used.
14. No member ever has more than two what-ifs being worked out, and one that has ended never counts against them.

## Other rules
- If two workshops or causes cost a machine equally many minutes of waiting, a trace follows the later. If `filling_batch` and `changeovers` tie, the first is named.
- Only a customer's order counts as a delivery. A workshop that lacks parts waits, which shows as idle time.
- Shifts run at 02:00 in the game's time zone, in the night after each of Monday to Friday. The first day has to be within the coming year.
- A shift that the trainer runs by hand is an extra one. The next still runs when it was due.
- After an outage only one overdue shift runs, so players get a day to plan each. If it runs at noon or later, that's the next working day.
- Stores start full, and a rehearsal runs on the starting plans when a game is created. It has no debrief, but a trace can reach back into it, as shift 0.
- The clock stands still between shifts, so bins, batches and changeovers carry on where they were.
- A part's orders are spread evenly over the shift, and nothing is random.
- A batch that runs out of parts holds the machine. It ends early only if a new plan withdraws its cards.
- A part has one store. Customers draw on it first, and then the workshop whose machine has stood longest.
- Stock counts full bins that are in the store or on their way to it.
- Added cards start on empty bins. Surplus ones are withdrawn only once they're free.
- A plan is refused if it could jam the line: a part needs at least its batch, plus the most that anyone takes of it at once, less one, in cards.
- A plan stands until it's changed, even if its workshop is vacant. It can't be changed once the game is over.
- An invitation works once, and a new one replaces it. A member manages at most one workshop in a game.
- Deleting an account deletes the games that it trains, and leaves its workshops vacant.
- A what-if needs `plans`, even if it's empty. A stranger gets 404, and a game with no history 409, whatever fields are sent.
- If a what-if's `from_shift` and `through_shift` are both out of range, `through_shift` is named.
