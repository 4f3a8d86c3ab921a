# Notes

## Open questions
- **Where does a wait "begin" when two workshops share the fault?** Here it begins at the first workshop, going upstream, whose bin would have been late even if its machine had never stood waiting for parts.
- **Is a missed delivery made up later?** Here it's a lost sale. Only a customer's order counts as a delivery. A workshop that lacks parts waits, which shows as idle time.
- **Who sets up a game?** The spec names only players. Here anyone who signs up may create a game, and is its trainer.

## Rules that must always hold
1. Nothing is made without a free card and all the parts it needs.
2. Every card is always in exactly one place.
3. Each missed delivery is traced back through the empty bins to the workshop where the wait began.
4. Changing my card count never makes stock appear or vanish.
5. Nobody else changes my workshop's plan, and nobody outside my game sees it.
6. Each shift runs once, and its results never change afterward.
