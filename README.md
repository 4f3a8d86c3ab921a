# Cards That Pull Parts

This is a factory game for a manufacturer's new hires, served over HTTP. A trainer creates a game, and gives each player one workshop in a branching supply chain. Players plan by day, and the service runs a shift each night. The next morning's debrief shows them what their plans did to stock, idle time and deliveries, in their own workshop and in everyone else's.

## How the game works

Parts are made and moved in *bins*, and every bin carries a *card*. Full bins wait in the part's store. When a customer or another workshop takes one, its card goes back to the workshop that makes the part. There the card is *free*, and is permission to fill one more bin. So a sale pulls parts up the whole chain, and each card goes around this loop:

    free -> in work -> shipping -> stocked -> returning -> free

A workshop has one machine, which can only fill a bin if it has a free card and all the parts that go into it. Switching the machine to another part is a *changeover*, and takes time. A player's *plan* makes three choices for their workshop:

- **How many cards each part has.** More cards keep more bins in stock, which costs money. With too few, the store runs empty.
- **Each part's batch.** The machine doesn't start on a part until that many of its cards are free, and then fills that many bins in a row. Larger batches mean fewer changeovers, but cards wait longer.
- **The order of the parts.** The machine goes around that order to the next part that has a batch of free cards and the parts for one bin. Some changeovers take longer than others.

A customer who finds the store empty is a *missed delivery*, and that sale is lost. Stock and misses both have a price, and the class plays for the lowest total [cost](#the-score). A [what-if](#what-if) tells a player what other plans would cost, without changing the game.

## Running it

    stet build
    tmp/main

The server listens on `HOST` and `PORT` (127.0.0.1:8080), and keeps its data in the folder `DATA` (data). If you have data from an earlier version, read [Upgrading](#upgrading) first.

## A first game

Leave the server running, and paste these lines into another shell. They need Python 3, and curl 7.82 or later. `as` sends a request as a member, and `field` picks one value out of the answer.

    api=127.0.0.1:8080
    as() { token=$1; shift; curl -s -H "Authorization: Bearer $token" "$@"; }
    field() { python3 -c 'import json, sys
    value = json.load(sys.stdin)
    for key in sys.argv[1:]: value = value[int(key) if key.isdigit() else key]
    print(value)' "$@"; }

Tess, the trainer, creates a game on the built-in bicycle factory, and invites Ann to run the paint shop.

    tess=$(curl -s $api/join --json '{"name": "tess", "password": "a long password"}' | field token)
    ann=$(curl -s $api/join --json '{"name": "ann", "password": "another password"}' | field token)
    game=$api/games/$(as $tess $api/games --json '{"name": "March intake"}' | field id)
    as $tess -X POST $game/workshops/paint/invitation | as $ann $api/seats --json @- | field workshop

The shop starts out painting from dark to light, but the other way takes less cleaning. Before any shift has run, Ann [tries that](#looking-ahead) on the first four. They would cost 1,094 as things stand, and 677 her way.

    plan='{"order": [
      {"part": "white-frame", "cards": 5, "batch": 4},
      {"part": "red-frame", "cards": 5, "batch": 4},
      {"part": "black-frame", "cards": 5, "batch": 4}]}'
    as $ann $game/what-if --json '{"from_shift": 1, "through_shift": 4, "plans": {}}' | field cost
    as $ann $game/what-if --json '{"from_shift": 1, "through_shift": 4,
      "plans": {"paint": '"$plan"'}}' | field cost

So she sets that plan, and Tess runs the first shift without waiting for the night.

    as $ann -X PUT $game/workshops/paint/plan --json "$plan" | field order
    as $tess $game/shifts --json '{"shift": 1}' | field shift

[The debrief](#the-debrief) is long, so Ann looks at three things in it. Workshops are counted from 0, and paint is number 3.

    as $ann $game/shifts/1 | field misses
    as $ann $game/shifts/1 | field workshops 3 minutes
    as $ann $game/shifts/1 | field workshops 3 stock 0 minutes_empty

- The list of misses is empty, so every customer got a bike.
- Her machine spent 281 minutes making, 161 changing over and only 38 waiting for cards. It has little time to spare if sales rise.
- The store of black frames was empty for 94 minutes, and assembly can't start a black bike without one. More cards or other batches might shorten that, and a what-if would tell her whether it's worth the cost.

## Routes

| Route | Who | What |
|-|-|-|
| `POST /join`, `POST /login` | Anyone | Takes `name` and `password`, and returns a `token` |
| `POST /logout`, `DELETE /me` | A member | Ends the session, or the account |
| `POST /games` | A member, who becomes its trainer | Takes `name`, and optionally `shifts` (20), `time_zone` (UTC), `first_day` (today) and `chain` |
| `GET /games` | A member | The games that they train or play in |
| `GET /games/:game` | Its trainer and players | The chain, its managers, and when the next shift runs |
| `DELETE /games/:game` | The trainer | Deletes it |
| `POST /games/:game/workshops/:workshop/invitation` | The trainer | Returns a `code` for a vacant workshop |
| `POST /seats` | A member with a `code` | Makes them that workshop's manager |
| `DELETE /games/:game/workshops/:workshop/manager` | The trainer, or that manager | Leaves it vacant |
| `GET /games/:game/workshops/:workshop` | Trainer and players | Its plan, and where each of its cards is |
| `PUT /games/:game/workshops/:workshop/plan` | Its manager, or the trainer if it's vacant | Sets the plan from the next shift on |
| `POST /games/:game/shifts` | The trainer | Runs the next `shift` now |
| `GET /games/:game/shifts/:number` | Trainer and players | The debrief |
| `GET /games/:game/score` | Trainer and players | What the shifts so far have cost |
| `POST /games/:game/what-if` | Trainer and players | What they would have cost on other `plans`, starting at `from_shift`. With `through_shift`, it runs on to that shift |

A refusal has an `error` code and a `message`, and the `field` at fault if there is one.

## The debrief

Every quantity is in bins, and a shift has 480 minutes.

- `deliveries` has what customers ordered, and how much was delivered or missed.
- `workshops` has each one's stock, and its minutes of making, changing over, waiting for parts and waiting for cards.
- `ripple` goes upstream, tier by tier, and shows [how a change in sales grew](#amplification).
- `misses` follows each missed delivery through the `empty_bins` to the workshop that it `began_at`, with a `cause`:

| Cause | The bin would have been late |
|-|-|
| `too_few_cards` | even if its card had never waited |
| `machine_busy` | just from waiting while other bins were made |
| `changeovers`, `filling_batch` | once its waits for changeovers and for a full batch of cards are added. The longer is named |

If none of those made it late, the machine stood waiting for parts. Each minute of that wait is traced in the same way, from the supplier's bin, and the miss goes to the workshop and cause that the most minutes lead to. A supplier's bin is shown as `wanted` in the last of those minutes.

### Amplification

For each workshop, `ripple` lists what it `made` in each shift so far. `made_if_steady` is what it would have made had every part's sales stayed at shift 1's, from the same opening state and on the same plans in each shift. A shift's *change in output* is the first less the second. Its *sales* are the bins of the workshop's parts that go into that shift's orders.

`amplification` is the highest change in output less the lowest, divided by the highest sales less the lowest. It's given to a tenth, and a half rounds up. So if sales went 8, 8, 9, 9, and a forge made 0, 20, 0, 20 where it would have made 0, 20, 0, 4, it gets 16.

| `amplification` | Means |
|-|-|
| above 1 | The change grew on its way to this workshop |
| 1 | Its output moved by as much as its sales |
| 0 | The change didn't alter how many bins it made in any shift, however uneven its batches or plans made them. A figure under 0.05 also shows as 0 |
| null | Its sales haven't changed, or so little that `sales_swing_percent` is 0 |

0 isn't always good news. In the untouched bicycle factory every workshop gets 0, because the paint shop can't keep up and the extra orders are lost.

`sales_swing_percent` and `output_swing_percent` are the highest shift less the lowest, over the average. The swing in output includes what batches and new plans cause by themselves.

## The score

**A class plays for the lowest total `cost`.** Stock and missed orders both cost something, at the prices that the game shows for each part.

- A workshop pays for the stock of the parts that it makes. In each shift, that's each part's exact average stock times its `stock_price`, added up and then rounded once, with a half going up.
- A miss costs the `miss_price` of the part that the customer ordered, and is charged to the workshop where it began.
- The rehearsal is free.

The score has `ordered`, `missed`, `cost`, each shift's cost in `by_shift`, and the `workshops` in the chain's order. Each of those has its `name`, `stock_cost`, `miss_cost`, their sum `cost`, `by_shift`, and the `misses` that began there, by cause.

### What if

**A what-if, rather than your workshop's own charge, tells whether your change helped.** New batches at assembly can cause misses that all begin elsewhere, and are charged there. So replay the game on the plan that you had before, and compare the totals. Here Ann finds that her first shift cost 158, and would have cost 207 on the paint shop's starting plan.

    as $ann $game/score | field cost
    as $ann $game/what-if --json '{"from_shift": 1, "plans": {"paint": {"order": [
      {"part": "black-frame", "cards": 5, "batch": 4},
      {"part": "red-frame", "cards": 5, "batch": 4},
      {"part": "white-frame", "cards": 5, "batch": 4}]}}}' | field cost

Without a `through_shift`, the answer is the score that the game would have now, had those workshops used those plans in every shift from `from_shift` on. Anyone in the game may ask about any workshops, even once it's over, and nothing is saved.

- Earlier shifts stand as they were, and the replay goes on from the cards and stock that they left.
- Sales are the real ones, and every other workshop uses the plan that it really had in each shift. A plan that's set for tonight plays no part.
- An unknown workshop, a plan that would be refused, or a `from_shift` that hasn't run gets 400.

### Looking ahead

With a `through_shift`, a what-if answers with the score once that shift has run, as in [the first game](#a-first-game). Shifts that have run are replayed as above. Those ahead go on from the cards and stock that the replay left, and are charged like any other.

- **Customers go on ordering what they did in the latest shift,** or shift 1's sales before any has run. The real sales to come are secret, even when the trainer asks, so if they change, the real score can differ from the answer.
- In a shift ahead, each workshop uses the plan that's set for tonight. From `from_shift` on, one that's named in `plans` uses the plan given there.
- `through_shift` is from 1 to the game's last shift, and not before the latest that has run. `from_shift` is then any shift from 1 to `through_shift`. Anything else gets 400.

A shift's sales are *known* if it has run, or if it's shift 1. An answer that covers any other shift also has `assumed_sales`, even if the real sales turn out the same. Other answers don't, and nor does the score.

    "assumed_sales": {"first_shift": 5, "orders": {"white-bike": 10, "red-bike": 10, "black-bike": 10}}

`first_shift` is the first whose sales aren't known, and `orders` is what was supposed for each part, in that shift and each later one. A part with none is left out, so `orders` may be empty.

**Looking ahead favors plans that leave no room for a rise in sales.** In the bicycle factory, set paint light to dark and run four shifts. From shift 5 through 20, a what-if gives 3,545 as things stand, and 2,975 with assembly's three bikes at 2 cards and a batch of 2. That looks like a saving, but it supposes 10 of each bike to the end. On the real sales, that plan costs 4,688 against 3,471.

## A chain of your own

Pass a `chain` shaped like [src/bicycles.json](src/bicycles.json), with suppliers listed before the workshops that they supply. Names have lower-case letters, digits and hyphens. A part has a `name` and `minutes_per_bin`, and may have:

| Field | Default | Meaning |
|-|-|-|
| `needs` | none | The bins of other workshops' parts that one bin takes |
| `travel_minutes` | 5 | Each way, between the maker and the part's store |
| `changeover_minutes` | 0 | To set the machine up for this part |
| `changeover_from` | none | Other times for that, by the part that was made before |
| `sales` | none | Orders in shift 1, 2 and so on. The last figure repeats |
| `cards`, `batch` | 10, 1 | The starting plan |
| `stock_price` | 1 | For holding one bin for a whole shift. A whole number from 0 to 1,000 |
| `miss_price` | 50 | For each missed order. A whole number from 0 to 100,000 |

A game has at most 31 shifts, 40 workshops and 480 orders a shift. A workshop makes up to 5 parts, each with up to 40 cards, and needing up to 10 bins each of 5 others.

## Limits

- **Anyone who can reach the service can sign up, which suits only a company's own network.** One account may train 50 games and play in 50. The largest game takes 35 to 45 MB of memory, where a bicycle factory takes under 1 MB. Eleven of the largest filled a server that was limited to 512 MB. Each of their shifts holds up other changes for half a second.
- **A what-if runs every shift that it scores,** whatever its `from_shift`. That takes 20 ms for all of the bicycle factory, and about 15 s and 10 MB for all of the largest game, even before its first shift. It holds up no change and no shift, but what-ifs share the processor, and one that isn't done in 5 minutes gets 504.
- **A member may have two what-ifs being worked out at a time,** counting all their games, logins and connections. A further one gets 429, `too_many_what_ifs`, without waiting, unless it would be refused for another reason. One stops counting when its work ends, whether it was answered, ran out of time or was abandoned. So a script that waits for each answer never gets the 429. Hanging up usually ends the work at once, but one that's abandoned just as it's sent may run to its end. Nothing limits how many members ask at once.
- **The built-in factory's later sales aren't secret.** Any player can create a game of their own on it, and run it to the end. A trainer who wants them secret has to pass a chain.
- **Scarce parts go to whoever can use them at once,** and aren't kept for whoever has waited longest. So a part can go unmade for a whole game. If a 5-minute tube has 3 cards and 48 orders, a shop that needs 3 at once never gets them.
- **A trace goes by the late bin's own delays,** and ignores what a shortage did to the bins around it. So it can name a workshop whose mending wouldn't end the misses, upstream or down:
  - A mill has 1 card for a 15-minute tube. A shop makes two parts from it (15 minutes, a changeover of 10, 2 cards, a batch of 2, 12 orders each). Every miss is the shop's `filling_batch`, though it misses nothing once the mill has 40 cards.
  - A shop with 40 cards takes an hour a bin, and waits 2 minutes for each bin's steel. At 16 orders a shift every miss goes to the steel, though nearly all remain with ample steel.
- **A wait for parts has one origin.** A supplier's bin is judged in each minute of the wait, and the most minutes decide, even if something else started it.
- **A trace can name a surplus card,** if that's next in line for the store, though it will be withdrawn when it gets back. The workshop and cause are the same either way.

## Upgrading

- **Games from a version whose debriefs had no `made_if_steady` are deleted at the first start.** Accounts are kept.
- A game that was saved before there were prices is scored at 1 and 50 for every part. A what-if on it gets 409, `no_history`.
- Going back to an earlier version takes a backup.

## What's proved, and what's tested

`stet prove` checks the proofs, which hold for every input. `stet test --scripts` runs the tests, which only try some.

The proofs are about calls that return, so they don't rule out a panic unless they say so. They trust the library's sign-in and store. Those about cards, bins and misses cover the running of a shift, and not what it's given or what's done with its result. Each subject has parts that are [only tested](#only-tested).

### Proved

Cards and bins:
- A bin is started only with a free card and all the parts it needs in store, and it takes that card and exactly those parts. No other code can start one.
- A machine has one bin in work at a time, and ships that same bin when its time is up. Nothing else adds to the stock once a game is created.
- Over a whole shift, a part's stock changes by just the bins that were finished, sold or put into other bins. The shift's report has those figures.
- Every card is always in exactly one place: free, in work, shipping, stocked, returning or withdrawn.
- Adding or withdrawing cards leaves the stock as it was.

Missed deliveries:
- Each of a shift's orders is sold, or else finds the store empty and gets exactly one trace, which starts at that part and minute.
- Each step of a trace looks at the next card in line for the store, and there always is one.
- Every minute that a free card waits is put down to something that was true at the time. A supplier is named only if the machine stood idle while that supplier's store had too little for it.
- A step ends the trace if the bin would have been late even without its waits for parts. Otherwise it goes on to a supplier, and there always is one. This judges one bin, so mending the workshop that's named may not end the misses (see [Limits](#limits)).

Stored data, for every route and job:
- Only a workshop's manager changes its plan, or the trainer while it has none.
- A player becomes a manager only by using up the trainer's invitation. Only that player or the trainer can make the workshop vacant again.
- Shifts run once, in order and never past the game's end. Their reports and the game's setup never change until it's deleted, and only a shift moves cards.

Who sees what:
- Only a game's trainer and players can read its chain, plans, cards and reports. The service also reads them itself, to run the night's shift and to check the game's length.
- The chain that routes read, the score and what-ifs included, has no sales to come except shift 1's, which players see from the start. A later shift's sales are first read to run it.

Amplification:
- A workshop whose `made` equals its `made_if_steady` never shows an amplification above 0.

The score:
- In each shift, a workshop is charged for the stock of just the parts that it makes, rounded once with a half going up. No part is left out or charged twice.
- Each miss in a shift's report is charged once, at the price of the part that was ordered, to the workshop at the end of its trace.
- Each workshop's cost is the sum of its own charges. The workshops' costs add up to the game's, and so do the shifts'.
- A what-if has a cost for each shift that it's asked for, and they add up in the same way. Shifts that ran before `from_shift` keep their totals.
- If two what-ifs on an unchanged game differ only in `through_shift`, they give the same total for each shift that both cover.
- A what-if has assumed sales just when it goes past the known shifts. They start at the first that isn't known, and from there on they're the orders in the chain that it runs on. That supposes that no two parts share a name.
- Asking for the score or a what-if saves nothing.

The limit on what-ifs:
- A what-if is only worked out while it holds one of the library's slots.

### Checked at run time

- The proofs about a shift suppose that it starts from a floor and plans that are as src/audit.stet describes, and they show that it leaves the floor so. That's checked as each shift begins, and the shift doesn't run otherwise.
- Each what-if checks that its chain has no sales to come, which the proof about its assumed sales supposes.
- The rules on stored data are also checked on every change. The limits of 50 games and 50 seats are only checked.

### Only tested

None of this is proved. Many of these tests run on generated chains, which are either small and busy, or go up to every limit. Those for the observer have at most 10 workshops, and those that go through the routes at most 6.

Cards and bins:
- A shift is given the right plans and cards, a new plan takes effect, and the result is saved.
- New floors and accepted plans pass the check that a shift begins with.
- Batches and changeovers take the right time, and a debrief has the right figures for its shift.
- No accepted plans jam the line: once orders stop, every store gets stock again. A wide chain is only watched for ten shifts. While orders go on, a part can be starved of a scarce supply.

Missed deliveries:
- A minute gets the right reason when two apply, the right supplier is followed, and the steps are joined into the trace that's reported. So which workshop a miss is finally charged to is tested, and not proved.
- Each miss has the cards, the origin and the cause that an observer works out from a minute-by-minute log of the floor.
- In lines that are built with one workshop far too slow, every miss names it, though the others each cost it a few minutes.

Requests and stored data:
- Valid requests are accepted, and a chain in which two parts share a name is refused.
- A code has to match its invitation, nobody is invited to a workshop that has a manager, and only the trainer runs a shift by hand.
- Shifts keep to the nightly schedule, with and without an outage, and come out the same through crashes and disk faults.
- On the built server, a game that was saved before there were prices carries on.

Who sees what:
- Nothing that a player is sent depends on sales to come. That's tried on every route for one game, and on the game, its workshops, debriefs, score and what-ifs, back and ahead, for generated ones.
- Those tests are all that covers the two places that hold every shift's sales, `POST /games` and src/access.stet. Nothing checks whether the sales leak through how long a reply takes.

Amplification:
- On generated games with changing plans, `made`, `made_if_steady` and `amplification` agree with two more plays of the game, on its own sales and on steady ones.
- After each shift, the real cards, stock and traces are those of a play that works out no such figures.

The score:
- The average stock that's charged is right, and so are the counts of orders and of misses by cause, and how a workshop's cost is split by shift.
- The routes use the right reports, plans and shift numbers, and send the assumed sales.
- A what-if's costs are those that the game would really have had. On generated games, one on the plans that were really used gives the real score, and one on other plans gives the score of a second game that was played on them.
- A what-if that looks ahead gives the score that the game later has on those plans, if its sales don't change. Any what-if gives the score of a game that's played on the `assumed_sales` that it shows, or on the real sales if it shows none.

The limit on what-ifs:
- Each member has two slots, on all cores together, and gets them back. On the built server, a member's third what-if is refused while two run, their other requests and another member's what-if go on, and one that's answered or abandoned stops counting. No test waits 5 minutes for one to run out of time.
- On the built server, another game goes on while a what-if looks ahead or back on the largest chain. test/what_if.stet runs 4 shifts of that chain, and slow/what_if.sh all 31.
