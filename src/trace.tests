import ./chain { Chain, Need }
import ./floor { Activity, Floor }
import ./observer { Observer }
import ./samples { Drawn, SampleGame, Scale, Sketch, Small, game_of, layout_of, plan_of }
import ./shift

// Returns each different path and cause among the misses of a chain's first shift.
fn findings(workshops: [Str]) -> List<Text> {
  var game = game_of(workshops)
  misses = game.run_shift().misses
  Set.of(misses.map(miss => describe(game.chain, miss))).keys().sorted()
}

fn describe(built: Chain, miss: Trace) -> Text {
  "{miss.bins.map(bin => built.parts[bin.part].name).join(" < ")}: {miss.cause.name}"
}

test "a workshop's own miss names its cause" {
  expect findings([`{"name":"a","minutes_per_bin":60,"cards":1,"sales":[8]}`])
    == ["a: too_few_cards"]
  expect findings([`{"name":"a","minutes_per_bin":60,"cards":5,"sales":[16]}`])
    == ["a: machine_busy"]
  expect findings([
    `{"name":"a","minutes_per_bin":1,"travel_minutes":35,"cards":4,"batch":4,"sales":[8]}`,
  ]) == ["a: filling_batch"]

  slow_to_change = `"minutes_per_bin":1,"changeover_minutes":100,"cards":2,"sales":[8]}`
  expect findings([`{"name":"a",` + slow_to_change + `,{"name":"b",` + slow_to_change])
    == ["a: changeovers", "b: changeovers"]
}

test "changeovers are named if the machine has time enough without them" {
  // Making takes 400 minutes of the shift, and changing over would take another 200.
  settings = `"minutes_per_bin":20,"changeover_minutes":10,"cards":4,"sales":[10]}`
  expect findings([`{"name":"a",` + settings + `,{"name":"b",` + settings])
    == ["a: changeovers", "b: changeovers"]
}

test "a miss is followed up the branch that starved it, past the workshops that only waited" {
  expect findings([
    `{"name":"frame","minutes_per_bin":5}`,
    `{"name":"hub","minutes_per_bin":60,"cards":3}`,
    `{"name":"wheel","minutes_per_bin":5,"cards":3,"needs":{"hub":1}}`,
    `{"name":"bike","minutes_per_bin":5,"cards":3,"needs":{"frame":1,"wheel":1},"sales":[24]}`,
  ]) == ["bike < wheel < hub: machine_busy"]
}

test "a supplier that's always just in time isn't blamed, though its store is always empty" {
  expect findings([
    `{"name":"hub","minutes_per_bin":20,"cards":1}`,
    `{"name":"wheel","minutes_per_bin":30,"cards":4,"needs":{"hub":1},"sales":[24]}`,
  ]) == ["wheel: machine_busy"]
}

test "a minute's wait for parts doesn't pass a slow workshop's misses on to its supplier" {
  // Each blade takes an hour, and waits one minute for its steel.
  expect findings([
    `{"name":"steel","minutes_per_bin":51,"cards":1}`,
    `{"name":"blade","minutes_per_bin":60,"cards":3,"needs":{"steel":1}}`,
    `{"name":"knife","minutes_per_bin":5,"cards":3,"needs":{"blade":1},"sales":[16]}`,
  ]) == ["knife < blade: machine_busy"]
}

test "a minute's changeover isn't named for a supplier whose machine is far too slow" {
  slow = `"minutes_per_bin":60,"changeover_minutes":1,"cards":3}`
  found = findings([
    `{"name":"blade",` + slow + `,{"name":"handle",` + slow,
    `{"name":"knife","minutes_per_bin":5,"cards":3,"needs":{"blade":1,"handle":1},"sales":[16]}`,
  ])
  expect found.size > 0 and found.all(miss => miss.ends_with(": machine_busy"))
}

test "a supplier is found after it has caught up, in a later shift" {
  built = layout_of([
    `{"name":"hub","minutes_per_bin":1,"travel_minutes":100}`,
    `{"name":"wheel","minutes_per_bin":1,"travel_minutes":60,"needs":{"hub":1},"sales":[48]}`,
  ]).to_chain()
  var game = SampleGame(built, [plan_of([(0, 1, 1)]), plan_of([(1, 3, 1)])])

  // The only hub is taken at 64, 265 and 466. The wheel that's begun then is shipping until 527.
  expect game.run_shift().misses[0] == Trace {
    bins: [
      EmptyBin { part: 1, card: 3, emptied_at: 24, wanted_at: 484 },
      EmptyBin { part: 0, card: 1, emptied_at: 265, wanted_at: 465 },
    ],
    cause: :too_few_cards,
  }
}

// Returns the part and cause that a card's trace ends at, after a minute for each of these lists.
fn followed(minutes: [List<(PartId, Cause)>]) -> (PartId, Cause)? {
  built = samples.mill_and_assembly().to_chain()
  var delays = Delays {}
  for endings in minutes {
    traces = endings.map(((part, cause)) => {
      Frozen.of(Trace { bins: [EmptyBin { part, card: 1, emptied_at: 0, wanted_at: 0 }], cause })
    })

    delays.add_minute(built, :lacking(one_for_each_blame(traces, built)))
  }

  delays.upstream.map(found => (found.origin().part, found.cause))
}

test "of several suppliers, the trace follows the one that was waited for longest" {
  tube: (PartId, Cause) = (0, :machine_busy)
  rim: (PartId, Cause) = (1, :machine_busy)
  bike: (PartId, Cause) = (2, :machine_busy)
  expect followed([[rim], [rim], [bike, rim], [bike]]) == rim

  // In a tie, it's the one that came last.
  expect followed([[rim], [rim], [bike, rim], [bike], [bike]]) == bike

  // A workshop's parts count together, but each minute only once.
  expect followed([[tube], [tube], [rim], [bike], [bike]]) == rim
  expect followed([[bike], [bike], [tube, rim]]) == bike

  // Its causes count apart.
  expect followed([[rim], [rim], [(1, :changeovers)]]) == rim
}

type Fault = slow_machine | one_card
type Pace = Int where 120 <= it <= 240
type SoundWorkshops = List<(Small, Small)> where 1 <= it.size <= 3

// Part number `at` of a line, which needs one bin of the part before it.
fn link(at: Int, minutes: Int, travel: Int, cards: Int, sales: Int = 0) -> Text {
  needs = if at == 0 { "" } else { "\"p{at - 1}\":1" }
  """
    \{"name": "p{at}", "minutes_per_bin": {minutes}, "travel_minutes": {travel}, "cards": {cards},
      "needs": \{{needs}}, "sales": [{sales}]}
    """
}

// The answer is known from how the line is built, whatever rule a trace goes by. Its second
// workshop makes a bin every `pace` minutes, which is at most half of what's ordered. Each other
// one adds a few minutes to every bin.
test "the workshop that holds a line back is named, and not those that cost it a few minutes" (
  fault: Fault,
  pace: Pace,
  supplier_late_by: Small,
  spare_cards: Small,
  downstream: SoundWorkshops,
) {
  // The supplier's only bin comes back just after it's next wanted.
  var line: List<Text> = [link(0, pace - 2 + supplier_late_by, 1, 1)]
  line.push(match fault {
    :slow_machine => link(1, pace, 1, 1 + spare_cards)
    :one_card => link(1, pace - 100, 50, 1)
  })

  for at, (minutes, cards) in downstream {
    line.push(link(2 + at, minutes, minutes, cards, if at == downstream.size - 1 { 8 } else { 0 }))
  }

  var game = game_of(line.map(part => part[..])), misses = List<Trace>()
  for _ in 1..=6 { misses.append(game.run_shift().misses) }

  expect misses.size > 0
  for miss in misses {
    // In the rehearsal the full stores are drawn down at once, so a bin may be wanted back sooner
    // than any machine could fill it.
    bin = miss.origin()
    is_rushed = bin.emptied_at < 480 and bin.wanted_at < bin.emptied_at + pace + 2
    cause: Cause = if fault is :one_card or is_rushed { :too_few_cards } else { :machine_busy }
    expect (bin.part, miss.cause) == (1, cause)
  }
}

// What someone walking the floor saw at the end of a minute.
data Sighting { stocked: List<List<Int>>, activities: List<Activity> }

test "every trace agrees with what was seen on the floor at the time" (sketch: Sketch) {
  drawn = sketch.draw(each(Scale.all))
  built = drawn.chain
  var floor = Floor(drawn.plans(0)), seen = List<Sighting>()
  for minute in 0..600 {
    if minute % 200 == 0 { floor.adopt(built, drawn.plans(minute)) }
    _ = floor.deliver(built)
    for part in 0..built.parts.size {
      if minute % 20 == 0
          and not built.parts[part].sales.is_empty()
          and not floor.sell(built, part) {
        check_links(built, seen, floor.trace(built, Need { part, bins: 1 }))
      }
    }

    floor.work(built)
    seen.push(Sighting {
      stocked: floor.loops.map(cards => cards.stocked.map(card => card.number)),
      activities: List.filled_by(built.workshops.size, id => floor.activity(id)),
    })

    floor.tick(built)
  }
}

fn check_links(built: Chain, seen: [Sighting], found: Trace) {
  // Each bin was away from its store for all of the time that's said.
  for bin in found.bins {
    expect seen[bin.emptied_at..bin.wanted_at].all(then => not then.stocked[bin.part].has(bin.card))
  }

  // While each bin was away, its maker stood idle, and the next one's store had too little for it.
  for at in 1..found.bins.size {
    (held, holding) = (found.bins[at - 1], found.bins[at])
    (maker, then) = (built.parts[held.part].maker, seen[holding.wanted_at])
    expect held.emptied_at < holding.wanted_at <= held.wanted_at
    expect then.activities[maker] == :waiting_for_parts
    needs = built.workshops[maker].parts.flat_map(part => built.parts[part].needs)
    expect needs.any(need => need.part == holding.part and then.stocked[need.part].size < need.bins)
  }
}

// Plays a rehearsal and three shifts, and returns the traces that were compared.
fn compare_with_observer(drawn: Drawn) -> List<Trace> {
  var floor = Floor(drawn.plans(0)), observer = Observer(drawn.chain, drawn.plans(0))
  var compared = List<Trace>()
  for number in 0..=3 {
    misses = shift.run(edit floor, drawn.chain, drawn.plans(number)).misses
    missed = observer.watch(drawn.plans(number))
    expect misses.size == missed.size
    for at, (part, minute) in missed { expect misses[at] == observer.trace_miss(part, minute) }
    compared.append(misses)
  }

  compared
}

test "each miss has the bins, the origin and the cause that an observer finds" (sketch: Sketch) {
  set_time_limit(120s)
  _ = compare_with_observer(sketch.draw(each(Scale.all), most_workshops: 10))
}

test "the observer meets each cause, at home and upstream, and waits of over a shift" {
  set_time_limit(120s)
  traces = List
    .filled_by(30, seed => samples.wide(u32(seed), 10))
    .flat_map(drawn => compare_with_observer(drawn))
  for cause in Cause.all {
    expect traces.any(found => found.cause == cause and found.bins.size == 1)
    expect traces.any(found => found.cause == cause and found.bins.size >= 3)
  }

  expect traces.any(found => found.missed().wanted_at - found.origin().wanted_at > 480)
}
