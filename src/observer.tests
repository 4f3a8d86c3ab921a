// A slow, plain model of tracing, from README.md and NOTES.md. It watches a floor that records no
// delays, logs every minute, and works out each trace from that log. It calls nothing in
// trace.stet.
import ./cards { Card }
import ./chain { Chain, Minute, Need, PartId, shift_minutes }
import ./floor { Floor, Machine }
import ./plan { Plan }
import ./shift { is_order_due }
import ./trace { Cause, EmptyBin, Trace }

// A card's time away from its store.
data Trip {
  card: Int,
  left_at: Minute,
  on_board: List<Minute> = [],  // each minute that it ended free
  ended_at: Minute? = none,     // when it was back in the store, or withdrawn
}

// The end of one minute. `free` and `stocked` have each part's number of cards.
data Sighting { free: List<Int>, stocked: List<Int>, machines: List<Machine>, batches: List<Int> }

pub type Observer {
  chain: Chain,
  floor: Floor,
  trips: List<List<Trip>>,  // by part, in the order that they began
  log: List<Sighting> = [],
  traced: Map<(PartId, Int, Minute), Trace> = Map(),  // `trace_need`'s answers so far
}

pub fn Observer.new(take built: Chain, plans: [Plan]) -> Observer {
  Observer { trips: List.filled(built.parts.size, []), chain: built, floor: Floor(plans) }
}

// Watches the next shift, and returns the part and the minute of each order that was missed.
pub fn Observer.watch(edit self, plans: [Plan]) -> List<(PartId, Minute)> {
  number = @floor.now / shift_minutes
  settings = plans.flat_map(plan => plan.order).sorted_by(setting => setting.part)
  var missed = List<(PartId, Minute)>()
  @floor.adopt(@chain, plans)
  for minute in 0..shift_minutes {
    _ = @floor.deliver(@chain)
    @end_trips()
    for id in 0..@chain.parts.size {
      if is_order_due(@chain.parts[id].orders_in(number), minute) and not @floor.sell(@chain, id) {
        missed.push((id, @floor.now))
      }
    }

    @floor.work(@chain)
    @follow_cards()
    @log.push(Sighting {
      free: @floor.loops.map(cards => cards.free.size),
      stocked: @floor.loops.map(cards => cards.stocked.size),
      machines: @floor.machines,
      batches: settings.map(setting => Int(setting.batch)),
    })

    @floor.tick_untraced()
  }

  missed
}

fn holds(place: [Card], number: Int) -> Bool { place.any(card => card.number == number) }

fn Observer.end_trips(edit self) {
  for id, cards in @floor.loops {
    var is_first = true
    for edit trip in @trips[id] {
      if trip.ended_at is not none { continue }
      if holds(cards.stocked, trip.card) {
        expect is_first  // No bin overtakes one that left before it.
        trip.ended_at = @floor.now
      } else if holds(cards.withdrawn, trip.card) {
        trip.ended_at = @floor.now
      } else {
        is_first = false
      }
    }
  }
}

fn Observer.follow_cards(edit self) {
  for id, cards in @floor.loops {
    for card in cards.returning {
      if @trips[id].last_where(trip => trip.card == card.number) is some(trip)
          and trip.ended_at is none {
        continue
      }

      @trips[id].push(Trip { card: card.number, left_at: @floor.now })
    }

    for card in cards.free {
      at = @trips[id].find_last_where(trip => trip.card == card.number) else panic("it has left")
      @trips[id][at].on_board.push(@floor.now)
    }
  }
}

// A customer comes before the minute's work, so that minute hasn't yet held any card up.
pub fn Observer.trace_miss(edit self, part: PartId, at: Minute) -> Trace {
  @trace_bin(part, short_by: 1, wanted_at: at, counted_until: at)
}

// Says why a store couldn't meet a machine's need at the end of a minute.
fn Observer.trace_need(edit self, need: Need, minute: Minute) -> Trace {
  short_by = need.bins - @log[minute].stocked[need.part]
  if @traced.get((need.part, short_by, minute)) is some(known) { return known }

  found = @trace_bin(need.part, short_by, wanted_at: minute, counted_until: minute + 1)
  @traced[(need.part, short_by, minute)] = found
  found
}

// A minute in which a machine stood waiting for one part.
data Wait { need: Need, minute: Minute }

// Returns the last trace to the workshop and cause that the most minutes are traced to.
fn Observer.trace_most_of(edit self, waits: [Wait]) -> Trace {
  var minutes = Map<(Int, Cause), List<Minute>>(), last = Map<(Int, Cause), Int>()
  for at, wait in waits {
    found = @trace_need(wait.need, wait.minute)
    ending = (Int(@chain.parts[found.bins[found.bins.size - 1].part].maker), found.cause)
    edit seen = minutes.get_or_insert(ending, [])
    if seen.last() != wait.minute { seen.push(wait.minute) }
    last[ending] = at
  }

  (_, at) = last.map((ending, at) => (minutes[ending].size, at)).max()
    else panic("a bin that nothing held up was late")
  @trace_need(waits[at].need, waits[at].minute)
}

fn Observer.trace_bin(
  edit self,
  part: PartId,
  short_by: Int,
  wanted_at: Minute,
  counted_until: Minute,
) -> Trace {
  away = @trips[part].filter(trip => {
    trip.left_at <= wanted_at and (trip.ended_at else Int.max_value()) > wanted_at
  })

  trip = away[short_by - 1]
  bin = EmptyBin { part, card: trip.card, emptied_at: trip.left_at, wanted_at }

  var busy = 0, changing = 0, filling = 0, waits = List<Wait>()
  for minute in trip.on_board.filter(minute => minute < counted_until) {
    seen = @log[minute]
    machine = seen.machines[@chain.parts[part].maker]
    in_hand: PartId? = if machine.batch_left > 0 { machine.part } else { none }
    if in_hand != part and seen.free[part] < seen.batches[part] {
      filling += 1
    } else if machine.task is :making {
      busy += 1
    } else if machine.task is :changing_over {
      changing += 1
    } else {
      for need in @chain.parts[in_hand else part].needs {
        if seen.stocked[need.part] < need.bins { waits.push(Wait { need, minute }) }
      }
    }
  }

  // These are the rows of README.md's table of causes.
  back_at =
    trip.left_at + 2 * @chain.parts[part].travel_minutes + @chain.parts[part].minutes_per_bin
  if back_at > wanted_at { return Trace { bins: [bin], cause: :too_few_cards } }
  if back_at + busy > wanted_at { return Trace { bins: [bin], cause: :machine_busy } }
  if back_at + busy + changing + filling > wanted_at {
    cause: Cause = if changing > filling { :changeovers } else { :filling_batch }
    return Trace { bins: [bin], cause }
  }

  upstream = @trace_most_of(waits)
  Trace { bins: [bin] + upstream.bins, cause: upstream.cause }
}
