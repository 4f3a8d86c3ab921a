// A slow, plain model of tracing, from README.md and NOTES.md. It watches a floor that records no
// delays, logs every minute, and works out each trace from that log. It calls nothing in
// trace.stet.
import ./cards { Card }
import ./chain { Chain, Minute, Need, PartId, shift_minutes }
import ./floor { Floor, Machine }
import ./plan { Plan }
import ./shift { is_order_due }
import ./trace { Cause, EmptyBin, Trace }

// A card's time away from its store.
data Trip {
  card: Int,
  left_at: Minute,
  on_board: List<Minute> = [],  // each minute that it ended free
  ended_at: Minute? = none,     // when it was back in the store, or withdrawn
}

// The end of one minute. `free` and `stocked` have each part's number of cards.
data Sighting { free: List<Int>, stocked: List<Int>, machines: List<Machine>, batches: List<Int> }

pub type Observer {
  chain: Chain,
  floor: Floor,
  trips: List<List<Trip>>,  // by part, in the order that they began
  log: List<Sighting> = [],
}

pub fn Observer.new(take built: Chain, plans: [Plan]) -> Observer {
  Observer { trips: List.filled(built.parts.size, []), chain: built, floor: Floor(plans) }
}

// Watches the next shift, and returns the part and the minute of each order that was missed.
pub fn Observer.watch(edit self, plans: [Plan]) -> List<(PartId, Minute)> {
  number = @floor.now / shift_minutes
  settings = plans.flat_map(plan => plan.order).sorted_by(setting => setting.part)
  var missed = List<(PartId, Minute)>()
  @floor.adopt(@chain, plans)
  for minute in 0..shift_minutes {
    _ = @floor.deliver(@chain)
    @end_trips()
    for id in 0..@chain.parts.size {
      if is_order_due(@chain.parts[id].orders_in(number), minute) and not @floor.sell(@chain, id) {
        missed.push((id, @floor.now))
      }
    }

    @floor.work(@chain)
    @follow_cards()
    @log.push(Sighting {
      free: @floor.loops.map(cards => cards.free.size),
      stocked: @floor.loops.map(cards => cards.stocked.size),
      machines: @floor.machines,
      batches: settings.map(setting => Int(setting.batch)),
    })

    @floor.tick_untraced()
  }

  missed
}

fn holds(place: [Card], number: Int) -> Bool { place.any(card => card.number == number) }

fn Observer.end_trips(edit self) {
  for id, cards in @floor.loops {
    var is_first = true
    for edit trip in @trips[id] {
      if trip.ended_at is not none { continue }
      if holds(cards.stocked, trip.card) {
        expect is_first  // No bin overtakes one that left before it.
        trip.ended_at = @floor.now
      } else if holds(cards.withdrawn, trip.card) {
        trip.ended_at = @floor.now
      } else {
        is_first = false
      }
    }
  }
}

fn Observer.follow_cards(edit self) {
  for id, cards in @floor.loops {
    for card in cards.returning {
      if @trips[id].last_where(trip => trip.card == card.number) is some(trip)
          and trip.ended_at is none {
        continue
      }

      @trips[id].push(Trip { card: card.number, left_at: @floor.now })
    }

    for card in cards.free {
      at = @trips[id].find_last_where(trip => trip.card == card.number) else panic("it has left")
      @trips[id][at].on_board.push(@floor.now)
    }
  }
}

// A customer comes before the minute's work, so that minute hasn't yet held any card up.
pub fn Observer.trace_miss(self, part: PartId, at: Minute) -> Trace {
  @trace_bin(part, short_by: 1, wanted_at: at, counted_until: at)
}

// The minutes in which a machine stood waiting for one part, and the last of them.
data Wait { need: Need, minutes: Int, last: Minute, position: Int }

fn Observer.trace_bin(
  self,
  part: PartId,
  short_by: Int,
  wanted_at: Minute,
  counted_until: Minute,
) -> Trace {
  away = @trips[part].filter(trip => {
    trip.left_at <= wanted_at and (trip.ended_at else Int.max_value()) > wanted_at
  })

  trip = away[short_by - 1]
  bin = EmptyBin { part, card: trip.card, emptied_at: trip.left_at, wanted_at }

  var busy = 0, changing = 0, filling = 0, waits = Map<PartId, Wait>()
  for minute in trip.on_board.filter(minute => minute < counted_until) {
    seen = @log[minute]
    machine = seen.machines[@chain.parts[part].maker]
    in_hand: PartId? = if machine.batch_left > 0 { machine.part } else { none }
    if in_hand != part and seen.free[part] < seen.batches[part] {
      filling += 1
    } else if machine.task is :making {
      busy += 1
    } else if machine.task is :changing_over {
      changing += 1
    } else {
      for position, need in @chain.parts[in_hand else part].needs {
        if seen.stocked[need.part] >= need.bins { continue }
        minutes = (waits.get(need.part)?.minutes else 0) + 1
        waits[need.part] = Wait { need, minutes, last: minute, position }
      }
    }
  }

  // These are the rows of README.md's table of causes.
  back_at =
    trip.left_at + 2 * @chain.parts[part].travel_minutes + @chain.parts[part].minutes_per_bin
  if back_at > wanted_at { return Trace { bins: [bin], cause: :too_few_cards } }
  if back_at + busy > wanted_at { return Trace { bins: [bin], cause: :machine_busy } }
  if back_at + busy + changing + filling > wanted_at {
    cause: Cause = if changing > filling { :changeovers } else { :filling_batch }
    return Trace { bins: [bin], cause }
  }

  longest = waits.values().max_by(wait => (wait.minutes, wait.last, wait.position))
    else panic("a bin that nothing held up was late")
  upstream = @trace_bin(
    longest.need.part,
    short_by: longest.need.bins - @log[longest.last].stocked[longest.need.part],
    wanted_at: longest.last,
    counted_until: longest.last + 1,
  )

  Trace { bins: [bin] + upstream.bins, cause: upstream.cause }
}
