// Why a bin was late. A card keeps a tally of what holds it up on the board. When that's a lack of
// parts, each minute of it is traced, and the card keeps a trace to whatever cost it the most. So a
// wait can be followed back however long ago the supplier caught up.
import server/store
import ./chain { Chain, Minute, PartId, WorkshopId }

// A bin that was wanted before it had come back full.
pub data EmptyBin { part: PartId, card: Int, emptied_at: Minute, wanted_at: Minute }

pub type Cause = too_few_cards | filling_batch | changeovers | machine_busy

// Each bin was held up by the next. The wait began at the maker of the last, because of `cause`.
pub data Trace { bins: List<EmptyBin>, cause: Cause } where bins.size >= 1

pub fn Trace.missed(self) -> EmptyBin { @bins[0] }

pub fn Trace.origin(self) -> EmptyBin { @bins[@bins.size - 1] }

// Where a wait began, and why.
pub data Blame { workshop: WorkshopId, cause: Cause }

pub fn Trace.blame(self, chain: Chain) -> Blame {
  Blame { workshop: chain.parts[@origin().part].maker, cause: @cause }
}

// Why a free card stays on the board for a minute. `lacking` has traces of the parts that the
// machine stands waiting for, no two with the same blame.
pub type Holdup = filling_batch | changeover | machine_busy | lacking(List<Frozen<Trace>>)

// Keeps the last trace for each blame, so that a minute counts once against it however many parts
// it holds up.
pub fn one_for_each_blame(traces: [Frozen<Trace>], chain: Chain) -> List<Frozen<Trace>> {
  claim result.is_empty() == traces.is_empty() and every kept in result { traces.has(kept) }

  var kept = List<Frozen<Trace>>()
  for found in traces {
    kept.retain(earlier => earlier.blame(chain) != found.blame(chain))
    kept.push(found)
  }

  kept
}

// The minutes of waiting for parts that were traced to one workshop and cause.
pub data Shortage { blame: Blame, minutes: Size }

// The minutes that a card has spent on the board since its bin was emptied.
pub data Delays {
  filling_batch: Size = 0,
  changeovers: Size = 0,
  machine_busy: Size = 0,
  shortages: List<Shortage> = [],
  longest_shortage: Size = 0,
  upstream: Frozen<Trace>? = none,  // from the last minute of the longest shortage
}

// The removed fields counted minutes by part.
pub Delays is store.Row {
  shortages as "shortages_2"
  longest_shortage as "longest_shortage_2"
  removed = ["shortages", "longest_shortage"]
}

// The minutes that the maker's own workshop cost it.
pub fn Delays.own(self) -> Int { @filling_batch + @changeovers + @machine_busy }

// The card has spent just these minutes on the board. Any that aren't the workshop's own were spent
// waiting for parts, and then a supplier is named.
pub fn Delays.account_for(self, minutes: i128) -> Bool {
  if @upstream is none { @own() == minutes and @longest_shortage == 0 } else { @own() < minutes }
}

// These are the `earlier` delays, and one more minute of this holdup.
pub spec fn Delays.have_added(self, earlier: Delays, holdup: Holdup) -> Bool {
  @filling_batch == earlier.filling_batch + (if holdup is :filling_batch { 1 } else { 0 })
    and @changeovers == earlier.changeovers + (if holdup is :changeover { 1 } else { 0 })
    and @machine_busy == earlier.machine_busy + (if holdup is :machine_busy { 1 } else { 0 })
    and if holdup is :lacking(traces) and traces.size > 0 {
      (@upstream is some(blamed) and traces.has(blamed))
        or (@upstream == earlier.upstream and earlier.longest_shortage > 0)
    } else {
      @upstream == earlier.upstream and @longest_shortage == earlier.longest_shortage
    }
}

pub fn Delays.add_minute(edit self, chain: Chain, holdup: Holdup) {
  claim @have_added(old self, holdup)

  // A supplier comes into it only through a minute in which the machine stood waiting for its part.
  claim @upstream == old @upstream
    or (holdup is :lacking(traces) and @upstream is some(blamed) and traces.has(blamed))

  match holdup {
    :filling_batch => @filling_batch += 1
    :changeover => @changeovers += 1
    :machine_busy => @machine_busy += 1
    :lacking(traces) => {
      var longest: Size? = none
      for at, supplier in traces {
        invariant longest is not none
          or (@longest_shortage == old @longest_shortage and (at == 0 or @longest_shortage > 0))

        minutes = add_shortage(edit @shortages, supplier.blame(chain))
        if minutes >= @longest_shortage {
          @longest_shortage = minutes
          longest = at
        }
      }

      if longest is some(at) { @upstream = traces[at] }
    }
  }
}

// Returns how many minutes now have this blame.
fn add_shortage(edit shortages: List<Shortage>, blame: Blame) -> Size {
  if edit shortages.first_where(shortage => shortage.blame == blame) is some(shortage) {
    shortage.minutes += 1
    return shortage.minutes
  }

  shortages.push(Shortage { blame, minutes: 1 })
  1
}

// Traces a late bin, whose card has had these delays. `round_trip` is how long it takes with none.
pub fn follow(bin: EmptyBin, round_trip: Int, delays: Delays) -> Trace {
  proved require delays.upstream is not none
    or bin.emptied_at + round_trip + delays.own() > bin.wanted_at
  claim result.bins[0] == bin

  // The wait began here just if the bin would have been late with every part at hand. Otherwise the
  // trace goes on as the supplier's does.
  claim if bin.emptied_at
        + round_trip
        + delays.filling_batch
        + delays.changeovers
        + delays.machine_busy
      > bin.wanted_at {
    result.bins.size == 1
  } else {
    delays.upstream is some(supplier)
      and result.bins[1..] == supplier.bins
      and result.cause == supplier.cause
  }

  // A workshop is only told of a cause that cost it time, and isn't told that it's short of cards
  // or of machine time unless that alone made the bin late.
  claim if result.bins.size == 1 {
    match result.cause {
      :too_few_cards => bin.emptied_at + round_trip > bin.wanted_at
      :machine_busy => delays.machine_busy > 0
        and bin.emptied_at + round_trip + delays.machine_busy > bin.wanted_at
      :filling_batch => delays.filling_batch >= max(1, delays.changeovers)
      :changeovers => delays.changeovers >= max(1, delays.filling_batch)
    }
  }

  slack = bin.wanted_at - bin.emptied_at - round_trip
  if delays.own_cause(slack) is some(cause) { return Trace { bins: [bin], cause } }

  upstream = delays.supplier()
  Trace { bins: [bin] + upstream.bins, cause: upstream.cause }
}

fn Delays.supplier(self) -> read Frozen<Trace> {
  proved require @upstream is not none
  claim never panics

  @upstream else panic("a late bin was held up by something")
}

// Adds the workshop's own delays, from the least avoidable, and names the one that uses up the
// minutes that the bin had to spare. Naming the longest would call a machine busy when its
// changeovers are what a player can mend.
fn Delays.own_cause(self, slack: Int) -> Cause? {
  if slack < 0 { return :too_few_cards }
  if @machine_busy > slack { return :machine_busy }
  if @machine_busy + @filling_batch + @changeovers <= slack { return none }
  if @filling_batch >= @changeovers { :filling_batch } else { :changeovers }
}
