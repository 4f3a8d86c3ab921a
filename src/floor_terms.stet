// The terms that floor.stet's claims are written in. None of this is built.
part of floor

// The machines are as they were, and have the same bins.
pub spec fn Floor.has_same_work_as(self, earlier: Floor) -> Bool {
  @machines == earlier.machines
    and @loops.size == earlier.loops.size
    and every id in 0..@loops.size { @loops[id].in_work == earlier.loops[id].in_work }
}

spec fn is_shipped_if_done(
  before: Floor,
  chain: Chain,
  id: Int,
  cards: Loop,
  finished: Int,
) -> Bool {
  part = chain.parts.get(id) else return false
  machine = before.machines.get(part.maker) else return false
  was = before.loops.get(id) else return false
  if machine.is_making(id) and machine.until <= before.now {
    finished == 1
      and cards.in_work.is_empty()
      and cards.stock() == was.stock() + 1
      and (cards.stocked + cards.shipping).last()?.number == was.in_work.first()?.number
  } else {
    finished == 0
      and cards.in_work == was.in_work
      and cards.stocked + cards.shipping == was.stocked + was.shipping
  }
}

// `deliver`'s rules hold for the workshops before `next`, and it hasn't touched the others.
spec fn has_delivered_up_to(
  next: Int,
  before: Floor,
  after: Floor,
  chain: Chain,
  finished: [PartId],
) -> Bool {
  after.loops.size == before.loops.size
    and after.loops.size == chain.parts.size
    and after.machines.size == before.machines.size
    and every id in 0..after.loops.size {
      bins_held(after, chain, id) + finished.sum(product => bins_in(chain, product, id))
        == bins_held(before, chain, id) + finished.count_of(id)
    }
    and every id in 0..after.loops.size {
      if chain.parts[id].maker < next {
        is_shipped_if_done(before, chain, id, after.loops[id], finished.count_of(id))
      } else {
        after.loops[id] == before.loops[id] and finished.count_of(id) == 0
      }
    }
    and every workshop, machine in after.machines {
      if workshop < next {
        machine.task is :idle or machine.until > after.now
      } else {
        machine == before.machines[workshop]
      }
    }
}

// `work`'s first three rules, which hold after each workshop's turn.
spec fn has_only_started_bins(before: Floor, after: Floor, chain: Chain) -> Bool {
  every id in 0..after.loops.size { is_kept_or_started(before, after, chain, id) }
    and every id in 0..after.loops.size {
      bins_held(after, chain, id) == bins_held(before, chain, id)
    }
    and every workshop, machine in before.machines {
      machine.task is :idle or after.machines.get(workshop) == machine
    }
}

spec fn is_kept_or_started(before: Floor, after: Floor, chain: Chain, id: Int) -> Bool {
  part = chain.parts.get(id) else return false
  machine = after.machines.get(part.maker) else return false
  (some(was), some(cards)) = (before.loops.get(id), after.loops.get(id)) else return false
  (cards.in_work == was.in_work and cards.free == was.free)
    or (was.in_work.is_empty()
      and cards.in_work + cards.free == was.free
      and machine.is_making(id)
      and machine.until == after.now + part.minutes_per_bin)
}

// An idle machine lacks parts for the batch that it's in, or else can begin none.
pub spec fn is_busy_or_stuck(floor: Floor, chain: Chain, workshop: Int) -> Bool {
  machine = floor.machines.get(workshop) else return false
  plan = floor.plans.get(workshop) else return false
  machine.task is not :idle
    or if machine.batch_left > 0 {
      lacks_parts(floor.loops, chain, machine.part)
    } else {
      every setting in plan.order { cannot_begin(floor.loops, chain, setting) }
    }
}

spec fn cannot_begin(loops: [Loop], chain: Chain, setting: Setting) -> Bool {
  (loops.get(setting.part) is some(cards) and cards.free.size < setting.batch)
    or lacks_parts(loops, chain, setting.part)
}

spec fn lacks_parts(loops: [Loop], chain: Chain, part: Int) -> Bool {
  chain.parts.get(part) is some(product) and any need in product.needs {
    loops.get(need.part) is some(input) and input.stocked.size < need.bins
  }
}

spec fn is_charged_fairly(before: Floor, chain: Chain, id: Int, cards: Loop) -> Bool {
  was = before.loops.get(id) else return false
  was.free.is_empty() or any holdup: Holdup {
    is_so(holdup, before, chain, id) and is_charged(holdup, was, cards)
  }
}

spec fn is_charged(holdup: Holdup, before: Loop, after: Loop) -> Bool {
  after.free.size == before.free.size
    and every at, was in before.free { after.free[at].delays.have_added(was.delays, holdup) }
}

spec fn is_so(holdup: Holdup, floor: Floor, chain: Chain, id: Int) -> Bool {
  part = chain.parts.get(id) else return false
  machine = floor.machines.get(part.maker) else return false
  plan = floor.plans.get(part.maker) else return false
  cards = floor.loops.get(id) else return false
  match holdup {
    :filling_batch => any setting in plan.order {
      setting.part == id and cards.free.size < setting.batch
    }
    :changeover => machine.task is :changing_over
    :machine_busy => machine.task is :making
    :lacking(traces) => machine.task is :idle and every found in traces {
      is_short(floor, chain, if machine.batch_left > 0 { machine.part } else { id }, found.bins[0])
    }
  }
}

// The bin is wanted now, in a store that has too little for one bin of `product`.
spec fn is_short(floor: Floor, chain: Chain, product: Int, bin: EmptyBin) -> Bool {
  part = chain.parts.get(product) else return false
  input = floor.loops.get(bin.part) else return false
  bin.wanted_at == floor.now
    and any need in part.needs { need.part == bin.part and input.stocked.size < need.bins }
}

// Each card on the board has had one minute added to its delays.
spec fn has_counted_minute(before: Loop, after: Loop) -> Bool {
  after.free.size == before.free.size and every at, was in before.free {
    card = after.free[at]
    card.emptied_at == was.emptied_at
      and if card.delays.upstream is none {
        was.delays.upstream is none
          and card.delays.own() == was.delays.own() + 1
          and card.delays.longest_shortage == 0
      } else {
        was.delays.own()
          <= card.delays.own()
          <= was.delays.own() + (if was.delays.upstream is none { 0 } else { 1 })
      }
  }
}

// Each bin that's away from its store is late by its maker's own delays, or names a supplier.
pub spec fn is_traceable(floor: Floor, chain: Chain) -> Bool {
  every id, part in chain.parts {
    floor.loops.get(id) is some(cards)
      and all_explained(cards.shipping, part, floor.now)
      and all_explained(cards.in_work, part, floor.now)
      and all_explained(cards.free, part, floor.now)
      and all_explained(cards.returning, part, floor.now)
  }
}

spec fn all_explained(place: [Card], part: Part, now: Minute) -> Bool {
  every card in place {
    card.delays.upstream is not none or is_late_by_itself(card, part, now)
  }
}

// The bin wouldn't be back by now, even if its machine had never stood waiting for parts.
pub spec fn is_late_by_itself(card: Card, part: Part, now: Minute) -> Bool {
  card.emptied_at + 2 * part.travel_minutes + part.minutes_per_bin + card.delays.own() > now
}

proof fn timed_is_traceable(floor: Floor, chain: Chain) {
  require audit.is_timed(floor, chain, :after_delivery)
  claim is_traceable(floor, chain)
}
