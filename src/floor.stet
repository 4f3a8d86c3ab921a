// The factory floor, a minute at a time. In each minute the caller calls `deliver`, `sell` for each
// order, `work` and then `tick`.
//
// A function's first claims are the game's rules. Any that follow "For the proofs" only hand a fact
// on to its callers, as invariants and proof steps do within it.
part floor_terms

import server/store
import ./audit
import ./cards { Card, Loop }
import ./chain { Chain, Minute, Need, Part, PartId, WorkshopId }
import ./ledger { bins_held, bins_in, bins_of }
import ./plan { Plan, Setting }
import ./trace { EmptyBin, Holdup, Trace, follow, one_for_each_blame }

pub type Activity = making | changing_over | waiting_for_parts | waiting_for_cards

pub type Task = idle | changing_over | making

// Each workshop has one machine.
pub data Machine {
  part: PartId,          // what it's set up for, or is changing over to
  batch_left: Size = 0,  // bins of its batch that it hasn't started
  task: Task = :idle,
  until: Minute = 0,  // when its task ends, or its last one did
}

pub fn Machine.is_making(self, part: Int) -> Bool { @task is :making and @part == part }

pub type Floor {
  pub readonly now: Minute = 0,
  pub readonly loops: List<Loop>,        // by part
  pub readonly machines: List<Machine>,  // by workshop
  pub readonly plans: List<Plan>,        // by workshop
}

pub Floor is store.Row

// Every store starts full. None of `plans` may have a flaw, here or in `adopt`.
pub fn Floor.new(take plans: List<Plan>) -> Floor {
  settings = plans.flat_map(plan => plan.order).sorted_by(setting => setting.part)
  Floor {
    loops: settings.map(setting => Loop(setting.cards)),
    machines: plans.map(plan => Machine { part: plan.order[0].part }),
    plans,
  }
}

pub fn Floor.adopt(edit self, chain: Chain, take plans: List<Plan>) {
  proved require audit.is_in_order(self, chain) and audit.suit(plans, chain)

  // New plans neither add stock nor take any away.
  claim @loops.size == old @loops.size
  claim every part in 0..@loops.size { @loops[part].stock() == (old @loops)[part].stock() }

  // For the proofs:
  claim audit.is_in_order(self, chain) and @has_same_work_as(old self)
  claim @now == old @now
  claim if audit.is_timed(old self, chain, :before_delivery) {
    audit.is_timed(self, chain, :before_delivery)
  }

  for setting in plans.flat_map(plan => plan.order) {
    spec was = @loops[setting.part]
    @loops[setting.part].set_count(
      setting.cards,
      @now,
      @now + chain.parts[setting.part].travel_minutes,
    )
    proof audit.sent_back(
      was,
      @loops[setting.part],
      chain.parts[setting.part],
      @now,
      :before_delivery,
    )
  }

  @plans = plans
}

// Ends the tasks that are done, and lets the bins that are due arrive. Returns the part of each bin
// that was finished.
pub fn Floor.deliver(edit self, chain: Chain) -> List<PartId> {
  proved require audit.is_in_order(self, chain)

  // When its time is up, a machine ships the bin that it has in work. No other bin joins the stock.
  claim every id in 0..@loops.size {
    is_shipped_if_done(old self, chain, id, @loops[id], result.count_of(id))
  }

  // A part gains the bins that were finished, and loses just those that went into them.
  claim every id in 0..@loops.size {
    bins_held(self, chain, id) + result.sum(product => bins_in(chain, product, id))
      == bins_held(old self, chain, id) + result.count_of(id)
  }

  // For the proofs:
  claim audit.is_in_order(self, chain) and @now == old @now
  claim if audit.is_timed(old self, chain, :before_delivery) {
    audit.is_timed(self, chain, :after_delivery)
  }

  var finished = List<PartId>()
  for workshop in 0..@machines.size {
    invariant audit.is_in_order(self, chain) and @now == old @now
    invariant has_delivered_up_to(workshop, old self, self, chain, finished)
    invariant if audit.is_timed(old self, chain, :before_delivery) {
      audit.is_timed(self, chain, :before_delivery)
    }

    edit machine = @machines[workshop]
    if machine.until > @now { continue }
    if machine.task is :making {
      @loops[machine.part].ship_bin(@now + chain.parts[machine.part].travel_minutes)
      finished.push(machine.part)
    }

    machine.task = :idle
  }

  for edit cards in @loops { cards.receive(@now) }
  finished
}

// Gives a customer one bin. Returns false if the store is empty.
pub fn Floor.sell(edit self, chain: Chain, part: PartId) -> Bool {
  proved require audit.is_in_order(self, chain)

  // It's sold just when there's a bin in the store, and that bin is all the stock that's lost.
  claim result == ((old @loops)[part].stocked.size > 0)
  claim @loops[part].stocked.size == (old @loops)[part].stocked.size - if result { 1 } else { 0 }
  claim every id in 0..@loops.size {
    @loops[id].stock() == (old @loops)[id].stock() - if result and id == part { 1 } else { 0 }
  }

  // For the proofs:
  claim audit.is_in_order(self, chain) and @has_same_work_as(old self)
  claim @now == old @now
  claim if audit.is_timed(old self, chain, :after_delivery) {
    audit.is_timed(self, chain, :after_delivery)
  }

  if @loops[part].stocked.is_empty() { return false }
  @loops[part].empty_bins(1, @now, @now + chain.parts[part].travel_minutes)
  proof audit.sent_back((old @loops)[part], @loops[part], chain.parts[part], @now, :after_delivery)
  true
}

// Gives each idle machine its next task, if it can have one. The one that has stood longest goes
// first, so that workshops take turns at a part that's scarce.
pub fn Floor.work(edit self, chain: Chain) {
  proved require audit.is_in_order(self, chain)

  // A machine that has a task is left to it.
  claim every workshop, machine in old @machines {
    machine.task is :idle or @machines[workshop] == machine
  }

  // A bin goes into work on the first free card, for as long as it takes to make.
  claim every id in 0..@loops.size { is_kept_or_started(old self, self, chain, id) }

  // What leaves the stores is just what goes into the bins that are started.
  claim every id in 0..@loops.size { bins_held(self, chain, id) == bins_held(old self, chain, id) }

  // No machine is left standing that could work.
  claim every workshop in 0..@machines.size { is_busy_or_stuck(self, chain, workshop) }

  // For the proofs:
  claim audit.is_in_order(self, chain) and @now == old @now
  claim if audit.is_timed(old self, chain, :after_delivery) {
    audit.is_timed(self, chain, :after_delivery)
  }

  turns = @idle_workshops()
  for turn, workshop in turns {
    invariant audit.is_in_order(self, chain) and @now == old @now
    invariant has_only_started_bins(old self, self, chain)
    invariant every at in 0..turn { is_busy_or_stuck(self, chain, turns[at]) }
    invariant every at in turn..turns.size { @machines[turns[at]].task is :idle }
    invariant if audit.is_timed(old self, chain, :after_delivery) {
      audit.is_timed(self, chain, :after_delivery)
    }

    // A batch ends early only if a new plan has withdrawn its cards.
    if @loops[@machines[workshop].part].free.is_empty() { @machines[workshop].batch_left = 0 }
    if @machines[workshop].batch_left == 0 { @begin_batch(chain, workshop) }

    Machine { part, batch_left, task, .. } = @machines[workshop]
    if task is :idle and batch_left > 0 and @start_bin(chain, part) {
      until = @now + chain.parts[part].minutes_per_bin
      @machines[workshop] = Machine { part, batch_left: batch_left - 1, task: :making, until }
    }
  }
}

// The one that has stood longest comes first.
fn Floor.idle_workshops(self) -> List<WorkshopId> {
  // For the proofs:
  claim every id in result { id < @machines.size and @machines[id].task is :idle }
  claim every id, machine in @machines { machine.task is not :idle or result.has(id) }
  claim every a in 0..result.size {
    every b in 0..a { result[a] != result[b] }
  }

  idle =
    List<WorkshopId>.filled_by(@machines.size, id => id).filter(id => @machines[id].task is :idle)
  idle.sorted_by(id => @machines[id].until)
}

// Ends the minute, and notes on each card that's still free what kept it so.
pub fn Floor.tick(edit self, chain: Chain) {
  proved require audit.is_in_order(self, chain) and audit.is_timed(self, chain, :after_delivery)
  proved require every workshop in 0..@machines.size { is_busy_or_stuck(self, chain, workshop) }

  // Each card on the board is charged one minute, of a holdup that's really so.
  claim every id in 0..@loops.size { is_charged_fairly(old self, chain, id, @loops[id]) }

  // For the proofs:
  claim audit.is_in_order(self, chain) and @has_same_work_as(old self)
  claim every id in 0..@loops.size { @loops[id].stock() == (old @loops)[id].stock() }
  claim audit.is_timed(self, chain, :before_delivery) and @now == old @now + 1

  proof timed_is_traceable(self, chain)
  for id, part in chain.parts {
    invariant identical(self, Floor { ..old self, loops: @loops })
      and @loops.size == old @loops.size
    invariant every at in 0..@loops.size {
      @loops[at].stocked == (old @loops)[at].stocked
        and @loops[at].shipping == (old @loops)[at].shipping
        and @loops[at].in_work == (old @loops)[at].in_work
        and @loops[at].returning == (old @loops)[at].returning
        and @loops[at].free.size == (old @loops)[at].free.size
    }

    invariant every at in id..@loops.size { @loops[at] == (old @loops)[at] }
    invariant every at in 0..id { has_counted_minute((old @loops)[at], @loops[at]) }
    invariant every at in 0..id { is_charged_fairly(old self, chain, at, @loops[at]) }
    invariant audit.is_in_order(self, chain) and is_traceable(self, chain)

    if @loops[id].free.is_empty() { continue }
    setting = @plans[part.maker].order.first_where(setting => setting.part == id)
      else panic("a plan has each of its workshop's parts")
    holdup = @holdup(chain, @machines[part.maker], setting)
    prove is_so(holdup, old self, chain, id)
    @loops[id].hold_up(chain, holdup)
    prove is_charged(holdup, (old @loops)[id], @loops[id])
  }

  @now += 1
}

// Ends the minute on a floor whose misses are never traced.
pub fn Floor.tick_untraced(edit self) { @now += 1 }

// Goes around the plan's order to the next part that has a batch of free cards, and what it needs
// for one bin. The part that was made last comes last.
fn Floor.begin_batch(edit self, chain: Chain, workshop: WorkshopId) {
  // For the proofs:
  claim identical(self, Floor { ..old self, machines: @machines })
  claim workshop < @machines.size
    and @machines == (old @machines).with_item_at(workshop, @machines[workshop])
  claim @machines[workshop] == (old @machines)[workshop]
    or (@machines[workshop].task is not :making
      and any setting in @plans[workshop].order { setting.part == @machines[workshop].part })

  claim if @machines[workshop] == (old @machines)[workshop]
      and @machines[workshop].batch_left == 0 {
    every setting in @plans[workshop].order { cannot_begin(@loops, chain, setting) }
  }

  claim @machines[workshop] == (old @machines)[workshop]
    or (@machines[workshop].batch_left > 0 and @loops[@machines[workshop].part].free.size > 0)

  order = @plans[workshop].order
  previous = @machines[workshop].part
  position = order.find_where(setting => setting.part == previous)
    else panic("a plan has each of its workshop's parts")

  for step in 1..order.size + 1 {
    invariant every at, setting in order {
      if position < at < position + step or at + order.size < position + step {
        cannot_begin(@loops, chain, setting)
      }
    }

    next = order[(position + step) % order.size]
    if @loops[next.part].free.size < next.batch or not @has_parts_for(chain, next.part) { continue }

    minutes = if next.part == previous {
      0
    } else {
      chain.parts[next.part].changeover_after(previous)
    }

    @machines[workshop] = Machine {
      part: next.part,
      batch_left: next.batch,
      task: if minutes > 0 { :changing_over } else { :idle },
      until: @now + minutes,
    }

    return
  }
}

// This is the only way that a bin gets made.
fn Floor.start_bin(edit self, chain: Chain, part: PartId) -> Bool {
  // It's started just when there's a free card, and all that it needs is in store.
  claim result
    == ((old @loops)[part].free.size >= 1 and every need in chain.parts[part].needs {
      (old @loops).get(need.part) is some(input) and input.stocked.size >= need.bins
    })

  // It then takes the first free card, and exactly those parts.
  claim if result {
    every id, was in old @loops {
      @loops[id].shipping == was.shipping
        and if id == part {
          @loops[id].in_work == was.in_work + [was.free[0]] and @loops[id].free == was.free[1..]
        } else {
          @loops[id].in_work == was.in_work and @loops[id].free == was.free
        }
    }
  }

  claim if result {
    every input in 0..@loops.size {
      @loops[input].stocked.size
        == (old @loops)[input].stocked.size - bins_of(input, chain.parts[part].needs)
    }
  }

  // Otherwise it takes nothing.
  claim if not result { identical(self, old self) }

  // For the proofs:
  claim @loops.size == old @loops.size
  claim identical(self, Floor { ..old self, loops: @loops })
  claim if audit.is_timed(old self, chain, :after_delivery) {
    every id in 0..chain.parts.size {
      audit.is_returning(@loops[id], chain.parts[id], @now, :after_delivery)
    }
  }

  // The first rule settles this, but `work`'s proof that no machine is left standing needs it in
  // the terms of `is_busy_or_stuck`.
  claim if not result {
    (old @loops)[part].free.is_empty() or lacks_parts(old @loops, chain, part)
  }

  if @loops[part].free.is_empty() or not @has_parts_for(chain, part) { return false }

  for at, need in chain.parts[part].needs {
    invariant every input in 0..@loops.size {
      @loops[input].stocked.size
        == (old @loops)[input].stocked.size - bins_of(input, chain.parts[part].needs[..at])
    }

    invariant if audit.is_timed(old self, chain, :after_delivery) {
      every id in 0..chain.parts.size {
        audit.is_returning(@loops[id], chain.parts[id], @now, :after_delivery)
      }
    }

    spec was = @loops[need.part]
    @loops[need.part].empty_bins(need.bins, @now, @now + chain.parts[need.part].travel_minutes)
    proof audit.sent_back(was, @loops[need.part], chain.parts[need.part], @now, :after_delivery)
  }

  @loops[part].start_bin()
  true
}

fn Floor.has_parts_for(self, chain: Chain, part: PartId) -> Bool {
  chain.parts[part].needs.all(need => @is_met(need))
}

fn Floor.is_met(self, need: Need) -> Bool { @loops[need.part].stocked.size >= need.bins }

pub fn Floor.activity(self, workshop: WorkshopId) -> Activity {
  machine = @machines[workshop]
  match machine.task {
    :making => :making
    :changing_over => :changing_over
    :idle => {
      has_cards = machine.batch_left > 0
        or @plans[workshop].order.any(setting => @loops[setting.part].free.size >= setting.batch)
      if has_cards { :waiting_for_parts } else { :waiting_for_cards }
    }
  }
}

// A lack of parts only counts while the machine stands idle for it.
fn Floor.holdup(self, chain: Chain, machine: Machine, setting: Setting) -> Holdup {
  proved require audit.is_in_order(self, chain) and is_traceable(self, chain)
  proved require machine.task is not :idle
    or if machine.batch_left > 0 {
      lacks_parts(@loops, chain, machine.part)
    } else {
      cannot_begin(@loops, chain, setting)
    }

  // What's blamed is really so, and a machine that stands waiting is waiting for something.
  claim match result {
    :filling_batch => @loops[setting.part].free.size < setting.batch
    :changeover => machine.task is :changing_over
    :machine_busy => machine.task is :making
    :lacking(traces) => machine.task is :idle and traces.size > 0 and every found in traces {
      is_short(
        self,
        chain,
        if machine.batch_left > 0 { machine.part } else { setting.part },
        found.bins[0],
      )
    }
  }

  is_in_batch = machine.part == setting.part and machine.batch_left > 0
  if not is_in_batch and @loops[setting.part].free.size < setting.batch { return :filling_batch }

  match machine.task {
    :changing_over => :changeover
    :making => :machine_busy
    :idle => {
      stalled = if machine.batch_left > 0 { machine.part } else { setting.part }
      lacking = chain.parts[stalled].needs.filter(need => not @is_met(need))
      :lacking(one_for_each_blame(lacking.map(need => Frozen.of(@trace(chain, need))), chain))
    }
  }
}

// Says why a store can't meet this need now.
pub fn Floor.trace(self, chain: Chain, need: Need) -> Trace {
  proved require is_traceable(self, chain)
  proved require if @loops.get(need.part) is some(cards) {
    cards.stocked.size < need.bins <= cards.circulating()
  }

  claim result.bins[0].part == need.part and result.bins[0].wanted_at == @now

  // It starts at the card that the store awaits, and goes by that card's delays.
  spec awaited = @loops[need.part].awaited(need.bins)
  claim result.bins[0].card == awaited.number and result.bins[0].emptied_at == awaited.emptied_at
  claim (result.bins.size == 1) == is_late_by_itself(awaited, chain.parts[need.part], @now)
  claim result.bins.size == 1
    or (awaited.delays.upstream is some(supplier)
      and result.bins[1..] == supplier.bins
      and result.cause == supplier.cause)

  card = @loops[need.part].awaited(need.bins)
  bin = EmptyBin {
    part: need.part,
    card: card.number,
    emptied_at: card.emptied_at,
    wanted_at: @now,
  }

  follow(bin, chain.parts[need.part].round_trip(), card.delays)
}
