// What's true of a floor between any two steps of a shift. Each step is proved to keep it so. A
// proof can't know what the store holds, so it's also checked as each shift begins.
import ./cards { Card, Loop }
import ./chain { Chain, Minute, Part, PartId }
import ./floor { Floor }
import ./plan { Plan }
import ./trace { Delays }

// Each machine keeps to its own workshop's parts, and the only bins in work are those that the
// machines are making, one each. Each part has enough cards.
pub fn is_in_order(floor: Floor, chain: Chain) -> Bool {
  floor.loops.size == chain.parts.size
    and floor.machines.size == chain.workshops.size
    and suit(floor.plans, chain)
    and every id, cards in floor.loops {
      cards.circulating() >= cards.wanted and are_enough(cards.wanted, chain, id)
    }
    and every workshop, machine in floor.machines { is_made_at(chain, machine.part, workshop) }
    and every id, part in chain.parts {
      part.maker < floor.machines.size
        and floor.loops[id].in_work.size
          == if floor.machines[part.maker].is_making(id) { 1 } else { 0 }
    }
}

// Each workshop has a plan, for parts that are its own, with enough cards.
pub fn suit(plans: [Plan], chain: Chain) -> Bool {
  plans.size == chain.workshops.size and every workshop, plan in plans {
    plan.order.all(
      setting => is_made_at(chain, setting.part, workshop)
        and are_enough(setting.cards, chain, setting.part)
    )
  }
}

// With fewer cards than someone takes of a part at once, there'd be no bin to wait for.
pub fn are_enough(cards: Int, chain: Chain, id: Int) -> Bool {
  chain.parts.all(part => part.needs.all(need => need.part != id or need.bins <= cards))
}

fn is_made_at(chain: Chain, part: PartId, workshop: Int) -> Bool {
  part < chain.parts.size and chain.parts[part].maker == workshop
}

// Whether the minute's `deliver` has been called.
pub type Phase = before_delivery | after_delivery

// Nothing is overdue, and each card's delays account for every minute that it has been away.
pub fn is_timed(floor: Floor, chain: Chain, phase: Phase) -> Bool {
  every id, part in chain.parts {
    floor.loops.get(id) is some(cards)
      and floor.machines.get(part.maker) is some(machine)
      and is_loop_timed(cards, part, floor.now, phase, machine.until)
  }
}

// `done_at` is when the bin that's in work will be full.
pub fn is_loop_timed(cards: Loop, part: Part, now: Minute, phase: Phase, done_at: Minute) -> Bool {
  (travel, making) = (i128(part.travel_minutes), i128(part.minutes_per_bin))
  travel >= 1
    and making >= 1
    and is_returning(cards, part, now, phase)
    and is_queue(cards.shipping, now, phase, travel)
    and (cards.in_work.is_empty() or is_to_come(done_at, now, phase))
    and cards.free.all(card => is_explained(card, now, travel))
    and cards.in_work.all(card => is_explained(card, done_at, travel + making))
    and cards.shipping.all(card => is_explained(card, card.due, travel + making + travel))
}

pub fn is_returning(cards: Loop, part: Part, now: Minute, phase: Phase) -> Bool {
  is_queue(cards.returning, now, phase, part.travel_minutes)
    and cards.returning.all(card => is_explained(card, card.due, part.travel_minutes))
}

// By `at`, a card has spent `moving` minutes traveling or in work, and the rest on the board.
fn is_explained(card: Card, at: Minute, moving: i128) -> Bool {
  card.delays.account_for(i128(at) - card.emptied_at - moving)
}

// The cards on a journey are due in order, and within one journey from now.
fn is_queue(cards: [Card], now: Minute, phase: Phase, travel: i128) -> Bool {
  cards.all(card => is_to_come(card.due, now, phase) and card.due <= now + travel)
    and every later in 0..cards.size {
      every at in 0..later { cards[at].due <= cards[later].due }
    }
}

fn is_to_come(at: Minute, now: Minute, phase: Phase) -> Bool {
  at > now or (at == now and phase is :before_delivery)
}

// Cards that leave the store now join the end of the queue, with no delays.
pub proof fn sent_back(was: Loop, cards: Loop, part: Part, now: Minute, phase: Phase) {
  require was.returning.is_prefix_of(cards.returning)
  require every at in was.returning.size..cards.returning.size {
    card = cards.returning[at]
    card.emptied_at == now and card.due == now + part.travel_minutes and card.delays == Delays {}
  }

  claim if part.travel_minutes >= 1 and is_returning(was, part, now, phase) {
    is_returning(cards, part, now, phase)
  }
}
