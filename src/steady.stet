// What a game's workshops would have made, had every part's sales stayed at shift 1's.
import server/store
import ./audit
import ./chain { Chain, shift_minutes }
import ./floor { Floor }
import ./plan { Plan }
import ./shift { is_order_due }

// A second floor, which runs beside the real one on the same plans. It has cards of its own and
// never gives them out, so nothing that happens on it can reach the real game.
pub type SteadyFloor { floor: Floor }

pub SteadyFloor is store.Row

// `opening` is the real floor as shift 1 finds it.
pub fn SteadyFloor.new(take opening: Floor) -> SteadyFloor { SteadyFloor { floor: opening } }

// Runs the next shift, and returns the bins that were made of each part. Unlike `shift.run` it
// traces no waits, which take most of a large chain's time.
pub fn SteadyFloor.run(edit self, chain: Chain, plans: [Plan]) -> List<Int> {
  require audit.is_in_order(@floor, chain) and audit.suit(plans, chain)

  var made = List.filled(chain.parts.size, 0)
  @floor.adopt(chain, plans)
  for minute in 0..shift_minutes {
    for part in @floor.deliver(chain) { made[part] += 1 }
    for id, part in chain.parts {
      if is_order_due(part.orders_in(1), minute) { _ = @floor.sell(chain, id) }
    }

    @floor.work(chain)
    @floor.tick_untraced()
  }

  made
}
