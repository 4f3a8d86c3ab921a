// Proves that a route is told nothing of a game's later sales. Nothing calls this code.
import server/private_rows { Private }
import ./access { Viewer }
import ./chain { Part, PartId }
import ./state { Setup, State }

// Giving a part other sales makes no difference to the setup that routes read, if its orders are
// the same in shift 1 and in each that has run. Reading it can't fail, so no refusal can tell.
pub fn later_sales_change_nothing(
  edit state: State,
  viewer: Viewer,
  stored: Setup,
  part: PartId,
  other_sales: List<Int>,
) -> ProofOnly<Bool> fails nothing {
  claim result

  listed = stored.chain.parts.get(part) else return proof_only(true)
  changed = Part { ..listed, sales: other_sales }
  (game, shifts_run) = (viewer.game(), state.shifts_run(viewer.game()))
  if not sell_alike(listed, changed, max(1, shifts_run)) { return proof_only(true) }

  proof known_alike(listed, changed, shifts_run)
  var other = copy stored
  other.chain.parts[part] = changed
  prove stored.chain.known_after(shifts_run) == other.chain.known_after(shifts_run)

  state.setups.put(game, Private(game, stored))
  before = viewer.setup(state)
  state.setups.put(game, Private(game, other))
  after = viewer.setup(state)
  proof_only(identical(before, after))
}

fn sell_alike(a: Part, b: Part, last_shift: Int) -> Bool {
  every at in 0..last_shift { a.orders_in(at + 1) == b.orders_in(at + 1) }
}

proof fn known_alike(a: Part, b: Part, shift: Int) {
  require b == Part { ..a, sales: b.sales } and sell_alike(a, b, max(1, shift))
  claim a.known_after(shift) == b.known_after(shift)
}
