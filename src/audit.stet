// What's true of a floor between any two steps of a shift. Each step is proved to keep it so. A
// proof can't know what the store holds, so it's also checked as each shift begins.
import ./chain { Chain, PartId }
import ./floor { Floor }
import ./plan { Plan }

// Each machine keeps to its own workshop's parts, and the only bins in work are those that the
// machines are making, one each.
pub fn is_in_order(floor: Floor, chain: Chain) -> Bool {
  floor.loops.size == chain.parts.size
    and floor.machines.size == chain.workshops.size
    and suit(floor.plans, chain)
    and every workshop, machine in floor.machines { is_made_at(chain, machine.part, workshop) }
    and every id, part in chain.parts {
      part.maker < floor.machines.size
        and floor.loops[id].in_work.size
          == if floor.machines[part.maker].is_making(id) { 1 } else { 0 }
    }
}

// Each workshop has a plan, for parts that are its own.
pub fn suit(plans: [Plan], chain: Chain) -> Bool {
  plans.size == chain.workshops.size and every workshop, plan in plans {
    plan.order.all(setting => is_made_at(chain, setting.part, workshop))
  }
}

fn is_made_at(chain: Chain, part: PartId, workshop: Int) -> Bool {
  part < chain.parts.size and chain.parts[part].maker == workshop
}
