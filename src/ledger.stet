// The terms in which the claims count bins. None of this is built.
import ./chain { Chain, Need, PartId }
import ./floor { Floor }
import ./shift { Report }

// Each part has gained the bins that its machine finished, and lost those that were sold or went
// into a finished bin of another part.
pub spec fn is_balanced(report: Report, chain: Chain, opening: Floor, floor: Floor) -> Bool {
  report.parts.size == chain.parts.size and every id, part in report.parts {
    bins_held(floor, chain, id)
      == bins_held(opening, chain, id) + part.made - part.sold - built_in(chain, made(report), id)
  }
}

pub spec fn made(report: Report) -> [Int] { report.parts.map(part => part.made) }

// A part's bins that are in stock, or have gone into the bins that the machines are making.
pub spec fn bins_held(floor: Floor, chain: Chain, part: Int) -> Int {
  (floor.loops.get(part)?.stock() else 0)
    + floor.machines.sum(machine => if machine.task is :making {
      bins_in(chain, machine.part, part)
    } else {
      0
    })
}

// The bins of `part` that go into one of `product`.
pub spec fn bins_in(chain: Chain, product: Int, part: Int) -> Int {
  if chain.parts.get(product) is some(built) { bins_of(part, built.needs) } else { 0 }
}

pub spec fn bins_of(part: Int, needs: [Need]) -> Int {
  needs.sum(need => if need.part == part { need.bins } else { 0 })
}

// The bins of `part` that it takes to make so many bins of each part.
pub spec fn built_in(chain: Chain, bins: [Int], part: Int) -> Int {
  range_list(0, bins.size)
    .sum(product => (bins.get(product) else 0) * bins_in(chain, product, part))
}

pub proof fn more_made(chain: Chain, before: [Int], after: [Int], finished: [PartId], part: Int) {
  require after.size == before.size and every product in finished { product < before.size }
  require every id in 0..before.size { after[id] == before[id] + finished.count_of(id) }
  claim built_in(chain, after, part)
    == built_in(chain, before, part) + finished.sum(product => bins_in(chain, product, part))

  if finished.last() is some(last) {
    earlier = after.with_item_at(last, after[last] - 1)
    more_made(chain, before, earlier, finished[..finished.size - 1], part)
    one_more_made(chain, earlier, last, part)
  } else {
    prove after == before
  }
}

proof fn one_more_made(chain: Chain, bins: [Int], product: Int, part: Int) {
  require 0 <= product < bins.size
  claim built_in(chain, bins.with_item_at(product, bins[product] + 1), part)
    == built_in(chain, bins, part) + bins_in(chain, product, part)
}
