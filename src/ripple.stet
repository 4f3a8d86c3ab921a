// How a change in sales grows as it travels upstream. A figure's *range* is its highest shift less
// its lowest, and its *swing* is that as a share of its average. A workshop's *change in output* is
// what it made, less what it would have made on steady sales.
import json { Json }
import ./chain { Chain }

pub type Tenths = Decimal(1)

pub type Stage {
  pub readonly workshop: Text,
  // 0 if it supplies no workshop, and otherwise one more than any that it does
  pub readonly tier: Int,
  pub readonly made: List<Int>,              // in each shift
  pub readonly made_if_steady: List<Int>,    // the same, had every part's sales stayed at shift 1's
  pub readonly sales_swing_percent: Tenths,  // of the sales that its parts go into
  pub readonly output_swing_percent: Tenths,
  pub readonly amplification: Tenths?,  // none while those sales have no swing
}
  // A change in sales that didn't alter a workshop's output is never said to have grown there.
  claim if @made == @made_if_steady and @amplification is some(times) { times == 0 }

pub Stage is Json { writes_null = true }

// `orders` has the customers' total for each shift, and `upstream` starts with the lowest tier.
pub data Ripple { orders: List<Int>, upstream: List<Stage> }

// `made` and `made_if_steady` have the bins of each part, for shift 1 and each one since.
pub fn Ripple.new(chain: Chain, made: [List<Int>], made_if_steady: [List<Int>]) -> Ripple {
  demands = List.filled_by(made.size, at => demand(chain, at + 1))
  var upstream = List<Stage>()
  for id, tier in tiers(chain) {
    workshop = chain.workshops[id]
    output = made.map(bins => workshop.parts.sum(part => bins[part]))
    steady_output = made_if_steady.map(bins => workshop.parts.sum(part => bins[part]))
    sales = demands.map(bins => workshop.parts.sum(part => bins[part]))
    sales_swing = swing(sales)
    output_swing = swing(output.map(bins => F64(bins)))
    upstream.push(Stage {
      workshop: workshop.name,
      tier,
      made: output,
      made_if_steady: steady_output,
      sales_swing_percent: tenths(sales_swing),
      output_swing_percent: tenths(output_swing),
      amplification: if tenths(sales_swing) == 0 {
        none
      } else {
        amplification(output, steady_output, sales)
      },
    })
  }

  Ripple {
    orders: List.filled_by(made.size, at => chain.orders_in(at + 1)),
    upstream: upstream.sorted_by(stage => stage.tier),
  }
}

// Divides the range of the change in output by that of `sales`, which mustn't all be the same.
fn amplification(made: [Int], made_if_steady: [Int], sales: [F64]) -> Tenths {
  claim if made == made_if_steady { result == 0 }

  changes = List.filled_by(made.size, at => made[at] - made_if_steady[at])

  // A workshop makes at most a bin a minute, which rounds to nothing beside a range past any Int.
  sales_range = (highest(sales) - lowest(sales)).to_int() else return 0
  Tenths.from_ratio(highest(changes) - lowest(changes), sales_range, :half_up)
    else panic("sales have changed")
}

fn highest<T: Ordered + Copy>(figures: [T]) -> T { figures.max() else panic("a shift has run") }

fn lowest<T: Ordered + Copy>(figures: [T]) -> T { figures.min() else panic("a shift has run") }

// Returns each workshop's tier.
fn tiers(chain: Chain) -> List<Int> {
  var found = List.filled(chain.workshops.size, 0)
  for part in reverse chain.parts {
    for need in part.needs {
      supplier = chain.parts[need.part].maker
      found[supplier] = max(found[supplier], found[part.maker] + 1)
    }
  }

  found
}

// Returns the bins of each part that go into one shift's orders. These are floats, since in a deep
// chain they can multiply past any integer.
fn demand(chain: Chain, shift: Int) -> List<F64> {
  var bins = chain.parts.map(part => F64(part.orders_in(shift)))
  for id, part in reverse chain.parts {
    for need in part.needs { bins[need.part] += bins[id] * F64(need.bins) }
  }

  bins
}

// Returns a percentage.
fn swing(figures: [F64]) -> F64 {
  var low = F64.infinity(), high = 0.0
  for figure in figures {
    low = min(low, figure)
    high = max(high, figure)
  }

  if high == 0.0 { 0.0 } else { 100.0 * (high - low) * F64(figures.size) / figures.sum() }
}

fn tenths(value: F64) -> Tenths {
  Tenths.units((value * 10.0).round().to_int() else panic("a swing is at most 100% a shift"))
}
