// A shift's record as the players read it.
import json { Json }
import ./chain { Chain, Minute, Part, shift_minutes }
import ./plan_view { PlanView }
import ./ripple { Ripple, Tenths }
import ./shift { PartReport, TimeSpent }
import ./shift_record { ShiftRecord }
import ./trace { Cause, EmptyBin, Trace }

pub type Debrief {
  shift: Int,
  deliveries: List<Deliveries>,
  workshops: List<WorkshopDebrief>,
  ripple: Ripple,
  misses: List<Miss>,
}

pub Debrief is Json

// `records` runs from shift 1 to the one that the debrief is for.
pub fn Debrief.new(chain: Chain, records: [ShiftRecord]) -> Debrief {
  require records.size >= 1

  record = records[records.size - 1]
  Debrief {
    shift: records.size,
    deliveries: deliveries(chain, record),
    workshops: workshop_debriefs(chain, record),
    ripple: Ripple(
      chain,
      records.map(earlier => earlier.parts.map(part => part.made)),
      records.map(earlier => earlier.made_if_steady),
    ),
    misses: record.misses.map(trace => Miss(chain, trace)),
  }
}

data Deliveries { part: Text, ordered: Int, delivered: Int, missed: Int }

fn deliveries(chain: Chain, record: ShiftRecord) -> List<Deliveries> {
  var all = List<Deliveries>()
  for id, part in chain.parts {
    (delivered, missed) =
      (record.parts[id].sold, record.misses.count(miss => miss.missed().part == id))
    ordered = delivered + missed
    if ordered > 0 {
      all.push(Deliveries { part: part.name, ordered, delivered, missed })
    }
  }

  all
}

data Stock {
  part: Text,
  opening: Int,
  made: Int,
  taken: Int,
  closing: Int,
  average: Tenths,
  minutes_empty: Int,
}

fn Stock.new(part: Part, report: PartReport) -> Stock {
  Stock {
    part: part.name,
    opening: report.opening_stock,
    made: report.made,
    taken: report.opening_stock + report.made - report.closing_stock,
    closing: report.closing_stock,
    average: Tenths(report.bin_minutes).div(shift_minutes, :half_up),
    minutes_empty: report.minutes_empty,
  }
}

data WorkshopDebrief {
  name: Text,
  plan: PlanView,
  minutes: TimeSpent,
  idle_minutes: Int,
  stock: List<Stock>,
  misses_begun_here: Int,
}

fn workshop_debriefs(chain: Chain, record: ShiftRecord) -> List<WorkshopDebrief> {
  List.filled_by(chain.workshops.size, id => {
    (workshop, minutes) = (chain.workshops[id], record.workshops[id].minutes)
    WorkshopDebrief {
      name: workshop.name,
      plan: PlanView(chain, record.workshops[id].plan),
      minutes,
      idle_minutes: minutes.waiting_for_parts + minutes.waiting_for_cards,
      stock: workshop.parts.map(part => Stock(chain.parts[part], record.parts[part])),
      misses_begun_here: record.misses.count(miss => miss.blame(chain).workshop == id),
    }
  })
}

data When { shift: Int, minute: Int }

fn When.new(at: Minute) -> When {
  When { shift: at / shift_minutes, minute: at % shift_minutes }
}

data Link { workshop: Text, part: Text, card: Int, emptied: When, wanted: When }

fn Link.new(chain: Chain, bin: EmptyBin) -> Link {
  part = chain.parts[bin.part]
  Link {
    workshop: chain.workshops[part.maker].name,
    part: part.name,
    card: bin.card,
    emptied: When(bin.emptied_at),
    wanted: When(bin.wanted_at),
  }
}

data Miss { part: Text, minute: Int, began_at: Text, cause: Cause, empty_bins: List<Link> }

fn Miss.new(chain: Chain, trace: Trace) -> Miss {
  missed = Link(chain, trace.missed())
  Miss {
    part: missed.part,
    minute: missed.wanted.minute,
    began_at: Link(chain, trace.origin()).workshop,
    cause: trace.cause,
    empty_bins: trace.bins.map(bin => Link(chain, bin)),
  }
}
