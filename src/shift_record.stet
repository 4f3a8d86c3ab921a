// What a game keeps of a shift that has run.
import ./shift { PartReport, Report, WorkshopReport }
import ./trace { Trace }

// The real floor's report, with what the steady floor made beside it. The report's fields are
// listed here, and not nested, because that's how saved games have them.
pub data ShiftRecord {
  workshops: List<WorkshopReport>,
  parts: List<PartReport>,
  misses: List<Trace> = [],
  made_if_steady: List<Int>,  // by part
}

pub fn ShiftRecord.new(take report: Report, take made_if_steady: List<Int>) -> ShiftRecord {
  Report { workshops, parts, misses } = take report
  ShiftRecord { workshops, parts, misses, made_if_steady }
}

pub fn ShiftRecord.into_report(take self) -> Report {
  ShiftRecord { workshops, parts, misses, .. } = take self
  Report { workshops, parts, misses }
}
