// When shifts run: at 02:00 in the night after each working day, which is Monday to Friday.
import time { Date }
import tzdata
import zone

pub type TimeZone = Text where is_zone(it), "must be a time zone, such as Europe/London"

fn is_zone(name: Str) -> Bool { tzdata.load(name) is not none }

fn load(name: TimeZone) -> zone.Zone { tzdata.load(name) else panic("a TimeZone is known") }

pub fn today(time_zone: TimeZone, now: Moment) -> Date { load(time_zone).to_local(now).date }

// Returns when the shift runs for this day, or for the Monday after a weekend.
pub fn night_after(time_zone: TimeZone, day: Date) -> Moment {
  days_to_work = if day.weekday() <= 5 { 0 } else { 8 - day.weekday() }
  date = days_after(day, days_to_work + 1)
  two_o_clock = time.TimeOfDay { hour: 2, minute: 0, second: 0, ms: 0 }
  match load(time_zone).to_moment(zone.LocalTime { date, time: two_o_clock }) {
    :unique(at) | :ambiguous(at, _) | :skipped(_, at) => at
  }
}

// Returns when the next shift runs, if one runs `now`. Players need at least an afternoon to plan.
pub fn next_night(time_zone: TimeZone, now: Moment) -> Moment {
  local = load(time_zone).to_local(now)
  night_after(time_zone, days_after(local.date, if local.time.hour < 12 { 0 } else { 1 }))
}

fn days_after(day: Date, days: Int) -> Date {
  day.plus_days(days) else panic("a game ends before the calendar does")
}
