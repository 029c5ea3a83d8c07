// The clock on the store's wall. Everyone plans by it, whatever zone their own device is in.
import time { Date, TimeOfDay }
import tzdata
import zone
import ./placement { Stay }

const store_zone = tzdata.load("Europe/Amsterdam") else panic("the tz database has Amsterdam")

pub data WallTime { day: Date, time: TimeOfDay }

pub fn wall_time(moment: Moment) -> WallTime {
  local = store_zone.to_local(moment.round_down(1m))
  WallTime { day: local.date, time: local.time }
}

// This is none for a time that the clocks skip in March. Of one that they repeat in October, it's
// the first.
pub fn WallTime.moment(self) -> Moment? {
  match store_zone.to_moment(zone.LocalTime { date: @day, time: @time }) {
    :unique(moment) | :ambiguous(moment, _) => moment.round_down(1m)
    :skipped(_, _) => none
  }
}

pub fn day_of(moment: Moment) -> Date { wall_time(moment).day }

// From midnight to midnight, which is 23 or 25 hours when the clocks change.
pub fn whole_day(day: Date) -> Stay {
  start = store_zone.start_of_day(day)
  next_start = day.plus_days(1).map(next => store_zone.start_of_day(next))
  Stay { arrives: start, leaves: next_start else start + 24h }
}

// Such as "14:30".
pub fn clock(moment: Moment) -> Text { store_zone.format("%H:%M", moment) }

// Such as "Mon 1 Mar 14:30".
pub fn day_and_clock(moment: Moment) -> Text { store_zone.format("%a %-d %b %H:%M", moment) }

// As short as it can be for someone who is looking at `day`: "14:30", "Tue 14:30" or "9 Mar 14:30".
pub fn seen_from(day: Date, moment: Moment) -> Text {
  match time.days_between(day, day_of(moment)).abs() {
    0 => clock(moment)
    1..=3 => store_zone.format("%a %H:%M", moment)
    else => store_zone.format("%-d %b %H:%M", moment)
  }
}

// Such as "Monday 1 March 2027".
pub fn day_title(day: Date) -> Text { zone.format("%A %-d %B %Y", day.start_of_day()) }
