// The clock on the store's wall. Everyone plans by it, whatever zone their own device is in.
import time { Date, TimeOfDay }
import tzdata
import zone
import ./placement { Stay }

const store_zone = tzdata.load("Europe/Amsterdam") else panic("the tz database has Amsterdam")

// The clocks show one hour twice in October, and `is_second` then says which is meant.
pub data WallTime { day: Date, time: TimeOfDay, is_second: Bool = false }

// A form merges two people's changes to a record field by field, but holds one that's text whole.
pub WallTime is Shown, FromText {
  misfit = "needs a day and a time"

  fn text(self) -> Text {
    time = "{@time.hour.zero_pad(2)}:{@time.minute.zero_pad(2)}"
    TimeEntry { day: "{@day}", time, is_second: @is_second }.text()
  }

  fn read(text: Str) -> WallTime? {
    TimeEntry { day, time, is_second } = TimeEntry.read(text)
    WallTime { day: try Date.parse(day), time: try TimeOfDay.parse(time), is_second }
  }
}

// A WallTime as it's being typed, when its day or its time may be blank.
pub data TimeEntry { day: Text, time: Text = "", is_second: Bool = false }

const second_time = ", after the clocks have gone back"

pub fn TimeEntry.text(self) -> Text { "{@day} {@time}{if @is_second { second_time } else { "" }}" }

pub fn TimeEntry.read(text: Str) -> TimeEntry {
  first = text.strip_suffix(second_time)
  (day, time) = (first else text).cut(' ')
  TimeEntry { day, time: time else "", is_second: first is not none }
}

pub fn wall_time(moment: Moment) -> WallTime {
  minute = moment.round_down(1m)
  local = store_zone.to_local(minute)
  is_second = store_zone.to_moment(local) is :ambiguous(_, second) and second == minute
  WallTime { day: local.date, time: local.time, is_second }
}

// This is none for a time that the clocks skip in March.
pub fn WallTime.moment(self) -> Moment? {
  match @readings() {
    :unique(moment) => moment.round_down(1m)
    :ambiguous(first, second) => (if @is_second { second } else { first }).round_down(1m)
    :skipped(_, _) => none
  }
}

pub fn WallTime.comes_twice(self) -> Bool { @readings() is :ambiguous(_, _) }

fn WallTime.readings(self) -> zone.LocalResult {
  store_zone.to_moment(zone.LocalTime { date: @day, time: @time })
}

pub fn day_of(moment: Moment) -> Date { wall_time(moment).day }

// From midnight to midnight, which is 23 or 25 hours when the clocks change.
pub fn whole_day(day: Date) -> Stay {
  start = store_zone.start_of_day(day)
  next_start = day.plus_days(1).map(next => store_zone.start_of_day(next))
  Stay { arrives: start, leaves: next_start else start + 24h }
}

// Such as "14:30".
pub fn clock(moment: Moment) -> Text { store_zone.format("%H:%M", moment) }

// Such as "Mon 1 Mar 14:30".
pub fn day_and_clock(moment: Moment) -> Text { store_zone.format("%a %-d %b %H:%M", moment) }

// As short as it can be for someone who is looking at `day`: "14:30", "Tue 14:30" or "9 Mar 14:30".
pub fn seen_from(day: Date, moment: Moment) -> Text {
  match time.days_between(day, day_of(moment)).abs() {
    0 => clock(moment)
    1..=3 => store_zone.format("%a %H:%M", moment)
    else => store_zone.format("%-d %b %H:%M", moment)
  }
}

// Such as "Monday 1 March 2027".
pub fn day_title(day: Date) -> Text { zone.format("%A %-d %B %Y", day.start_of_day()) }
