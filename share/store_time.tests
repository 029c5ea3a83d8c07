// Reads a time such as "2027-03-01 14:30".
pub fn wall(text: Str) -> WallTime { WallTime.read(text) else never }

fn utc(text: Str) -> Moment { time.parse(text) else never }

test "the store is an hour ahead of UTC in winter, and two in summer" {
  expect wall("2027-03-01 14:30").moment() == utc("2027-03-01T13:30:00Z")
  expect wall("2027-07-01 14:30:59").moment() == utc("2027-07-01T12:30:00Z")
  expect wall_time(utc("2027-02-28T23:10:45Z")) == wall("2027-03-01 00:10")
}

test "the nights on which the clocks change" {
  (spring, autumn) = (wall("2027-03-28 02:30"), wall("2027-10-31 02:30"))
  expect spring.moment() is none
  expect autumn.moment() == utc("2027-10-31T00:30:00Z")
  days = [whole_day(spring.day), whole_day(autumn.day)]
  expect days.map(it => it.leaves - it.arrives) == [23h, 25h]
}

test "any date has a whole day" (day: Date) {
  span = whole_day(day)
  expect span.leaves - span.arrives >= 22h
}

test "a time names its day only if that's another one" {
  monday = wall("2027-03-01 00:00").day
  expect seen_from(monday, utc("2027-03-01T22:59:00Z")) == "23:59"
  expect seen_from(monday, utc("2027-03-01T23:00:00Z")) == "Tue 00:00"
  expect seen_from(monday, utc("2027-03-09T05:00:00Z")) == "9 Mar 06:00"
  expect day_title(monday) == "Monday 1 March 2027"
}

test "any minute, in every hour of a year, is read back from a form as the same minute" {
  start = utc("2027-01-01T00:00:00Z")
  for minutes in 0..365 * 24 * 60 by 7 {
    moment = start + 1m * minutes
    expect WallTime.read("{wall_time(moment)}")?.moment() == moment
  }
}
