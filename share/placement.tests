// Helpers for the tests of the lanes' rules, which count time in hours.

pub fn hour(number: Int) -> Moment { Moment.epoch() + 1h * number }

pub fn stay(arrives: Int, leaves: Int) -> Stay {
  Stay { arrives: hour(arrives), leaves: hour(leaves) }
}

pub fn placed(lane_id: Str, trolleys: Trolleys, arrives: Int, leaves: Int) -> Placement {
  Placement { lane_id, trolleys, stay: stay(arrives, leaves) }
}

// A placement to generate. Its ranges are small, so that ties are common.
pub data Sketch { is_in_a: Bool, trolleys: Few, arrives: Early, hours: Few }
pub type Few = Int where 1 <= it <= 5
pub type Early = Int where 0 <= it <= 6

pub const last_hour = 11

pub fn Sketch.placement(self) -> Placement {
  placed(if @is_in_a { "a" } else { "b" }, @trolleys, @arrives, @arrives + @hours)
}

test "a load is there from the moment it arrives, and has gone at the moment it leaves" {
  expect [5, 6, 8, 9].map(it => stay(6, 9).includes(hour(it))) == [false, true, true, false]
  expect [5, 6, 9].map(it => stay(6, 9).has_begun(hour(it))) == [false, true, true]
  expect stay(6, 9).overlaps(stay(8, 10)) and not stay(6, 9).overlaps(stay(9, 10))
}

test "a span goes from the first arrival to the last departure, whichever stays have those" {
  expect span_of([stay(7, 8), stay(5, 6), stay(6, 12), stay(9, 10)]) == stay(5, 12)
  expect span_of([]) is none
}
