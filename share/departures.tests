import ./blocking { pulls_by_rolling }
import ./occupant { LoadSketch, occupants, standing }
import ./placement { hour, last_hour, stay }

test "loads that leave a lane together are one departure, and what's between them is pulled once" {
  (deep, between, near, front) = (
    standing("a", 1, 1, 9),
    standing("a", 2, 2, 12),
    standing("a", 1, 3, 9),
    standing("a", 4, 4, 11),
  )
  [only] =
    departures([near, deep, front, between], it => it, stay(9, 11)) else panic("not just one")
  expect only == Departure {
    at: hour(9),
    lane_id: "a",
    leaving: [near, deep],
    in_the_way: [front, between],
    pulls: 6,
  }
}

test "the pulls add up to what rolling the trolleys gives" (sketches: List<LoadSketch>) {
  loads = occupants(sketches)
  found = departures(loads, it => it, stay(0, last_hour + 1))
  expect found.sum(it => it.pulls) == pulls_by_rolling(loads)
  expect found.sum(it => it.leaving.size) == loads.size
}
