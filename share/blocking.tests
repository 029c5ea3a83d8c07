import ./occupant { LoadSketch, occupants, standing, unsaved }
import ./placement { hour, last_hour }

test "a load blocks one that came before it and leaves before it" {
  back = standing("a", 3, 6, 12)
  expect blocks(standing("a", 1, 8, 15), back)
  expect not blocks(back, standing("a", 1, 8, 15))
  expect not blocks(standing("b", 1, 8, 15), back)
  expect not blocks(standing("a", 1, 8, 11), back)
  expect not blocks(standing("a", 1, 13, 15), back)
}

test "a tie blocks nobody" {
  other = each(standing("a", 1, 6, 15), standing("a", 1, 8, 12), standing("a", 1, 12, 15))
  expect not blocks(other, standing("a", 3, 6, 12))
  expect not blocks(standing("a", 3, 6, 12), other)
}

test "trolleys count again for each departure that they hold up, but once for loads that go together" {
  front = standing("a", 4, 8, 20)
  expect pulls_caused_by(front, [standing("a", 1, 5, 14), standing("a", 1, 6, 12)]).own == 8
  expect pulls_caused_by(front, [standing("a", 1, 5, 12), standing("a", 1, 6, 12)]).own == 4
  expect pulls_caused_by(standing("a", 1, 5, 12), [front]).others == 4
  expect pulls_caused_by(standing("a", 1, 5, 12), [front, standing("a", 1, 6, 12)]).others == 0
}

// Rolls the trolleys in and out of each lane, hour by hour, and counts those that are pulled aside.
// It knows nothing of `blocks`.
pub fn pulls_by_rolling(loads: [Occupant]) -> Int {
  var pulled = 0
  for lane_id in Set.of(loads.map(it => it.placement.lane_id)) {
    var lane = List<Occupant>()  // From the back wall to the entrance.
    for now in List.filled_by(last_hour + 1, hour) {
      var aside = List<Occupant>()
      while lane.any(it => it.placement.stay.leaves == now) {
        front = lane.pop() else never
        if front.placement.stay.leaves != now { aside.push(front) }
      }

      pulled += aside.sum(it => it.placement.trolleys)
      lane.extend(aside.reversed())
      arriving =
        loads.filter(it => it.placement.lane_id == lane_id and it.placement.stay.arrives == now)
      first_entered_last = arriving.sorted_by(it => it.id).reversed()
      first_due_first =
        first_entered_last.sorted_by(it => it.departure_at_entry else it.placement.stay.leaves)
      lane.extend(first_due_first.reversed())
    }
  }

  pulled
}

test "the count is what rolling the trolleys gives" (new: LoadSketch, sketches: List<LoadSketch>) {
  (load, others) = (unsaved(new), occupants(sketches))
  expect pulls_caused_by(load, others).total()
    == pulls_by_rolling(others + [load]) - pulls_by_rolling(others)
}
